// What a boot makes of the record that it finds, and the way into and out of safe mode.

must not panic

import ./board { ResetCause, Ticks }
import ./record { Blame, Found, History, Mark, Strikes, max_failures }
import ./roster { TaskSet }

pub type Mode = normal | safe

pub data Policy {
  // This many failures, with no healthy stretch between them, bring the machine up in safe mode.
  strike_limit: Strikes = 3,
  // How long the timer has to be fed without a break. The default is an hour of 50 ms ticks. A
  // stretch lasts longer if a task on duty has yet to check in.
  healthy_stretch: Ticks = 72_000,
} where strike_limit >= 1

pub fn mode_after(strikes: Strikes, policy: Policy) -> Mode {
  if strikes >= policy.strike_limit { :safe } else { :normal }
}

// The strikes that are left after a healthy stretch. A stretch in safe mode shows nothing about the
// optional tasks, so they return on probation, and one more failure is enough.
pub fn forgive(strikes: Strikes, policy: Policy) -> Strikes {
  claim mode_after(result, policy) == :normal
  claim result < strikes or strikes == 0

  match mode_after(strikes, policy) {
    :safe => policy.strike_limit - 1
    :normal => 0
  }
}

// There's a mark if the boot has to write a whole new record.
pub data Outcome { found_damage: Bool, blame: Blame, history: History, mark: Mark? = none }

pub fn recover(found: Found, cause: ResetCause, everyone: TaskSet, policy: Policy) -> Outcome {
  has_failed = cause != :power_on
  match found {
    :intact(record) => {
      var history = History { ..record.history, is_counted: false }
      if has_failed and not record.history.is_counted { count_failure(edit history, policy) }
      blame = if has_failed { record.suspects } else { record.blame }
      Outcome { found_damage: false, blame, history }
    }
    // After a watchdog reset there should be a record, so blank memory has been wiped.
    :blank if not has_failed => Outcome {
      found_damage: false,
      blame: Blame {},
      history: History {},
      mark: :first_boot,
    }
    :blank | :damaged => after_damage(has_failed, everyone, policy)
    :damaged_after_failure => after_damage(has_failed: true, everyone, policy)
  }
}

// With no record to clear any task, all of them are suspects. It may also have said safe mode.
fn after_damage(has_failed: Bool, everyone: TaskSet, policy: Policy) -> Outcome {
  Outcome {
    found_damage: true,
    blame: if has_failed { Blame { missing: everyone } } else { Blame {} },
    history: History { failures: Int(has_failed), strikes: policy.strike_limit },
    mark: if has_failed { :damage_and_failure } else { :damage },
  }
}

// A full counter stays full, since starting again at 0 would hide the failures.
fn count_failure(edit history: History, policy: Policy) {
  history.strikes = min(history.strikes + 1, policy.strike_limit)
  history.failures = min(history.failures + 1, max_failures)
}
