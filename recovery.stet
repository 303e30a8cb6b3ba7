// What a boot makes of the record that it finds.

must not panic

import ./board { ResetCause }
import ./record { Blame, Found, History, max_failures }
import ./roster { TaskSet }

pub data Outcome { found_damage: Bool, blame: Blame, history: History }

pub fn recover(found: Found, cause: ResetCause, everyone: TaskSet) -> Outcome {
  has_failed = cause != :power_on
  match found {
    :intact(record) => {
      var history = History { ..record.history, is_counted: false }
      if has_failed and not record.history.is_counted { count_failure(edit history) }
      blame = if has_failed { record.suspects } else { record.blame }
      Outcome { found_damage: false, blame, history }
    }
    // After a watchdog reset there should be a record, so blank memory has been wiped.
    :blank if not has_failed => Outcome {
      found_damage: false,
      blame: Blame {},
      history: History {},
    }
    // With no record to clear any task, all of them are suspects.
    :blank | :damaged => Outcome {
      found_damage: true,
      blame: if has_failed { Blame { missing: everyone } } else { Blame {} },
      history: History { failures: Int(has_failed) },
    }
  }
}

// A full counter stays full, since starting again at 0 would hide the failures.
fn count_failure(edit history: History) {
  history.failures = min(history.failures + 1, max_failures)
}
