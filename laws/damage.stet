// The laws that a damaged record is never trusted.

part of proved

// Unless the memory is a record that could have been saved, or is new, nothing in it is used but
// the mark of a boot that was cut. The boot says so and comes up in safe mode.
pub fn damage_is_not_trusted(edit chip: Chip, roster: Roster, policy: Policy) -> Bool {
  require not roster.essential.is_empty()

  claim succeeds and result

  has_failed = chip.cause != :power_on or record.has_mark(chip.memory, :damage_and_failure)
  is_new = chip.memory == [0, 0, 0] or record.has_mark(chip.memory, :first_boot)
  if record.decode(chip.memory) is :intact(_) or (is_new and not has_failed) { return true }

  has_started_again(boot(edit chip, roster, policy), has_failed)
}

// Runs any firmware until a reset or a power cut, and then flips any bits of any words. Unless that
// wipes the whole memory or gets a changed word past its checksum, the next boot finds it and uses
// none of the record.
pub fn failed_checksum_is_not_trusted(
  edit chip: Chip,
  roster: Roster,
  policy: Policy,
  steps: [Step],
  flips: [u64; retained_words],
) -> Bool {
  require not roster.essential.is_empty(), flips != [0, 0, 0]

  claim succeeds and result

  var first = boot(edit chip, roster, policy)
  run(edit first, edit chip, steps)
  has_failed = not chip.is_running

  spec saved = chip.memory
  if fools_checksum(edit chip, 0, flips[0])
      or fools_checksum(edit chip, 1, flips[1])
      or fools_checksum(edit chip, 2, flips[2])
      or chip.memory == [0, 0, 0] {
    return true
  }

  proof record.failed_checksum_is_reported(saved, first.saved_record(), chip.memory)
  has_started_again(boot(edit chip, roster, policy), has_failed)
}

// Damages a word. Returns true if it has changed, and still passes its checksum.
fn fools_checksum(edit chip: Chip, address: Address, flips: u64) -> Bool {
  chip.damage(address, flips)
  word = chip.memory[address]
  flips != 0 and word == seal(address, u32.wrap(word))
}

// Runs any firmware until a reset or a power cut, and then damages any one byte of the record. The
// next boot finds that and uses none of the record, even if earlier tries were cut short.
pub fn damaged_byte_is_not_trusted(
  edit chip: Chip,
  roster: Roster,
  policy: Policy,
  steps: [Step],
  damage: ByteDamage,
  cuts: [Size],
) -> Bool {
  require not roster.essential.is_empty()

  claim succeeds and result

  var first = boot(edit chip, roster, policy)
  run(edit first, edit chip, steps)
  has_failed = not chip.is_running

  spec saved = chip.memory
  chip.damage(damage.address, u64(damage.flips) << (8 * damage.at))
  proof record.damaged_byte_is_reported(
    saved,
    first.saved_record(),
    chip.memory,
    damage.address,
    damage.at,
  )

  // A boot that finishes reports the damage itself, and is covered by the cuts before it.
  if try_boots(edit chip, roster, policy, cuts) { return true }
  has_started_again(boot(edit chip, roster, policy), has_failed)
}

pub data ByteDamage { address: Address, at: Int, flips: u8 } where 0 <= at < 8 and flips != 0

fn has_started_again(supervisor: Supervisor, has_failed: Bool) -> Bool {
  everyone = supervisor.roster.everyone
  supervisor.found_damage
    and supervisor.mode() == :safe
    and supervisor.failures == Int(has_failed)
    and supervisor.blame == if has_failed { Blame { missing: everyone } } else { Blame {} }
}
