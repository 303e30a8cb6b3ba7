// The record that survives resets. It has three 64-bit words:
//
//     0  suspects  the Blame that a reset would bring, if it came now
//     1  blame     the Blame for the latest failure
//     2  history   the counts of failures
//
// Each word has 32 bits of data in its low half, and their CRC-32C in its high half. So an update
// is a single store, and a reset can't come between the data and its checksum.
//
// While a boot writes the first record, or replaces a damaged one, a Mark stands in place of the
// history. It has a checksum too, so damage can no more make a mark than make a history.

must not panic

import ./board { Address, Board, ResetCause, retained_words }
import ./roster { TaskSet }
import ./seal { checksum, damaged_byte_changes_checksum, seal }

const suspects_address = 0
const blame_address = 1
const history_address = 2

pub data Blame {
  // The tasks that hadn't checked in, and those that were running.
  missing: TaskSet = TaskSet {},
  // The tasks that were in the middle of their work. These are the likeliest culprits, since the
  // others may only have been kept waiting.
  running: TaskSet = TaskSet {},
}

pub const max_failures = (1 << 27) - 1

pub type FailureCount = Int where 0 <= it <= max_failures

pub type Strikes = Int where 0 <= it <= 15

pub data History {
  failures: FailureCount = 0,
  // The recent failures, which decide the mode. Healthy running forgives them.
  strikes: Strikes = 0,
  // True from when a boot counts a reset until it has cleared the reset's cause.
  is_counted: Bool = false,
} where failures > 0 or not is_counted

pub data Record {
  suspects: Blame = Blame {},
  blame: Blame = Blame {},
  history: History = History {},
}

// A mark never passes as a history, so the half-written record can't be used. It also tells the
// next boot what this one had found, in case the power is cut first.
pub type Mark = damage | damage_and_failure | first_boot

// The last case is a damaged record whose boot, after a watchdog reset, was cut short.
pub type Found = blank | intact(Record) | damaged | damaged_after_failure

pub fn load() -> Found {
  decode([Board.load(suspects_address), Board.load(blame_address), Board.load(history_address)])
}

// The suspects change at every call, so the supervisor keeps them sealed, and flips bits of that
// word.
pub fn seal_suspects(suspects: Blame) -> u64 { seal(suspects_address, suspects.pack()) }
pub fn save_sealed_suspects(word: u64) { Board.store(suspects_address, word) }

pub fn save_blame(blame: Blame) { save(blame_address, blame.pack()) }
pub fn save_history(history: History) { save(history_address, history.pack()) }

// A boot calls either `update` or `start_over`. Each makes this many writes, one of which clears
// the reset's cause, and the power may be cut between any two of them.
pub const boot_writes = 5

// Writes over a good record. Until the cause is cleared, the old suspects stay in place, and the
// next boot would blame them again without counting them again.
pub fn update(sealed_suspects: u64, blame: Blame, history: History, cause: ResetCause) {
  proved require history.failures > 0 or cause == :power_on

  save_history(History { ..history, is_counted: cause != :power_on })
  save_blame(blame)
  Board.clear_reset_cause()
  save_history(history)
  save_sealed_suspects(sealed_suspects)
}

// Writes a whole new record. Only the last write removes the mark, so no word of the old record is
// ever part of a good one.
pub fn start_over(sealed_suspects: u64, blame: Blame, history: History, mark: Mark) {
  Board.store(history_address, mark.word())
  save_blame(blame)
  Board.clear_reset_cause()
  save_sealed_suspects(sealed_suspects)
  save_history(history)
}

fn Mark.word(self) -> u64 { mark_words[Int(self)] }

// No history packs to these, since they have is_counted set and no failures.
const mark_words = [
  seal(history_address, 0xf800_0000),
  seal(history_address, 0xf000_0000),
  seal(history_address, 0xe800_0000),
]

fn save(address: Address, payload: u32) { Board.store(address, seal(address, payload)) }

// One bad word condemns the whole record.
pub fn decode(words: [u64; retained_words]) -> Found {
  // What was saved reads back, and nothing but a saved record is ever read.
  claim every record: Record {
    if holds(words, record) { result == :intact(record) }
  }

  claim if result is :intact(record) { holds(words, record) }

  // A mark decides the matter, whatever the other words hold.
  claim if has_mark(words, :damage) { result == :damaged }
  claim if has_mark(words, :damage_and_failure) { result == :damaged_after_failure }
  claim if has_mark(words, :first_boot) { result == :blank }

  bad = without_record(words)
  suspects = unseal(suspects_address, words[suspects_address]) else return bad
  blame = unseal(blame_address, words[blame_address]) else return bad
  counts = unseal(history_address, words[history_address]) else return bad
  history = History.unpack(counts) else return bad
  :intact(Record { suspects: Blame.unpack(suspects), blame: Blame.unpack(blame), history })
}

fn without_record(words: [u64; retained_words]) -> Found {
  if has_mark(words, :damage_and_failure) {
    :damaged_after_failure
  } else if has_mark(words, :first_boot) or words.all(word => word == 0) {
    :blank
  } else {
    :damaged
  }
}

pub fn has_mark(words: [u64; retained_words], mark: Mark) -> Bool {
  words[history_address] == mark.word()
}

// Whether these words are exactly what saving the record writes.
pub spec fn holds(words: [u64; retained_words], record: Record) -> Bool {
  words[suspects_address] == seal(suspects_address, record.suspects.pack())
    and words[blame_address] == seal(blame_address, record.blame.pack())
    and words[history_address] == seal(history_address, record.history.pack())
}

fn unseal(address: Address, word: u64) -> u32? {
  claim every sealed: u32 { (result == sealed) == (word == seal(address, sealed)) }

  payload = u32.wrap(word)
  if word == seal(address, payload) { payload } else { none }
}

// A Task's flips depend on this layout.
fn Blame.pack(self) -> u32 { (u32(@running.bits) << 16) | u32(@missing.bits) }

fn Blame.unpack(payload: u32) -> Blame {
  claim every blame: Blame { (result == blame) == (blame.pack() == payload) }

  Blame {
    missing: TaskSet { bits: u16.wrap(payload) },
    running: TaskSet { bits: u16(payload >> 16) },
  }
}

// Bit 31 is is_counted, bits 27 to 30 are the strikes, and the low 27 bits are the failures.
internal fn History.pack(self) -> u32 {
  (u32(Int(@is_counted)) << 31) | (u32(@strikes) << 27) | u32(@failures)
}

fn History.unpack(payload: u32) -> History? {
  claim every history: History { (result == history) == (history.pack() == payload) }

  failures = Int(payload & max_failures)
  is_counted = payload >> 31 == 1
  if is_counted and failures == 0 { return none }
  History { failures, strikes: Int((payload >> 27) & 15), is_counted }
}

// A record is never read if one byte of one of its words has changed, whatever the other words
// hold.
pub proof fn damaged_byte_is_found(
  words: [u64; retained_words],
  address: Address,
  payload: u32,
  at: Int,
) {
  require 0 <= at < 8, differ_in_byte(words[address], seal(address, payload), at)

  claim decode(words) is not :intact(_)

  damaged_word_is_found(words[address], address, payload, at)
}

// Damage that the checksums can see never makes a saved record look like a mark.
pub proof fn failed_checksum_is_reported(
  saved: [u64; retained_words],
  record: Record,
  words: [u64; retained_words],
) {
  require holds(saved, record), words != saved, words != [0, 0, 0]
  require words[0] == saved[0] or words[0] != seal(0, u32.wrap(words[0]))
  require words[1] == saved[1] or words[1] != seal(1, u32.wrap(words[1]))
  require words[2] == saved[2] or words[2] != seal(2, u32.wrap(words[2]))

  claim decode(words) == :damaged

  prove decode(saved) == :intact(record)
  prove not has_mark(words, :first_boot) and not has_mark(words, :damage_and_failure)
}

// One damaged byte can't make a saved record look like new memory, or like a mark.
pub proof fn damaged_byte_is_reported(
  saved: [u64; retained_words],
  record: Record,
  words: [u64; retained_words],
  address: Address,
  at: Int,
) {
  require holds(saved, record), differ_in_byte(words[address], saved[address], at)
  require every other in 0..retained_words { other == address or words[other] == saved[other] }

  claim decode(words) == :damaged

  prove decode(saved) == :intact(record)
  prove saved[suspects_address] != 0 and saved[blame_address] != 0

  if address == suspects_address {
    damaged_byte_is_found(words, address, record.suspects.pack(), at)
  } else if address == blame_address {
    damaged_byte_is_found(words, address, record.blame.pack(), at)
  } else {
    damaged_byte_is_found(words, address, record.history.pack(), at)
    damaged_word_is_found(words[address], address, record.history.pack(), at)
  }
}

pub spec fn differ_in_byte(a: u64, b: u64, at: Int) -> Bool {
  0 <= at < 8 and a != b and (a ^ b) & ~(u64(0xff) << (8 * at)) == 0
}

proof fn damaged_word_is_found(word: u64, address: Address, payload: u32, at: Int) {
  require differ_in_byte(word, seal(address, payload), at)

  claim unseal(address, word) is none

  halves_differ(word, checksum(address, payload), payload, at)
  if at < 4 {
    damaged_byte_changes_checksum(address, payload, u32.wrap(word), at)
  }
}

// The damage is either in the checksum, or in one byte of the data.
proof fn halves_differ(word: u64, sum: u32, payload: u32, at: Int) {
  require differ_in_byte(word, (u64(sum) << 32) | u64(payload), at)

  claim if at >= 4 { u32.wrap(word) == payload } by bits
  claim if at < 4 { word >> 32 == u64(sum) } by bits
  claim if at < 4 {
    u32.wrap(word) != payload and (u32.wrap(word) ^ payload) & ~(u32(0xff) << (8 * at)) == 0
  } by bits
}
