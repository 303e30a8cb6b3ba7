import ./board { Window }
import ./chip { Chip }

fn words_of(record: Record) -> [u64; retained_words] {
  var chip = Chip(Window { opens: 1, closes: 1 })
  with Board = edit chip {
    save_sealed_suspects(seal_suspects(record.suspects))
    save_blame(record.blame)
    save_history(record.history)
  }

  chip.memory
}

test "a record reads back as it was saved" (record: Record) {
  expect decode(words_of(record)) == :intact(record)
}

test "new memory is blank" { expect decode([0, 0, 0]) == :blank }

test "a record with a mark in it doesn't pass" (record: Record) {
  var words = words_of(record)
  mark = each(Mark.all)
  words[history_address] = mark.word()
  expect decode(words) == match mark {
    :damage => :damaged
    :damage_and_failure => :damaged_after_failure
    :first_boot => :blank
  }
}

test "a history that has counted a reset but has no failures is refused" (strikes: Strikes) {
  var words = words_of(Record {})
  words[history_address] = seal(history_address, 0x8000_0000 | (u32(strikes) << 27))
  expect decode(words) is not :intact(_)
}

// CRC-32C one bit at a time, from its definition.
fn plain_checksum(seed: u32, payload: u32) -> u32 {
  var register = ~seed ^ payload
  for _ in 0..32 {
    register = (register >> 1) ^ (if register & 1 == 1 { 0x82f6_3b78 } else { 0 })
  }

  ~register
}

test "a word is its data and a plain CRC-32C of them" (address: Address, payload: u32) {
  word = seal(address, payload)
  expect u32.wrap(word) == payload
  expect u32(word >> 32) == plain_checksum(u32(address + 1), payload)
}

test "damage to any one word is found" (record: Record, address: Address, flips: u64) {
  var words = words_of(record)
  words[address] ^= flips
  expect (decode(words) == :damaged) == (flips != 0)
}

// Counts the ways of flipping up to four bits of a word that leave one which passes as a history.
fn histories_near(word: u64) -> Int {
  var passed = 0
  for a in 0..64 {
    for b in 0..=a {
      for c in 0..=b {
        for d in 0..=c {
          flips = (u64(1) << a) | (u64(1) << b) | (u64(1) << c) | (u64(1) << d)
          if unseal(history_address, word ^ flips) is not none { passed += 1 }
        }
      }
    }
  }

  passed
}

// A CRC is linear, so which flips it finds doesn't depend on the data.
test "every way of flipping up to four bits of a word is found" {
  expect histories_near(seal(history_address, 0x1234_5678)) == 0
}

test "flipping up to four bits never turns a history into a mark, or a mark into anything else" {
  mark = each(Mark.all)
  expect histories_near(mark.word()) == 0
  expect Mark.all.all(other => other == mark or (other.word() ^ mark.word()).count_ones() > 4)
}

test "a word that's stuck at all zeros or all ones is found" (record: Record) {
  var words = words_of(record)
  words[each(0..retained_words)] = each(0, u64.max_value())
  expect decode(words) == :damaged
}

test "words that have changed places are found" (record: Record) {
  var words = words_of(record)
  first = each(0..retained_words)
  words.swap(first, (first + 1) % retained_words)
  expect decode(words) == :damaged
}
