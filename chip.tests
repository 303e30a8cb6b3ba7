fn chip_after(ticks: Int) -> Chip {
  var chip = Chip(Window { opens: 3, closes: 5 })
  for _ in 0..ticks { chip.tick() }
  chip
}

test "a feed inside the window starts the count again" {
  var chip = chip_after(each(3, 4, 5))
  with Board = edit chip { Board.feed() }
  expect chip.is_running and chip.elapsed == 0 and chip.cause == :power_on
}

test "a feed before the window resets the machine" {
  var chip = chip_after(each(0, 1, 2))
  with Board = edit chip { Board.feed() }
  expect not chip.is_running and chip.cause == :too_early
}

test "the machine resets once the window has closed, and a late feed doesn't help" {
  var chip = chip_after(each(6, 7))
  with Board = edit chip { Board.feed() }
  expect not chip.is_running and chip.cause == :too_late
}

test "a halted chip ignores the firmware, and keeps its memory and the cause" {
  var chip = chip_after(0)
  with Board = edit chip {
    Board.store(2, 77)
    Board.feed()
    Board.store(2, 99)
    Board.clear_reset_cause()
  }

  chip.cut_power()
  chip.restart()
  expect chip.is_running
  with Board = edit chip {
    expect Board.load(2) == 77 and Board.reset_cause() == :too_early
    Board.clear_reset_cause()
    expect Board.reset_cause() == :power_on
  }
}

test "damage flips just the bits that it's given" {
  var chip = chip_after(0)
  chip.damage(1, 0b110)
  chip.damage(1, 0b011)
  expect chip.memory == [0, 0b101, 0]
}
