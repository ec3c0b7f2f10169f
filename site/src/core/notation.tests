test "a score is read with the row's team first, however it's separated" {
  expect parse(each("3-1", "3–1", "3—1", "3:1", "3 1", " 3 - 1 ", "03-01")) == Outcome.played(3, 1)
}

test "codes are read in either case" {
  expect parse("fw") == Outcome.forfeit_win
  expect parse("Fl") == Outcome.forfeit_loss
  expect parse("FF") == Outcome.double_forfeit
  expect parse(" c") == Outcome.canceled
}

test "a blank cell has no result" { expect parse(each("", "  ")) is none }

test "half a result is refused, and never guessed at" {
  expect parse(
    each("3", "3-", "-1", "-3-1", "3--1", "3-1-2", "3 1 2", "2.5-1", "+3-1", "W", "FW 3")
  ) fails Mistake.unreadable
  expect parse("f") fails Mistake.unclear_forfeit
}

test "a score has at most three digits" {
  expect parse("999-0") == Outcome.played(999, 0)
  expect parse(each("1000-0", "0-99999999999999999999999")) fails Mistake.score_too_high
}

test "what a cell shows reads back as the same result" (outcome: Outcome) {
  expect parse(write(outcome)) == outcome
}
