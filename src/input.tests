import system { FakeStdin }

with Stdin = FakeStdin.new([])

// The longer limits are reached after the reading has been shared among cores.
fn each_limit() -> Size { each(1, 1000, 199_999, 200_000, 300_000) }

test "as many carriages as the limit are read" {
  limit = each_limit()
  Stdin.input = concat(["1 ".repeat(limit - 1), each("1", "1\n", "1" + " ".repeat(200_000))])
  expect read_carriages(limit).0.size == limit
}

test "one carriage more is refused, whether or not the input ends" {
  limit = each_limit()
  (ending, stays_open) = each(("", false), ("\n", false), ("\n", true), ("\n12", true))
  Stdin.input = concat(["1 ".repeat(limit), "1", ending])
  Stdin.stays_open = stays_open
  expect read_carriages(limit) fails Refusal.too_long
}

test "most of a runaway input is left unread" {
  limit = each_limit()
  Stdin.input = concat(["1 ".repeat(limit), "1 ".repeat(5_000_000)])
  expect read_carriages(limit) fails Refusal.too_long
  expect Stdin.input.size > 5_000_000
}

test "a misspelled word within the limit is named, though too many follow" {
  limit = each_limit()
  Stdin.input = concat(["1 ".repeat(limit - 1), "x ", "1 ".repeat(200_000)])
  expect read_carriages(limit) fails notation.Mistake.not_a_carriage("x")
}
