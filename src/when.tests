fn at(text: Str) -> When { When.parse(text) else panic("the test's time is valid") }

test "a time reads back as it prints" (when: When) { expect When.parse("{when}") == when }

expect at("2026-03-01T09:05") == at("2026-03-01 09:05")

test "a time that doesn't exist, or could be misread, is refused" {
  text =
    each("", "2026-02-29", "01/03/2026", "2026-03-01 24:00", "2026-03-01 09:05Z", "2026-03-01T")
  expect When.parse(text) is none
}

test "a day with no time is neither before nor after a time on that day" {
  clock = at(each("2026-03-01", "2026-03-01 00:00", "2026-03-01 23:59"))
  expect not at("2026-03-01").is_before(clock) and not clock.is_before(at("2026-03-01"))
  expect at("2026-02-28").is_before(clock) and clock.is_before(at("2026-03-02"))
}

expect at("2026-03-01 09:05").is_before(at("2026-03-01 09:06"))
expect not at("2026-03-01 09:05").is_before(at("2026-03-01 09:05"))
