fn moment(text: Str) -> Moment { time.parse(text) else panic("it's a valid time") }

test "a period includes its beginning but not its end, to the microsecond" {
  start = moment(each("0000-01-01T00:00:00Z", "1969-12-31T23:59:59.5Z", "2026-01-05T09:00:00.25Z"))
  weeks = Periods(start, days: 7, count: 2)
  expect weeks.position_of(start + each(-168h, -1us, 336h)) is none
  expect weeks.position_of(start) == 0 and weeks.position_of(start + 168h - 1us) == 0
  expect weeks.position_of(start + 168h) == 1 and weeks.position_of(start + 336h - 1us) == 1
}

test "a period may end after the year 9999, but not begin after it" {
  last = moment("9999-12-31T23:59:59.999999Z")
  (days, count) = each((1, 1), (1, 2), (366, 1), (366, 1_000))
  start = last - 24h * days * (count - 1)
  expect Periods(start, days, count).beginning(count - 1) == last
  expect Periods(start + 1us, days, count) fails :bad_period
}
