fn night_at(clock: YardClock, moment: Str) -> Text {
  "{clock.latest_night(time.parse(moment) else panic("that's a moment"))}"
}

test "a night lasts from 6 pm until the next one begins" {
  expect night_at(:matamoros, "2027-03-01T17:59:59-06:00") == "2027-02-28"
  expect night_at(:matamoros, "2027-03-01T18:00:00-06:00") == "2027-03-01"
  expect night_at(:matamoros, "2027-03-02T02:00:00-06:00") == "2027-03-01"
}

test "each city has its own nightfall, in summer too" {
  expect YardClock.all.map(clock => night_at(clock, "2027-07-02T00:30:00Z"))
    == ["2027-06-30", "2027-06-30", "2027-07-01", "2027-07-01"]
}
