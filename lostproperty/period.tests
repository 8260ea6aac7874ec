fn last_day(period: Period, event: Str) -> Text? {
  period.last_day_after(try Date.parse(event)).map(day => "{day}")
}

test "the day of the event isn't counted" {
  expect last_day(:days(0), "2026-04-01") == "2026-04-01"
  expect last_day(:days(14), "2026-12-25") == "2027-01-08"
  expect last_day(:months(3), "2026-04-01") == "2026-07-01"
}

test "a period ends on the last day of a month that's too short" {
  expect last_day(:months(1), "2027-01-29") == "2027-02-28"
  expect last_day(:months(3), "2027-11-30") == "2028-02-29"
}

test "a period that begins on the 1st runs for whole months" {
  expect last_day(:months(3), "2027-02-28") == "2027-05-31"
  expect last_day(:months(3), "2028-02-28") == "2028-05-28"
}

test "a period can't end after the calendar does" {
  expect last_day(each(Period.days(1), Period.months(1)), "9999-12-31") is none
  expect last_day(each(Period.days(1 << 56), Period.months(1 << 56)), "2026-04-01") is none
}

test "a period reads back as it's written" (period: Period) {
  expect Period.read("{period}") == period
}

test "other text isn't a period" {
  expect Period.read(each("", "3", "days", "-1 days", "1.5 months", "2 weeks")) is none
}
