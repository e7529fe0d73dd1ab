fn stamp(cell: Str, previous: Moment? = none) -> Stamp {
  Stamp.parse(cell, 7, previous, zone.Zone.new_utc())
}

fn said(cell: Str) -> Text { stamp(cell).spoken_at(stamp("2027-01-09T12:00:00Z").date()) }

test "a time is said as the file's clock showed it, with the day only if that's another" {
  expect said("2027-01-09T10:03:00+05:00") == "at 10:03"
  expect said("2027-01-09 10:03:07.250") == "at 10:03:07"
  expect said("2027-01-08T23:59:00Z") == "at 23:59 on 8 January"
  expect said("2026-12-31") == "on 31 December 2026"
  expect said("09:05") == "at 09:05"
}

test "Unix time is read in any common unit" {
  cell =
    each("1799488980", "1799488980.5", "1799488980000", "1799488980000000", "1799488980000000000")
  expect said(cell) == "at 10:03"
  expect stamp(cell).exact() == cell
}

test "a time that can't be understood isn't guessed" {
  expect said("12.5") == "at time 12.5"
  expect said("noon") == "at line 7" and stamp("noon").exact() == "noon"
  expect stamp("").exact() == "line 7"
}

test "a time of day carries on past midnight" {
  before = stamp("23:58")
  expect elapsed(before, stamp("00:03", before.moment)) == 5m
  expect elapsed(before, stamp("23:57", before.moment)) is none
}

test "a duration says when it's rounded" {
  expect say_duration(10m) == "10 minutes"
  expect say_duration(1h) == "1 hour"
  expect say_duration(90s) == "90 seconds"
  expect say_duration(610s) == "about 10 minutes"
  expect say_duration(119m) == "about 2 hours"
  expect say_duration(100h) == "about 4 days"
  expect say_duration(20us) == "under a millisecond"
}

test "any cell makes a stamp that can be said" (cell: Text) {
  expect not stamp(cell).spoken(stamp(cell).date()).is_empty()
}
