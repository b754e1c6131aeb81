import ./helpers { moment }

test "a start is read with its offset" {
  (text, utc) = each(
    ("2099-01-07T21:00:00Z", "2099-01-07T21:00:00Z"),
    ("2099-01-08T00:15:00+01:00", "2099-01-07T23:15:00Z"),
    ("2099-12-31T23:00:00-03:30", "2100-01-01T02:30:00Z"),
    ("2096-02-29T12:00:00+00:00", "2096-02-29T12:00:00Z"),
    ("2096-02-29T12:00:00-00:00", "2096-02-29T12:00:00Z"),
    ("1969-12-31T23:00:00-01:00", "1970-01-01T00:00:00Z"),
    ("9999-12-31T23:59:59Z", "9999-12-31T23:59:59Z"),
  )

  expect read_start(text) == moment(utc)
}

test "a start needs whole seconds and an offset, in the one spelling" {
  ending = each("", "z", "Z ", "+01", "+0100", "+24:00", "+01:60", ".5Z", ".000Z", ".000000001Z")
  expect read_start("2099-01-07T21:00:00" + ending) is none
  expect read_start(each("", "now", "2099-01-07", "2099-01-07T21:00Z", "2099-01-07 21:00:00Z"))
    is none
}

test "a start has to be a real time, from 1970 to 9999 in UTC" {
  unreal: List<Text> = ["2100-02-29T00:00:00Z", "2099-01-07T24:00:00Z", "2099-12-31T23:59:60Z"]
  outside: List<Text> = ["1970-01-01T00:59:59+01:00", "9999-12-31T23:00:00-01:00"]
  expect read_start(each(unreal + outside)) is none
}

test "whole seconds can be given in any unit and form" {
  expect is_whole_seconds(each("1s", "+2h", "1.5m", "2000ms", "1d 2h", "2 days", "PT5M", "8000y"))
}

test "a part of a second counts, however small" {
  expect not is_whole_seconds(each("1.5s", "1ms", "1s1ns", "1.0000001s", "+1d1ns", "1 h 999 ns"))
  expect not is_whole_seconds("PT1.0000001S")
}

test "with no start, a period starts now, rounded down to the second" {
  period = Period.of(none, 1s, moment("2099-01-07T21:00:00.999999Z"))
  expect (period.starts, period.ends)
    == (moment("2099-01-07T21:00:00Z"), moment("2099-01-07T21:00:01Z"))
}

test "a period may start in the past, but has to end after now" {
  start = read_start("2099-01-07T20:00:00Z")
  now = moment("2099-01-07T21:00:00Z")
  expect Period.of(start, 1h, now - 1us).ends == now
  expect Period.of(start, each(1s, 1h), now) fails :over
}

test "a period ends by the last second of 9999" {
  now = moment("9999-12-31T22:59:59.5Z")
  start = each(none, read_start("9999-12-31T22:59:59Z"))
  expect Period.of(start, 1h, now).ends == moment("9999-12-31T23:59:59Z")
  expect Period.of(start, each(1h + 1s, 24h * 365 * 30_000), now) fails :too_late
}

expect Period.of(none, 1500ms, Moment.epoch()) fails :fractional
expect Period.of(none, 1h, Moment.epoch() - 1us) fails :too_early
