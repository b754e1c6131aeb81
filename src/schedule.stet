// When a silence that's written for Alertmanager starts and ends.
import time

const last_second = Moment.from_seconds(253_402_300_799)  // 9999-12-31T23:59:59Z

pub type Start = Moment where Moment.epoch() <= it <= last_second and it.round_down(1s) == it

// Reads a time such as 2099-01-07T22:00:00+01:00 or 2099-01-07T21:00:00Z.
pub fn read_start(text: Str) -> Start? {
  (stamp, offset) = time.Timestamp.parse_zoned(text) catch _ { return none }

  // The parser takes other spellings too, and moves a leap second to the next one.
  spelled = text.replace("+00:00", "Z").replace("-00:00", "Z")
  if text.has('.') or stamp.format_with_offset(offset) != spelled { return none }
  Start.of(stamp.moment())
}

// Whether a duration's text gives whole seconds. The parser rounds down to a microsecond, so it
// takes 1s1ns for 1s. Rounding the negative down too shows whether anything was lost.
pub fn is_whole_seconds(text: Str) -> Bool {
  length = time.parse_duration(text) else return false
  negative = time.parse_duration("-" + text.trim_prefix("+").replace(" ", ""))
  length.round_down(1s) == length and negative == -length
}

pub table Problem | message: Str {
  fractional      | "the duration has to be whole seconds"
  too_early       | "the clock is set before 1970"
  too_late        | "the silence would end after the year 9999"
  over            | "the silence would already have ended"
}

pub type Period { pub readonly starts: Moment, pub readonly ends: Moment }
  claim Moment.epoch() <= @starts < @ends <= last_second
  claim @starts.micros() % 1_000_000 == 0 and @ends.micros() % 1_000_000 == 0

// When a silence starts, in microseconds since 1970.
pub spec fn first_micro(start: Start?, now: Moment) -> Int {
  if start is some(given) { given.micros() } else { now.micros().floor_div(1_000_000) * 1_000_000 }
}

// Whether a silence of this length is whole seconds, is within 1970 to 9999, and ends after now.
pub spec fn fits(start: Start?, length: Duration, now: Moment) -> Bool {
  length.micros() % 1_000_000 == 0
    and first_micro(start, now) >= 0
    and now.micros() < first_micro(start, now) + length.micros() < 253_402_300_800_000_000
}

// With no start, the period starts now, rounded down to the second.
pub fn Period.of(start: Start?, length: Duration, now: Moment) -> Period {
  require length > 0s
  claim succeeds == fits(start, length, now)
  claim if succeeds {
    result.starts.micros() == first_micro(start, now)
      and result.ends.micros() == result.starts.micros() + length.micros()
  }

  if length.round_down(1s) != length { fail Problem.fractional }
  starts: Moment = start else now.round_down(1s)
  if starts < Moment.epoch() { fail Problem.too_early }
  ends = starts + length
  if ends > last_second { fail Problem.too_late }
  if ends <= now { fail Problem.over }
  Period { starts, ends }
}
