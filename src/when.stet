// Reads a rough time, as a person would give it.
import time
import zone { LocalResult, LocalTime, Zone }

// A time on the clock comes twice on the night that it's put back.
pub data Span { earliest: Moment, latest: Moment }

pub fn parse(text: Str, local: Zone, now: Moment) -> Span? {
  if text == "now" { return at(now) }
  if text.strip_prefix("@") is some(digits) {
    return at(try Moment.checked_from_seconds(try digits.to_int()))
  }

  if text.strip_suffix(" ago") is some(amount) { return at(now - try time.parse_duration(amount)) }
  if time_of_day(text) is some(clock) { return latest_at(clock, local, now) }

  // A bare date would be read as its midnight, which is surely not what was meant.
  if not text.has(':') { return none }
  span_of((try zone.parse_iso8601(text)).moment_in(local))
}

fn at(moment: Moment) -> Span { Span { earliest: moment, latest: moment } }

fn span_of(found: LocalResult) -> Span {
  match found {
    :unique(moment) => at(moment)
    :ambiguous(first, second) | :skipped(first, second) => Span {
      earliest: min(first, second),
      latest: max(first, second),
    }
  }
}

fn time_of_day(text: Str) -> time.TimeOfDay? {
  match text.split(':').map(part => part.parse_digits(10)) {
    [some(hour), some(minute)] => time.TimeOfDay.of(hour, minute, 0)
    [some(hour), some(minute), some(second)] => time.TimeOfDay.of(hour, minute, second)
    else => none
  }
}

// Someone who says "about three" at five to three means today.
const rounding = 1h

// Returns the last time that the clock showed this.
fn latest_at(clock: time.TimeOfDay, local: Zone, now: Moment) -> Span? {
  date = local.to_local(now + rounding).date
  today = span_of(local.to_moment(LocalTime { date, time: clock }))
  if today.earliest <= now + rounding { return today }
  span_of(local.to_moment(LocalTime { date: try date.plus_days(-1), time: clock }))
}
