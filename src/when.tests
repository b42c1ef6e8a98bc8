fn utc(text: Str) -> Moment { time.parse(text) else panic("not a time") }

// It's 10:00 in Berlin.
fn read(text: Str) -> Span? {
  berlin = zone.parse_posix("CET-1CEST,M3.5.0,M10.5.0/3") else panic("not a zone")
  parse(text, berlin, utc("2027-01-08T09:00:00Z"))
}

test "each way to give a time" {
  text =
    each("9:40", "09:40:00", "20m ago", "2027-01-08 09:40", "2027-01-08T08:40:00Z", "@1799397600")
  expect read(text) == at(utc("2027-01-08T08:40:00Z"))
}

test "a time of day is yesterday's, unless it's past or nearly here" {
  expect read("22:00") == at(utc("2027-01-07T21:00:00Z"))
  expect read("10:15") == at(utc("2027-01-08T09:15:00Z"))
}

test "a time that came twice covers both" {
  expect read("2026-10-25 02:30")
    == Span { earliest: utc("2026-10-25T00:30:00Z"), latest: utc("2026-10-25T01:30:00Z") }
}

test "anything else is refused" {
  expect read(each("", "teatime", "25:00", "2027-01-08", "@", "@99999999999999", "soon ago"))
    is none
}
