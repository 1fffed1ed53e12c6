// Reads a time as it's written in a log, in a load or after --now.
import zone
import ./duty_log { Minute }

pub table Problem | message: Str {
  not_a_time      | "expected a time such as 2027-01-08T06:00-06:00"
  no_offset       | "a time needs its offset from UTC, such as -06:00 or Z"
  partial_minute  | "a time has to be a whole minute"
  out_of_range    | "a time has to be in the years 1 to 9997"
}

// A time with no offset is refused, since it may be either of two on the night that the clocks go
// back. So is one with seconds, since rounding it could make a rest long enough.
pub fn parse(text: Str) -> Minute {
  parsed = zone.parse_iso8601(text) else fail Problem.not_a_time
  moment = parsed.moment() else fail Problem.no_offset
  written = parsed.local_time().time
  if written.second != 0 or written.ms != 0 or parsed.extra_nanos != 0 {
    fail Problem.partial_minute
  }

  Minute.of(moment.seconds() / 60) else fail Problem.out_of_range
}
