// The lines that the bench and the device write.
import ./kinds { Kind }
import ./units { Charge, Current, Time }

// A longer reading is taken as garbled, since later ones would be refused until they passed its
// end.
const max_reading_us = 60_000_000

// The mean current from `start` up to `end`.
pub data Reading { start: Time, end: Time, current: Current }
  where start < end <= start + max_reading_us

// A pulse, as one of the two clocks saw it.
pub data Pulse { number: Int, at: Time }

pub type BenchLine = reading(Reading) | pulse(Pulse)

pub type Activity = turn | refresh | radio
pub type Edge = begin(Activity, Kind) | end(Activity)
pub type Mark = pulse(number: Int) | edge(Edge)

// `boot` changes whenever the device restarts, and `at` is on the device's clock.
pub data Marker { boot: Int, at: Time, mark: Mark }

pub table Damage | message: LogLine {
  not_a_reading  | "expected START END MICROAMPS, or pulse NUMBER TIME"
  not_a_marker   | "expected BOOT TIME and then pulse NUMBER, begin ACTIVITY [KIND] or end ACTIVITY"
  bad_time       | "a time must be a whole number of microseconds from 0 to 2^53"
  bad_current    | "a current must be a whole number of microamps that fits in 32 bits"
  bad_number     | "the number of a pulse or a boot must be a whole number from 0 to 2^63 - 1"
  bad_activity   | "an activity must be turn, refresh or radio"
  bad_kind       | "a kind must be 1 to 24 ASCII letters, digits, - or _"
  empty_reading  | "a reading must end after it starts"
  long_reading   | "a reading must not be longer than 60 seconds"
  overlap        | "a reading must not start before the previous one ends"
  too_long       | "the line is over 4096 bytes long"
  cut_off        | "the last line has no line ending, so it may have been cut off"
}

pub fn Edge.activity(self) -> Activity {
  match self {
    :begin(activity, _) | :end(activity) => activity
  }
}

pub fn Reading.charge(self) -> Charge { i128(@current) * (@end - @start) }

fn parse_time(word: [u8]) -> Time {
  micros = word.parse_digits(10) else fail Damage.bad_time
  Time.of(micros) else fail Damage.bad_time
}

fn parse_current(word: [u8]) -> Current {
  microamps = word.to_int() else fail Damage.bad_current
  i32.of(microamps) else fail Damage.bad_current
}

fn parse_number(word: [u8]) -> Int { word.parse_digits(10) else fail Damage.bad_number }

fn parse_activity(word: [u8]) -> Activity {
  name = word.utf8() else fail Damage.bad_activity
  Activity.from_name(name) else fail Damage.bad_activity
}

fn parse_kind(word: [u8]) -> Kind { Kind.from_name(word) else fail Damage.bad_kind }

pub fn parse_bench_line(line: [u8]) -> BenchLine {
  [first, second, third] = line.words().list() else fail Damage.not_a_reading
  if first == "pulse" {
    return :pulse(Pulse { number: parse_number(second), at: parse_time(third) })
  }

  start = parse_time(first)
  end = parse_time(second)
  if end <= start { fail Damage.empty_reading }
  if end - start > max_reading_us { fail Damage.long_reading }
  :reading(Reading { start, end, current: parse_current(third) })
}

pub fn parse_marker(line: [u8]) -> Marker {
  words = line.words().list()
  [boot, at, ..] = words else fail Damage.not_a_marker
  mark: Mark = match words[2..] {
    ["pulse", number] => :pulse(parse_number(number))
    ["begin", activity] => :edge(:begin(parse_activity(activity), kinds.unnamed))
    ["begin", activity, kind] => :edge(:begin(parse_activity(activity), parse_kind(kind)))
    ["end", activity] => :edge(:end(parse_activity(activity)))
    else => fail Damage.not_a_marker
  }

  Marker { boot: parse_number(boot), at: parse_time(at), mark }
}
