// Times on a tracker's clock. They're whole microseconds here, and milliseconds in the protocol.

pub const ms = 1_000

// The limit leaves room for a clock that counts from 1970.
pub type Time = Int where 0 <= it <= 4_000_000_000_000 * ms

// How many samples a tracker takes in a second.
pub type Rate = Int where 30 <= it <= 10_000

pub fn period(rate: Rate) -> Time { 1_000 * ms / rate }

// How many samples are taken in this many whole milliseconds, rounded down.
pub fn sample_count(rate: Rate, duration: Time) -> Int { duration / ms * rate / 1_000 }

// How long after one sample the next may come. Any later, and one is missing.
pub fn patience(rate: Rate) -> Time { period(rate) * 3 / 2 }

// A span includes its start but not its end, so two that touch share no moment.
pub data Span { start: Time, end: Time } where start < end

pub fn Span.duration(self) -> Time { @end - @start }

pub fn Span.has(self, time: Int) -> Bool { @start <= time < @end }

pub fn Span.covers(self, other: Span) -> Bool { @start <= other.start and other.end <= @end }

pub fn Span.overlaps(self, from: Time, to: Time) -> Bool { max(@start, from) < min(@end, to) }

type Milliseconds = Decimal(3)

// Reads a number of milliseconds, and rounds it to a whole microsecond.
pub fn parse(text: Str) -> Time? {
  Time.of((try Milliseconds.from_float(try text.to_float(), :half_even)).units)
}

pub fn show(microseconds: Int) -> Text {
  Milliseconds.units(microseconds).text().without_trailing_zeros()
}

expect parse("1200") == 1_200_000 and parse("8.333333") == 8_333
expect parse("1800000000000.001") == 1_800_000_000_000_001
expect parse(each("", "-1", "nan", "inf", "1e30")) is none
expect show(0) == "0" and show(200_000) == "200" and show(214_500) == "214.5"
