// Times and shares as people read them.
import ./span { Micros }

pub fn time(micros: Micros) -> Text {
  if micros < 0 { return "-{time(-micros)}" }
  if micros < 1000 { return "{micros} µs" }

  tenths_of_ms = (micros + 50) / 100
  if tenths_of_ms < 10_000 { return "{tenths_of_ms / 10}.{tenths_of_ms % 10} ms" }

  hundredths = (micros + 5000) / 10_000
  "{hundredths / 100}.{Int(hundredths % 100).zero_pad(2)} s"
}

// A difference between two times has a sign, unless it's zero.
pub fn signed_time(micros: Micros) -> Text {
  if micros > 0 { "+{time(micros)}" } else { time(micros) }
}

// Divides a count to two places. Halves round up.
pub fn ratio(count: Size, divisor: Size) -> Text {
  require divisor > 0

  hundredths = (i128(count) * 200 + divisor) / (divisor * 2)
  "{hundredths / 100}.{Int(hundredths % 100).zero_pad(2)}"
}

type Seconds = Decimal(6)
type Milliseconds = Decimal(3)

// Reads a time such as 250us, 12.5 ms or 2s.
pub fn parse_time(text: Str) -> Micros? {
  typed = text.trim()
  micros = if (typed.strip_suffix("us") else typed.strip_suffix("µs")) is some(number) {
    try number.trim().to_int()
  } else if typed.strip_suffix("ms") is some(number) {
    (try Milliseconds.read(number.trim())).units
  } else {
    (try Seconds.read((try typed.strip_suffix("s")).trim())).units
  }

  if micros < 0 { none } else { i128(micros) }
}

// Only nothing is 0%, and only everything is 100%.
pub fn percent(part: Micros, whole: Micros) -> Text {
  require 0 <= part <= whole

  if part == 0 { return "0%" }
  if part == whole { return "100%" }

  match (part * 200 + whole) / (whole * 2) {
    0 => "<1%"
    100 => ">99%"
    rounded => "{rounded}%"
  }
}

expect [0, 999, 1000, 12_349, 12_350].map(n => time(n))
  == ["0 µs", "999 µs", "1.0 ms", "12.3 ms", "12.4 ms"]

expect [999_949, 999_950, -1_850_000].map(n => time(n)) == ["999.9 ms", "1.00 s", "-1.85 s"]

expect [0, 4, 5, 994, 995, 1000].map(n => percent(n, 1000))
  == ["0%", "<1%", "1%", "99%", ">99%", "100%"]

expect percent(0, 0) == "0%"
expect [" 250 µs", "12.5ms", "2s"].map(text => parse_time(text)) == [250, 12_500, 2_000_000]
expect [1, 0, -1500].map(n => signed_time(n)) == ["+1 µs", "0 µs", "-1.5 ms"]

expect [ratio(24, 2), ratio(1, 8), ratio(2, 3), ratio(1, 200), ratio(1, 201), ratio(199, 200)]
  == ["12.00", "0.13", "0.67", "0.01", "0.00", "1.00"]
