// How numbers are written in the output.
import ./trips { Distance }

pub fn minutes(seconds: Int) -> Text {
  sign = if seconds < 0 { "-" } else { "" }
  "{sign}{seconds.abs() / 60}:{(seconds.abs() % 60).zero_pad(2)}"
}

pub fn signed_minutes(seconds: Int) -> Text {
  "{if seconds > 0 { "+" } else { "" }}{minutes(seconds)}"
}

pub fn tenths(count: Int) -> Text {
  sign = if count < 0 { "-" } else { "" }
  "{sign}{count.abs() / 10}.{count.abs() % 10}"
}

pub fn distance(thousandths: Distance) -> Text {
  "{thousandths / 1000}.{(thousandths % 1000).zero_pad(3)}".without_trailing_zeros()
}

// This rounds down, so that a share just short of a target never reads as the target.
pub fn share(part: Size, whole: Size) -> Text {
  require whole > 0

  "{tenths(part * 1000 / whole)}%"
}

pub fn ordinal(number: Int) -> Text {
  suffix = match if 11 <= number % 100 <= 13 { 0 } else { number % 10 } {
    1 => "st"
    2 => "nd"
    3 => "rd"
    else => "th"
  }

  "{number}{suffix}"
}

expect [0, 65, -5, 7200].map(n => minutes(n)) == ["0:00", "1:05", "-0:05", "120:00"]
expect [0, 1, -65].map(n => signed_minutes(n)) == ["0:00", "+0:01", "-1:05"]
expect [0, 612, -5].map(n => tenths(n)) == ["0.0", "61.2", "-0.5"]
expect [0, 50, 10_000].map(n => distance(n)) == ["0", "0.05", "10"]
expect share(8999, 10_000) == "89.9%"
expect [1, 12, 22, 90, 93].map(n => ordinal(n)) == ["1st", "12th", "22nd", "90th", "93rd"]
