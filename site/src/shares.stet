// Fractions of an animal's genes. They're whole numbers, so that 6.25% is exactly at a limit of
// 6.25%.
import unicode

// This can be halved 42 times with no remainder, which covers 20 generations behind each parent.
pub const whole = 10_000 * hundredth_of_a_percent
pub const hundredth_of_a_percent = 1 << 38

pub type Share = Int where 0 <= it <= whole

pub type Hundredths = Decimal(2)
pub type Percent = Hundredths where 0 <= it <= 100, "must be from 0 to 100"

pub const percent_form = "a number from 0 to 100, with at most two decimals"

// Reads "6.25", or "6,25 %" as it's written in Italy.
pub fn read_percent(typed: Str) -> Percent? {
  text = unicode.trim(typed)
  number = unicode.trim(text.strip_suffix("%") else text).replace(",", ".")

  // A Decimal would also read "1e1", and "1,000" as 1.
  if not number.bytes.all(byte => byte.is_digit() or byte == '.') { return none }
  if number.cut('.').1 is some(decimals) and decimals.size > 2 { return none }
  Percent.of(try Hundredths.read(number))
}

pub fn from_percent(percent: Percent) -> Share {
  claim result * 10_000 == percent.units * whole

  percent.units * hundredth_of_a_percent
}

// This rounds up, so however distant a relationship is, it's never understated or lost.
pub fn average(a: Share, b: Share) -> Share {
  claim a + b <= 2 * result <= a + b + 1

  (a + b + 1) / 2
}

// Gives a share as a number of percent, such as "6.25". Only nothing at all is "0".
pub fn figure(share: Share, places: Size = 2) -> Text {
  require 1 <= places <= 4
  claim if result == "0" { share == 0 }

  units = Int((i128(share) * 100 * Int(10).pow(places) + whole / 2) / whole)
  if units == 0 and share > 0 { return "<0.{Int(1).zero_pad(places)}" }
  with_point(units, places)
}

// The most that can be said of a share that may be higher, such as "≥3.12". It rounds down.
pub fn lower_bound(share: Share, places: Size) -> Text {
  require share > 0 and 1 <= places <= 4

  units = Int(i128(share) * 100 * Int(10).pow(places) / whole)
  if units == 0 { ">0" } else { "≥{with_point(units, places)}" }
}

fn with_point(units: Int, places: Size) -> Text {
  require units >= 0 and 1 <= places <= 4
  claim if result == "0" { units == 0 }

  scale = Int(10).pow(places)
  var decimals = (units % scale).zero_pad(places)
  while decimals.ends_with("0") { decimals.truncate(decimals.size - 1) }
  if decimals.is_empty() { "{units / scale}" } else { "{units / scale}.{decimals}" }
}

expect [0, 1, whole / 64, whole / 32, whole / 8, whole].map(share => figure(share))
  == ["0", "<0.01", "1.56", "3.13", "12.5", "100"]

expect figure(whole / 64, places: 4) == "1.5625" and figure(whole / 2048) == "0.05"
