// Reads a measurement as it's typed in a species' form.
import ./traits { allows_zero }
import ./values { Range, Tenths }

pub table BadMeasurement | message: Str {
  second_decimal         | "Use at most one decimal place, as in 5.8."
  other_text             | "Write just a number or a range, like 14 or 0.5-18, with no unit or other text."
  larger_first           | "The larger number is first. Put the smaller number first."
  zero                   | "This measurement has to be above zero. Leave it blank if it's unknown."
  too_large              | "That number is too large. It has to be under a million."
}

pub fn read_measurement(trait_id: Str, text: Str) -> Range fails BadMeasurement {
  range = read_range(text)
  if range.low == 0 and not allows_zero(trait_id) { fail BadMeasurement.zero }
  range
}

// Reads "14", "14.5-18" or "14 to 18".
fn read_range(text: Str) -> Range fails BadMeasurement {
  plain = text.replace("–", "-").replace("to", "-")
  (first, second) = plain.cut('-')
  (low, high) = (read_tenths(first), read_tenths(second else first))
  if low > high { fail BadMeasurement.larger_first }
  Range { low, high }
}

// A second decimal is refused rather than rounded, since rounding could make or hide an overlap.
fn read_tenths(text: Str) -> Tenths fails BadMeasurement {
  plain = text.trim().replace(",", ".")
  (before, after) = plain.cut('.')
  decimals = after else "0"
  whole = before.parse_size_clamped() else fail BadMeasurement.other_text
  tenth = decimals.parse_size_clamped() else fail BadMeasurement.other_text
  if decimals.size > 1 { fail BadMeasurement.second_decimal }
  Tenths.of(whole * 10 + tenth) else fail BadMeasurement.too_large
}
