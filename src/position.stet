// A position in the stream, and how one is read from the feed.
import json

// Milliseconds into the stream. The studio and the viewers' players count them alike.
pub type Position = Int where it >= 0

pub Position is StandIn {
  rejection = "must be at least 0, and less than 2^63"

  fn stand_in(self) -> json.Number { json.Number.from_int(self) }

  fn from_stand_in(take number: json.Number) -> Position? {
    Position.of(try (number.int() else round_down(number.source)))
  }
}

const max_digits = "{Int.max_value()}".size

// Returns none for a JSON number that's negative or too large. It works on the digits, since a
// float would round 59999.999999999999999 up.
fn round_down(number: Str) -> Int? {
  lower = number.lower_ascii()
  (mantissa, exponent) = lower.trim_prefix("-").cut('e')
  (whole, fraction) = mantissa.cut('.')
  digits = "{whole}{fraction else ""}"
  zeros = digits.skip(0, "0")
  if zeros == digits.size { return 0 }
  if number.starts_with("-") { return none }

  // This is how many digits come before the point, once the leading zeros have gone.
  places = (exponent else "0").to_int()?.checked_add(whole.size - zeros)
    else return if lower.contains("e-") { 0 } else { none }
  if places <= 0 { return 0 }
  if places > max_digits { return none }
  digits[zeros..].first_bytes(places).pad_end(places, '0').to_int()
}
