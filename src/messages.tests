import ./samples { comment, feature }

// Expects a report and a comment with this number as their position to be read alike.
fn expect_position(number: Str, expected: Int?) {
  report = "\{\"type\":\"feature\",\"position_ms\":{number}\}"
  question = "\{\"type\":\"comment\",\"viewer\":\"ann\",\"position_ms\":{number},\"text\":\"\"\}"
  expect (json.decode<Event>(report) catch _ { none }) == expected.map(at => feature(none, at))
  expect (json.decode<Event>(question) catch _ { none })
    == expected.map(at => comment("ann", at, ""))
}

// Writes `whole.fraction` with its point after each digit in turn, and with an exponent to match.
fn spellings(whole: Position, fraction: Str) -> List<Text> {
  digits = "{whole}{fraction}"
  point = "{whole}".size
  var all: List<Text> = ["{whole}.{fraction}", "0.00{digits}E+{point + 2}"]
  if whole == 0 { return all }

  all.push("{digits}e-{fraction.size}")
  for at in 1..digits.size { all.push("{digits[..at]}.{digits[at..]}e{point - at}") }
  all
}

test "however a position is written, it's rounded down, and refused if it's negative" (
  whole: Position,
  fraction: u32,
) {
  for number in spellings(whole, "{each("", "000", "9".repeat(25))}{fraction}") {
    expect_position(number, whole)
    if whole > 0 or fraction > 0 { expect_position("-{number}", none) }
  }
}

test "so it is at the ends of the range" {
  for zero in ["0", "-0", "-0.0", "0e999", "1e-999", "1e-99999999999999999999"] {
    expect_position(zero, 0)
  }

  expect_position("6e4", 60_000)
  expect_position("9223372036854775807.9", Int.max_value())
  for refused in ["-1", "-1e-999", "9223372036854775808", "1e19", "1e99999999999999999999"] {
    expect_position(refused, none)
  }
}

test "a position has to be a number" { expect_position(each(`"5"`, `"NaN"`, "NaN", "null"), none) }
