// How much space the user asks to free.
import printf

pub data Goal { bytes: Int } where bytes > 0

// Each unit with its power of ten. "b" is last, since the others end with it.
const units: List<(Text, Size)> = [("kb", 3), ("mb", 6), ("gb", 9), ("tb", 12), ("b", 0)]

pub Goal is Shown {
  fn text(self) -> Text { "{@bytes}B" }
}

pub Goal is FromText {
  misfit = "must be a size such as 100GB or 1.5MB, in whole bytes above 0 and below 2^63"

  // This moves the decimal point in the text, so that nothing is rounded.
  fn read(text: Str) -> Goal? {
    (number, places) = split_unit(text)
    (whole, decimals) = number.cut('.')
    fraction = (decimals else "").pad_end(places, '0')
    if not fraction.bytes[places..].all(digit => digit == '0') { return none }
    bytes = try concat([whole, fraction.bytes[..places]]).parse_digits(10)
    if bytes > 0 { Goal { bytes } } else { none }
  }
}

fn split_unit(text: Str) -> (Str, Size) {
  for (unit, places) in units {
    if text.lower_ascii().ends_with(unit) { return (text[..text.size - unit.size], places) }
  }

  (text, 0)
}

// Says how a plan that frees this many bytes stands against the goal.
pub fn Goal.describe(self, frees: Int) -> Text {
  size = printf.format_size(@bytes, :decimal)
  if frees >= @bytes { return "The goal is {size}." }
  "That's {printf.format_size(@bytes - frees, :decimal)} short of the goal of {size}."
}
