// Container numbers, as ISO 6346 has them: four letters, six digits and a check digit.
import unicode

// People write a number with spaces or a dash, and in either case. One that's pasted can have any
// of Unicode's, and marks that don't show.
pub fn plain(typed: Str) -> Text { unicode.split_where(typed, is_filler).join("").upper_ascii() }

fn is_filler(c: Char) -> Bool {
  unicode.category(c) is :space_separator | :dash_punctuation | :control | :format
}

pub fn is_standard(number: Str) -> Bool {
  number.size == 11
    and number.bytes[..4].all(byte => byte is 'A'..='Z')
    and number.bytes[4..].all(byte => byte.is_digit())
}

// The check digit catches most slips of the finger.
pub fn is_mistyped(number: Str) -> Bool {
  if not is_standard(number) { return false }
  var sum = 0
  for at, byte in number.bytes[..10] { sum += value_of(byte) << at }

  sum % 11 % 10 != value_of(number[10])
}

// Letters count from 10, and skip the multiples of 11.
fn value_of(byte: u8) -> Int {
  if byte.is_digit() { return byte - '0' }
  place: Int = byte - 'A'
  10 + place + (place + 9) / 10
}

expect "ABKLUVZ".bytes.map(value_of) == [10, 12, 21, 23, 32, 34, 38]
expect plain(" csqu 305438-3 ") == "CSQU3054383"
expect not is_mistyped("CSQU3054383") and is_mistyped("CSQU3054833")
expect not is_mistyped("PWNU1983050") and not is_mistyped("BOX7")
