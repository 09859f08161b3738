// Container numbers, as ISO 6346 has them: four letters, six digits and a check digit.
import text_search
import unicode

// People write a number with all sorts of signs in it, and in either case. Only its letters and
// digits count.
pub fn plain(typed: Str) -> Text { unicode.split_where(typed, is_filler).join("").upper_ascii() }

fn is_filler(c: Char) -> Bool { not (unicode.is_letter(c) or unicode.is_digit(c)) }

// What numbers are compared by. An older page saved some with their signs, and some that are
// nothing but signs, which aren't all one container.
pub fn identity(number: Str) -> Text {
  kept = plain(number)
  if kept.is_empty() { number.trim() } else { kept }
}

// The words of a search that are part of this number. A word that's only signs counts if another
// does.
pub fn words_in(number: Str, search: [Text]) -> List<Text> {
  kept = plain(number)
  found = search.filter(word => text_search.contains(kept, plain(word)))
  if found.all(word => plain(word).is_empty()) { [] } else { found }
}

pub fn is_standard(number: Str) -> Bool {
  number.size == 11
    and number.bytes[..4].all(byte => byte is 'A'..='Z')
    and number.bytes[4..].all(byte => byte.is_digit())
}

pub fn lacks_check_digit(number: Str) -> Bool { is_standard("{number}0") }

// The check digit catches most slips of the finger.
pub fn is_mistyped(number: Str) -> Bool {
  if not is_standard(number) { return false }
  var sum = 0
  for at, byte in number.bytes[..10] { sum += value_of(byte) << at }

  sum % 11 % 10 != value_of(number[10])
}

// Letters count from 10, and skip the multiples of 11.
fn value_of(byte: u8) -> Int {
  if byte.is_digit() { return byte - '0' }
  place: Int = byte - 'A'
  10 + place + (place + 9) / 10
}

expect "ABKLUVZ".bytes.map(value_of) == [10, 12, 21, 23, 32, 34, 38]
expect plain(" csqu 305438-3 ") == "CSQU3054383"
expect not is_mistyped("CSQU3054383") and is_mistyped("CSQU3054833")
expect not is_mistyped("PWNU1983050") and not is_mistyped("BOX7")

expect lacks_check_digit("CSQU305438")
  and not ["CSQU3054383", "CSQU30543", "BOX7"].any(it => lacks_check_digit(it))
