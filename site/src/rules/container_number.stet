// Container numbers, as ISO 6346 has them: four letters, six digits and a check digit.
import text_search
import unicode

// People write a number with all sorts of signs in it, and in either case. So whatever is typed or
// saved is made into a Number, and two are of one container just if they're equal.
//
// `plain` has its letters and digits, which is how it's saved. An older page saved some with their
// signs, and some that are nothing but signs. Those aren't all one container, so they keep `signs`.
pub type Number { pub readonly plain: Text, signs: Text }

pub fn Number.new(spelling: Str) -> Number {
  plain = unicode.split_where(spelling, is_sign).join("").upper_ascii()
  Number { plain, signs: if plain.is_empty() { spelling.trim() } else { "" } }
}

fn is_sign(c: Char) -> Bool { not (unicode.is_letter(c) or unicode.is_digit(c)) }

// For a field in which only one number is typed.
pub fn Number.has_part(self, part: Number) -> Bool {
  @plain.contains(part.plain) and @signs.contains(part.signs)
}

// For a search of several columns, which ignores accents too. This gives those of its words that
// are part of the number. A word that's only signs counts if another does.
pub fn Number.parts_among(self, search: [Text]) -> List<Text> {
  found = search.filter(word => text_search.contains(@plain, Number(word).plain))
  if found.all(word => Number(word).plain.is_empty()) { [] } else { found }
}

// Whether it's spelled as just four capital letters and then this many digits.
fn has_shape(spelling: Str, digits: Size) -> Bool {
  spelling.size == 4 + digits
    and spelling.bytes[..4].all(byte => byte is 'A'..='Z')
    and spelling.bytes[4..].all(byte => byte.is_digit())
}

pub fn is_standard(spelling: Str) -> Bool { has_shape(spelling, 7) }

pub fn Number.lacks_check_digit(self) -> Bool { has_shape(@plain, 6) }

// The check digit catches most slips of the finger.
pub fn Number.is_mistyped(self) -> Bool {
  if not is_standard(@plain) { return false }
  var sum = 0
  for at, byte in @plain.bytes[..10] { sum += value_of(byte) << at }

  sum % 11 % 10 != value_of(@plain[10])
}

// Letters count from 10, and skip the multiples of 11.
fn value_of(byte: u8) -> Int {
  if byte.is_digit() { return byte - '0' }
  place: Int = byte - 'A'
  10 + place + (place + 9) / 10
}

expect "ABKLUVZ".bytes.map(value_of) == [10, 12, 21, 23, 32, 34, 38]
expect Number(" csqu 305438-3 ").plain == "CSQU3054383"
expect not Number("CSQU3054383").is_mistyped() and Number("CSQU3054833").is_mistyped()
expect not Number("PWNU1983050").is_mistyped() and not Number("BOX7").is_mistyped()

expect Number("CSQU305438").lacks_check_digit()
  and not ["CSQU3054383", "CSQU30543", "BOX7"].any(it => Number(it).lacks_check_digit())
