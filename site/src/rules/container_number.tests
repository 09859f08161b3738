test "every letter and digit counts in a number, and no other character does" {
  for code in 0..=0x10ffff {
    c = Char.of(code) else continue
    label = unicode.category(c).label
    kept = if label.starts_with("L") or label == "Nd" { "{c}".upper_ascii() } else { "" }
    expect Number("{c}box{c}7{c}").plain == "{kept}BOX{kept}7{kept}"
  }
}

test "signs count only in a number that has nothing else" {
  expect Number("csqu 305438/3") == Number("CSQU3054383")
  expect Number(" ??? ") == Number("???") and Number("???") != Number("***")
  expect ["", "8/3", "csqu"].all(it => Number("CSQU305438/3").has_part(Number(it)))
  expect ["/", "84"].all(it => not Number("CSQU305438/3").has_part(Number(it)))
  expect Number("???").has_part(Number("?")) and not Number("???").has_part(Number("*"))
}

test "a search finds a number by its words that are in it, whatever their accents" {
  expect Number("CAFÉ7").parts_among(["cafe-7", "/", "tea"]) == ["cafe-7", "/"]
  expect Number("CAFÉ7").parts_among(["/", "tea"]) == []
  expect not Number("CAFÉ7").has_part(Number("cafe"))
}
