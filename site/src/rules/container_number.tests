test "a number is the same whichever spaces, dashes or unseen marks it's pasted with" {
  spaces = " \t\u{a0}\u{2002}\u{2007}\u{2009}\u{202f}\u{3000}"
  dashes = "-\u{2010}\u{2011}\u{2012}\u{2013}\u{2014}"
  unseen = "\u{ad}\u{200b}\u{200e}\u{202a}\u{2060}\u{feff}"
  for mark in "{spaces}{dashes}{unseen}".chars {
    expect plain("{mark}csqu{mark}305438{mark}3{mark}") == "CSQU3054383"
  }
}

test "every letter and digit counts in a number, and no other character does" {
  for code in 0..=0x10ffff {
    c = Char.of(code) else continue
    label = unicode.category(c).label
    kept = if label.starts_with("L") or label == "Nd" { "{c}".upper_ascii() } else { "" }
    expect plain("{c}box{c}7{c}") == "{kept}BOX{kept}7{kept}"
  }
}
