test "a number is the same whichever spaces, dashes or unseen marks it's pasted with" {
  spaces = " \t\u{a0}\u{2002}\u{2007}\u{2009}\u{202f}\u{3000}"
  dashes = "-\u{2010}\u{2011}\u{2012}\u{2013}\u{2014}"
  unseen = "\u{ad}\u{200b}\u{200e}\u{202a}\u{2060}\u{feff}"
  for mark in "{spaces}{dashes}{unseen}".chars {
    expect plain("{mark}csqu{mark}305438{mark}3{mark}") == "CSQU3054383"
  }
}

test "a number that isn't a standard one keeps its other signs" {
  expect plain("box 7/é") == "BOX7/é"
}
