import ./sketch { sketch }

test "a word reads across or down, with wedged tiles too, and inside a longer run" {
  expect reads(sketch(each("CAT", "C A T", "cAt", "SCATS", ". . . . . . ....CAT")), "CAT")
  expect reads(sketch(". . . . ......C ......A ......T"), "CAT")
  expect reads(sketch("TEMPLES"), "TEMPLES")
}

test "a word doesn't read backward, aslant, over a gap or around an edge" {
  rows = each("TAC", "T A C", "C .A ..T", "CA.T", "CA#T", "CA .T", ".....CA T", "CA")
  expect not reads(sketch(rows), "CAT")
}

test "clearing takes every reading of each word, and nothing else" {
  expect cleared(sketch("SCaTS#"), ["CAT"]) == sketch("S...S#")
  expect cleared(sketch("CAT . CAT . CA"), ["CAT"]) == sketch(". . . . CA")
  expect cleared(sketch("CAT OX W"), ["CAT", "COW"]) == sketch(". .X")
  expect cleared(sketch("CAT"), []) == sketch("CAT")
}
