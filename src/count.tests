test "narrow, usual and wide letters" {
  expect halves("") == 0
  expect halves("flit") == 4 and halves("barn") == 8 and halves("mmww") == 12
  expect halves("I") == 1 and halves("N") == 3 and halves("W") == 4
  expect halves("Mayor wins, 3-1") == 12 + 1 + 9 + 1 + 4
}

test "an accent takes no room, however it's typed" {
  expect halves("Peña") == halves("Pena") and halves("Pen\u{303}a") == halves("Pena")
  expect halves("Í") == halves("I")
}

test "other characters count as the nearest thing in the table" {
  expect halves("‘£5’") == halves("'$5'") and halves("“–”") == 6
  expect halves("ß") == 2 and halves("Ж") == 3
  expect halves("—") == 4 and halves("新") == 4
}

test "a word processor's hyphen counts as the keyboard's" {
  expect halves("9-year-old wins".replace("-", each("-", "\u{2010}", "\u{2011}"))) == 26
}

test "a line counts as much as its parts" (first: Text, second: Text) {
  expect halves(first + second) == halves(first) + halves(second)
}

expect [0, 1, 2, 25].map(count => written(count)) == ["0", "½", "1", "12½"]
