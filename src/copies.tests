import ./model

test "stray spacing is dropped, and each gap has one ordinary space" {
  for typed in [
    "Roses eat\nlibrary goats",
    " Roses eat \n library goats ",
    "Roses   eat\nlibrary\u{a0}goats",
    "\u{202f}Roses \u{a0}eat\u{a0}\nlibrary\u{202f}goats",
    "\n \nRoses eat\n\n\u{a0}\nlibrary goats\n\n ",
  ] {
    expect tidy(typed) == "Roses eat\nlibrary goats"
  }

  expect tidy(each("", "\n", " \u{a0}\n ")) == ""
}

test "capitals, punctuation, line breaks, gaps and other spaces are kept" {
  for typed in [
    "roses eat\nlibrary goats!",
    "Roses\neat library goats",
    "Roses eat library goats",
    "car wash",
    "carwash",
    "car\u{2003}wash\u{3000}",
    "Café , “open”",
  ] {
    expect tidy(typed) == typed
  }
}

table Token  | text: Str {
  letter     | "a"
  accented   | "É"
  hyphen     | "-"
  space      | " "
  no_break   | "\u{a0}"
  narrow     | "\u{202f}"
  line_break | "\n"
}

test "any spacing is tidied as the plain model does it" (tokens: List<Token>, other: Text) {
  typed = tokens.map(token => token.text).join("")
  expect tidy(typed) == model.tidy(typed) and tidy(other) == model.tidy(other)
}
