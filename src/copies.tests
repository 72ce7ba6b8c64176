import ./model

test "stray spacing is dropped, and each gap has one ordinary space" {
  for typed in [
    "Roses eat\nlibrary goats",
    " Roses eat \n library goats ",
    "Roses   eat\nlibrary\u{a0}goats",
    "\u{202f}Roses \u{a0}eat\u{a0}\nlibrary\u{202f}goats",
    "\n \nRoses eat\n\n\u{a0}\nlibrary goats\n\n ",
    "Roses\u{2003}eat\u{3000}\nlib\u{ad}rary \u{200b}\u{2009}goats\n\u{fe0f}",
  ] {
    expect tidy(typed) == "Roses eat\nlibrary goats"
  }

  expect tidy(each("", "\n", " \u{a0}\n ")) == ""
}

test "capitals, punctuation, line breaks, gaps and joiners are kept" {
  for typed in [
    "roses eat\nlibrary goats!",
    "Roses\neat library goats",
    "Roses eat library goats",
    "car wash",
    "carwash",
    "car\u{200c}wash\u{200d}",
    "Café , “open”",
  ] {
    expect tidy(typed) == typed
  }
}

table Token  | text: Str {
  letter     | "a"
  accented   | "É"
  hyphen     | "-"
  space      | " "
  no_break   | "\u{a0}"
  narrow     | "\u{202f}"
  line_break | "\n"
  thin       | "\u{2009}"
  zero_width | "\u{200b}"
  joiner     | "\u{200d}"
}

test "any spacing is tidied as the plain model does it" (tokens: List<Token>, other: Text) {
  typed = tokens.map(token => token.text).join("")
  expect tidy(typed) == model.tidy(typed) and tidy(other) == model.tidy(other)
}
