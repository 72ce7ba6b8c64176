import ./story_file

fn narrow_story() -> Story {
  file = "story: A\nwidth: 8\nlines: 2\ntext: B\nfact: Who = goats\nfact: What = eat"
  story_file.parse(file)[0]
}

test "each fault is named" {
  expect faults(narrow_story(), "") == ["Missing: Who, What."]
  expect faults(narrow_story(), "Herd\nGoats ate!") == ["Line 2 is ½ over.", "Missing: What."]
  expect faults(narrow_story(), "Goats\neat\n") == ["There are more lines than the box has."]
}

test "a headline can pass and still get advice" {
  expect advice(narrow_story(), "Goats to\neat")
    == ["Awkward break after line 1: it splits a preposition from its object."]
  expect advice(narrow_story(), "Goats eat") == ["The box has 1 empty line."]
  expect advice(narrow_story(), each("Goats", "Goats\neat")).is_empty()
}

table Piece  | text: Str {
  goats      | "Goats"
  eat        | "eat"
  space      | " "
  mark       | "!"
  line_break | "\n"
}

test "a headline has faults exactly when it doesn't pass" (pieces: List<Piece>) {
  headline = pieces.map(piece => piece.text).join("")
  expect faults(narrow_story(), headline).is_empty() == narrow_story().passes(headline)
}
