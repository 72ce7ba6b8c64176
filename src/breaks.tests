import ./story_file

fn breaks_in(headline: Str) -> List<Break> {
  file = "story: A\nwidth: 20\nlines: 3\ntext: B\nfact: Who = city school board, Route 9"
  awkward(story_file.parse(file)[0], headline)
}

fn reasons(headline: Str) -> List<Reason> { breaks_in(headline).map(found => found.reason) }

test "each kind of awkward break is flagged" {
  expect reasons(each("City\nschool board", "City school\nboard")) == [:phrase]
  expect reasons(each("Pig is 300-\npound star", "Pig is 300- \npound star")) == [:hyphen]
  expect reasons("Goats eat THE \nroses") == [:article]
  expect reasons("Pig falls in\npool") == [:preposition]
  expect reasons(each("Goats and\npigs", "Goats &\npigs")) == [:conjunction]
  expect reasons("Bills won’t\nrise") == [:verb]
  expect reasons("Town honors Dr.\nOkafor") == [:title]
  expect reasons(each("Goats eat library's\nroses", "U.S.'s\nroses", "Yahoo!’s\nroses"))
    == [:possessive]
  expect reasons("Truck spills 1,800\ntons") == [:number]
}

test "a break at a pause or between ideas isn't flagged" {
  expect reasons(
    each(
      "Goats eat\nroses",
      "Board gives in;\nbell moves",
      "Board gives in.\nBell moves",
      "Girl, 9,\nwins",
      "Bus hurts 3\nin city",
      "Truck blocks\nRoute 9",
      "Bills go up\nagain",
    )
  ).is_empty()
}

test "a dash, an ellipsis or a quoted full stop is a pause" {
  expect reasons("Goats eat roses -\nlibrary shuts").is_empty()
  expect reasons(each("Board gives in--\nbell moves", "Board gives in...\nbell moves")).is_empty()
  expect reasons("'Board gives in.'\nBell moves").is_empty()
}

test "a plural owner is flagged, and a closing quote isn't" {
  expect reasons("Board backs students'\nplan") == [:possessive]
  expect reasons("Board backs 'students'\nagain").is_empty()
}

table LastWord | text: Str | reason: Reason? {
  plain        | "cat"     | none
  article      | "the"     | :article
  preposition  | "in"      | :preposition
  conjunction  | "and"     | :conjunction
  verb         | "will"    | :verb
  number       | "18"      | :number
}

const hyphens = ["-", "\u{2010}", "\u{2011}", "–", "−"]
const quotes = [("", ""), ("'", "'"), ("‘", "’"), ("\"", "\""), ("“", "”"), ("(", ")")]

fn reasons_after(first_line: Str) -> List<Reason> { reasons("{first_line}{each("", " ")}\npigs") }

test "a break is judged by its last word, however that's quoted" {
  (word, (open, close)) = (each(LastWord.all), each(quotes))
  expect reasons_after("Big {open}{word.text}{close}").first() == word.reason
}

test "no break after a pause is flagged, whatever the word" {
  (word, (open, close)) = (each(LastWord.all), each(quotes))
  pause = each(",", ";", ":", "!", "?", ".", "...", "…", "—", " —", "--", " -", " –")
  expect reasons_after("Big {open}{word.text}{pause}{close}").is_empty()
}

table flagged_words(reason: Reason) -> Str {
  :article                      => "a an the"
  :preposition                  => """
    about above across after against along amid among around as at before behind below beneath
    beside between beyond by despite during for from in inside into near of on onto outside over
    per since through throughout to toward towards under until upon via with within without
    """
  :conjunction                  => "although and because but if nor or than though unless when whether while"
  :verb                         => """
    am are be been can cannot could did do does had has have is may might must not shall should
    was were will would ain't can't couldn't didn't doesn’t isn't mustn't shan't won't
    """
  :title                        => "dr gov mr mrs ms rep sen"
  :possessive                   => "my your his her its our their"
  :phrase or :hyphen or :number => ""
}

test "each word that leans on the next is flagged as its kind, unless a pause follows it" {
  for reason in Reason.all {
    for word in flagged_words(reason).words() {
      expect [word, word.upper_ascii(), "“{word}”"].all(
        typed => reasons("Big {typed}\npigs") == [reason]
      )
      expect [",", ":", "—", "..."].all(pause => reasons("Big {word}{pause}\npigs").is_empty())
    }
  }
}

test "a word that only looks like one of those isn't flagged" {
  expect reasons_after("Big {each("up", "off", "out", "mayor", "hers", "want", "dos")}").is_empty()
}

test "a number doesn't count a word that leans forward, unless that's part of an amount or a time" {
  expect reasons("Bus hurts 3\n{each("near", "behind", "while")} school").is_empty()
  expect reasons("Bills rise 3\n{each("per cent", "am", "May")}") == [:number]
}

test "every form of hyphen is flagged on a word, and is a dash apart from one" {
  (word, hyphen) = (each(LastWord.all), each(hyphens))
  expect reasons_after("Big {word.text}{hyphen}") == [:hyphen]
  expect reasons("Big {word.text}{each(" ", hyphen)}{hyphen}\npigs").is_empty()
}

test "every form of possessive is flagged, unless a pause follows it" {
  opening = each("", "'Big' ", "Ann's ", "Ann’s ‘big’ ", "(")
  owner = each("cat's", "cats'", "CAT'S", "CATS'", "U.S.'s").replace("'", each("'", "‘", "’"))
  expect reasons_after("{opening}{owner}") == [:possessive]
  expect reasons("{opening}{owner},\npigs").is_empty()
}

test "nothing is flagged until there's a word after the break" {
  expect reasons(each("", "Pig falls in", "Pig falls in\n")).is_empty()
}

test "each break is flagged on its own line" {
  expect breaks_in("Pig in\npool of\nmotel").map(found => found.line) == [0, 1]
  expect breaks_in("Pig-\nloving man in\npool").map(found => found.line) == [0, 1]
}

test "any text can be checked" (first: Text, second: Text) {
  headline = "{first}\n{second}"
  expect breaks_in(headline).all(found => found.line < headline.count("\n"))
}
