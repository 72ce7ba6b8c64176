import ./built_in
import ./helpers/samples { BuiltIn, story_of }
import ./model
import ./story_file

fn council(width: Int) -> Story {
  story_file.parse("""
    story: Council
    width: {width}
    lines: 2
    text: The council approved an investigation.
    fact: Who = city council, council, panel
    fact: What = investigation, inquiry
    synonyms: approves, endorses, OKs
    synonyms: council meeting, session; metropolitan, big city
    """)[0]
}

fn offered(width: Int, headline: Str) -> List<Text> {
  offer(council(width), headline, built_in.thesaurus).map(hint => hint.headline)
}

test "a swap is offered only if it's enough" {
  // This line counts 13½. With "backs" it counts 10½, and with "OKs" 9½.
  expect offered(11, "Panel approves\ninquiry") == ["Panel OKs\ninquiry", "Panel backs\ninquiry"]
  expect offered(10, "Panel approves\ninquiry") == ["Panel OKs\ninquiry"]
  expect offered(9, "Panel approves\ninquiry").is_empty()
}

test "a line that fits gets no hints" {
  expect offered(14, each("Panel approves\ninvestigation", "")).is_empty()
}

test "a synonym that the story doesn't accept can't take a fact's only word" {
  expect offered(10, "Panel OKs\ninvestigation") == ["Panel OKs\ninquiry"]
  expect offered(10, "Inquiry:\ninvestigation") == ["Inquiry:\nprobe"]
}

test "a swap keeps capitals, punctuation and possessives" {
  expect offered(10, "'Investigation's'") == ["'Inquiry's'"]
  expect offered(16, "PANEL APPROVES") == ["PANEL OKS", "PANEL BACKS"]
}

test "a phrase is swapped whole, and not across a break" {
  expect offered(9, "City council!") == ["Council!", "Panel!"]
  expect offered(9, "City\ncouncil gets it").is_empty()
}

test "where two phrases share a word, neither is swapped" {
  expect offered(12, "Council meeting\npanel") == ["Session\npanel"]
  expect offered(15, "City council meeting").is_empty()
}

test "a swap doesn't repeat a word, even as part of a phrase" {
  expect offered(9, "Panel, council").is_empty()
  expect offered(9, "Metropolitan\npanel") == ["Big city\npanel"]
  expect offered(9, "Metropolitan\ncity").is_empty()
}

test "an article gets just the synonyms that suit it, however it's typed" {
  vowels: List<Str> = [
    "audit",
    "Egg",
    "ice",
    "OK",
    "urn",
    "élan",
    "E\u{301}tat",
    "Île",
    "'ode'",
    "unit",
    "ad hoc",
  ]
  others: List<Str> = ["probe", "Quiz", "yak", "hour", "çay", "8", "$5", "'row'", "big ask"]
  item = story_file.parse("""
    story: A
    width: 15
    lines: 3
    text: B
    fact: C = cat
    synonyms: uncharacteristically, {(vowels + others).join(", ")}
    """)[0]

  (word, suited) = each(
    (each("an", "An", "AN", "(an", "án", "Cat--an"), vowels),
    (each("a", "A", "'A", "À", "a\u{300}", "an a"), others),
    (each("", "the", "Dan", "pea", "and", "an old", "a new", "Grade-A"), vowels + others),
  )

  headline = "{word}{each(" ", "\n", " \n", "\u{a0}", " '")}uncharacteristically\n{each("a", "an")}"
  expect offer(item, headline, []).map(hint => hint.to) == suited.map(text => Text(text))
}

test "on the real stories, verdicts and swaps agree with a plain model" (
  which: BuiltIn,
  first: [u8; 3],
  second: [u8; 2],
) {
  item = story_of(which)
  terms = item.synonyms.flat_map(listed => listed.map(term => term.text))
  lines =
    [first[..], second[..]].map(picks => picks.map(pick => terms[pick % terms.size]).join(" "))
  headline = lines.first_items(item.line_count).join("\n")
  told = model.ticks(item, headline)
  fits = headline.lines().all(line => model.halves(line) <= item.width_halves)
  expect item.passes(headline) == (fits and not told.has(false))

  for hint in offer(item, headline, built_in.thesaurus) {
    expect model.halves(hint.headline.lines()[hint.line]) <= item.width_halves
    expect hint.headline[..hint.end()].ends_with(hint.to)
    for index, is_told in model.ticks(item, hint.headline) { expect is_told or not told[index] }
  }
}

test "a swap in an untidy headline is as it's shown, and its words are listed together" (
  which: BuiltIn,
  pieces: [model.Piece; 4],
  over_by: u8,
) {
  real = story_of(which)
  headline = model.headline_from(real, pieces)
  widest = headline.lines().map(line => model.halves(line)).max() else panic("it has a line")
  item = Story { ..real, width_halves: max(widest - over_by % 6 - 1, 1) }
  told = model.ticks(item, headline)
  lists =
    (item.synonyms + built_in.thesaurus).map(terms => terms.map(term => model.keys(term.text)))
  for hint in offer(item, headline, built_in.thesaurus) {
    (before, after) = (hint.headline[..hint.start], hint.headline[hint.end()..])
    expect "{before}{hint.from}{after}" == headline and before.count("\n") == hint.line
    expect lists.any(
      listed => listed.has(model.keys(hint.from)) and listed.has(model.keys(hint.to))
    )
    expect model.halves(hint.headline.lines()[hint.line]) <= item.width_halves
    for index, is_told in model.ticks(item, hint.headline) { expect is_told or not told[index] }
  }
}

// Returns the headlines that the swaps leave, if this one is half a unit over.
fn swapped(listed: Str, headline: Str) -> List<Text> {
  item =
    story_file.parse("story: A\nwidth: 9\nlines: 1\ntext: B\nfact: C = cat\nsynonyms: {listed}")
  offer(Story { ..item[0], width_halves: count.halves(headline) - 1 }, headline, [])
    .map(hint => hint.headline)
}

// What may be around a word, with none of its apostrophes the word's own.
table Setting  | before: Str   | after: Str {
  bare         | ""            | " ward"
  last         | "big "        | ""
  bracketed    | "("           | ") ward"
  doubled      | "“"           | ",” he says"
  quoted       | "'"           | "' ward"
  curly        | "‘big "       | "’"
  quoted_pause | "'"           | ",' he says"
  quote_opens  | "'"           | " ward' shut"
  quote_ends   | "'big "       | " ward shuts'"
  after_dash   | "so—'"        | "' ward"
  nested       | "“‘"          | "’ ward”"
  after_quote  | "'big boys' " | " ward"
  before_quote | ""            | " 'big' ward"
  after_owner  | "cat's "      | " pigs' ward"
  clipped      | "'til "       | " ward"
  decade       | "'90s "       | " ward"
}

test "a swap leaves its word one ending, the synonym's or else the old word's, and all around it" {
  (setting, typed) = (each(Setting.all), each("", "'s", "’s", "'", "’"))
  (stem, ending) = each(("kid", ""), ("kid", "'s"), ("kid", "’s"), ("kids", "'"), ("kids", "’"))
  (listed, lead) = (each("youngsters", "youngsters'", "youngsters's"), each("", "very "))
  left = if ending.is_empty() { typed } else { ending }
  headline = "{setting.before}{lead}youngsters{typed}{setting.after}"
  expect swapped("{lead}{listed}, {stem}{ending}", headline)
    == ["{setting.before}{stem}{left}{setting.after}"]
}

test "an ending is replaced in capitals, after a period, and if it's a word's last apostrophe" {
  expect swapped("McDonald's, McD's", "MCDONALD'S SHUTS") == ["MCD'S SHUTS"]
  expect swapped("U.S.A., US's", "U.S.A.'s debt") == ["US's debt"]
  expect swapped("Warner Bros., WB's", "Warner Bros.' film") == ["WB's film"]
  expect swapped("Dunkin', DD's", "Dunkin' shuts") == ["DD's shuts"]
}

test "a synonym's closing quote isn't an ending" {
  expect swapped("argument, 'row'", "argument's end") == ["'row''s end"]
}

const pairs: List<(Text, Text)> = [
  ("(", ")"),
  ("[", "]"),
  ("\{", "}"),
  ("<", ">"),
  ("（", "）"),
  ("「", "」"),
  ("\"", "\""),
  ("“", "”"),
  ("„", "“"),
  ("«", "»"),
  ("'", "'"),
  ("‘", "’"),
  ("`", "`"),
]

test "a phrase is swapped just when no mark is between its words, and each pair stays whole" {
  (open, close) = each(pairs)
  first = each(0..5)
  last = each(first..5)
  var typed: List<Text> = ["big", "city", "schools", "board", "wins"]
  space = each("", " ")
  typed[first] = open + space + typed[first]
  typed[last] += "{each("", ",")}{space}{close}"

  headline = typed.join(" ")
  is_inside = first is 2 | 3 or last is 1 | 2
  (start, end) = (headline.find_bytes("city") else 0, headline.find_bytes("board") else 0)
  kept = "{headline[..start]}panel{headline[end + "board".size..]}"
  expect swapped("city schools board, panel", headline) == if is_inside { [] } else { [kept] }
}

test "an apostrophe inside a phrase stops no swap, unless it's a quote mark" {
  listed = "kids' ward, unit; children's wing, unit; rock 'n' roll, pop; school board, panel"
  for (headline, left) in [
    ("Kids' ward shut", "Unit shut"),
    ("'Kids’ ward' shut", "'Unit' shut"),
    ("'Kids' ward shuts' today", "'Unit shuts' today"),
    ("Children's wing shut", "Unit shut"),
    ("Rock ‘n’ roll dies", "Pop dies"),
    ("Rock 'n roll dies", "Pop dies"),
    ("'Rock 'n' roll' dies", "'Pop' dies"),
    ("School's board quits", "Panel quits"),
  ] {
    expect swapped(listed, headline) == [Text(left)]
  }

  for headline in [
    "'Kids' ward shut",
    "Kids 'ward' shut",
    "'Children' wing hits kids' fund",
    "'Rock' 'n' roll dies",
  ] {
    expect swapped(listed, headline).is_empty()
  }
}

test "no swap leaves half of a pair that's in a word, in its ending or in the synonym" {
  expect swapped("401(k), IRA", "401(k) cut").is_empty()
  expect swapped("McDonald's, McD's", each("(McDonald)'s shop", "'McDonald''s shop")).is_empty()
  expect swapped("McDonald, Mac", "(McDonald)'s shop") == ["(Mac)'s shop"]
  expect swapped("retirement, 401(k), (IRA, fund), \"plan", "retirement cut") == ["401(k) cut"]
}
