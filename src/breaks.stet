// Finds line breaks that would make a reader stumble. They're advice, and never fail a headline.
import unicode
import ./story { Story }
import ./words { Word }

pub table Reason | separated: Str {
  phrase         | "words that belong together"
  hyphen         | "a hyphenated word"
  article        | "an article from its noun"
  preposition    | "a preposition from its object"
  conjunction    | "a conjunction from what follows"
  verb           | "the parts of a verb"
  title          | "a title from its name"
  possessive     | "an owner from what's owned"
  number         | "a number from what it counts"
}

// `line` is the one before the break.
pub data Break { line: Size, reason: Reason }

// Words such as "up" and "off" are left out, since they often end a verb.
table listed_reason(key: Str) -> Reason? {
  "a" or "an" or "the" => :article
  "about" or "above" or "across" or "after" or "against" or "along" => :preposition
  "amid" or "among" or "around" or "as" or "at" or "before" => :preposition
  "behind" or "below" or "beneath" or "beside" or "between" => :preposition
  "beyond" or "by" or "despite" or "during" or "for" or "from" => :preposition
  "in" or "inside" or "into" or "near" or "of" or "on" or "onto" => :preposition
  "outside" or "over" or "per" or "since" or "through" => :preposition
  "throughout" or "to" or "toward" or "towards" or "under" => :preposition
  "until" or "upon" or "via" or "with" or "within" or "without" => :preposition
  "and" or "but" or "or" or "nor" or "if" or "than" or "although" => :conjunction
  "because" or "though" or "unless" or "when" or "whether" or "while" => :conjunction
  "am" or "is" or "are" or "was" or "were" or "be" or "been" => :verb
  "has" or "have" or "had" or "do" or "does" or "did" => :verb
  "will" or "can" or "cannot" or "could" or "may" or "must" => :verb
  "might" or "shall" or "should" or "would" or "not" => :verb
  "mr" or "mrs" or "ms" or "dr" or "gov" or "sen" or "rep" => :title
  "my" or "your" or "his" or "her" or "its" or "our" or "their" => :possessive
  else                 => none
}

fn leans_forward(key: Str) -> Reason? {
  if key.ends_with("n't") { :verb } else { listed_reason(key) }
}

// A number doesn't count a word that leans forward, except as in "3 am", "3 May" and "3 per cent".
fn goes_with_a_number(key: Str) -> Bool {
  leans_forward(key) is none or key is "am" | "may" | "per"
}

pub fn awkward(item: Story, headline: Str) -> List<Break> {
  found = words.read(headline)
  var breaks = List<Break>()
  for index, word in found {
    last_line = word.line + headline[word.start..word.end].count("\n")
    for line in word.line..last_line { breaks.push(Break { line, reason: :hyphen }) }

    next = index + 1
    if next == found.size or found[next].line == last_line { continue }
    if reason_before(item, headline, found, next) is some(reason) {
      breaks.push(Break { line: last_line, reason })
    }
  }

  breaks
}

// `next` is the first word after the break.
fn reason_before(item: Story, headline: Str, found: [Word], next: Size) -> Reason? {
  last = found[next - 1]
  after_last = headline[last.end..found[next].start].cut('\n').0
  ending = words.in_keyboard_forms(after_last.trim_end()).lower_ascii()
  is_possessive = ending.ends_with("'s")
    or (ending == "'" and last.key.ends_with("s") and not is_quote_open(headline[..last.end]))
  (trailing, _) = unicode.split_suffix_where(ending, char => char is '\'' | '"' | '”' | ')')
  is_hyphenated = words.ends_in_hyphen("{last.key}{trailing}")
  if not is_possessive and not is_hyphenated and is_pause(trailing) { return none }
  if words.splits_a_phrase(item.synonyms, found, next) { return :phrase }

  leaning = leans_forward(last.key)
  match trailing.trim() {
    _ if is_hyphenated => :hyphen
    _ if is_possessive => :possessive
    "&" => :conjunction
    "." => if leaning is some(:title) { leaning } else { none }
    _ if is_number(last.key) and goes_with_a_number(found[next].key) => :number
    else => leaning
  }
}

// One period isn't enough, since it may end a word such as "Dr.".
fn is_pause(trailing: Str) -> Bool {
  trailing.contains("..")
    or trailing.chars.any(char => char is ',' | ';' | ':' | '!' | '?' | '…' | '—' | '-')
}

const outside_quotes = ascii_set(`.,;:!?()"`)

// Says whether the text ends inside single quotes.
//
// This isn't `punctuation.Quotes`, which swaps go by, and one can't stand in for the other. This
// reads only what's before the break, and takes any apostrophe before a word to open a quote. So in
// "'90s kids'", it finds a quote that ends after "kids", where a swap finds a decade and a plural.
fn is_quote_open(text: Str) -> Bool {
  plain = words.in_keyboard_forms(text)
  pieces = plain.words().map(piece => piece.trim_chars(outside_quotes))
  pieces.last_where(piece => piece.starts_with("'") or piece.ends_with("'")) is some(quoted)
    and not quoted.ends_with("'")
}

fn is_number(key: Str) -> Bool { key.bytes.all(byte => byte.is_digit() or byte is ',' | '.') }
