// Finds line breaks that would make a reader stumble. They're advice, and never fail a headline.
import ./story { Story }
import ./words { Word }

pub table Reason | separated: Str {
  phrase         | "words that belong together"
  hyphen         | "a hyphenated word"
  article        | "an article from its noun"
  preposition    | "a preposition from its object"
  conjunction    | "a conjunction from what follows"
  verb           | "the parts of a verb"
  title          | "a title from its name"
  possessive     | "an owner from what's owned"
  number         | "a number from what it counts"
}

// `line` is the one before the break.
pub data Break { line: Size, reason: Reason }

// Words such as "up" and "off" are left out, since they often end a verb.
table leans_forward(key: Str) -> Reason? {
  "a" or "an" or "the"                    => :article
  "about" or "after" or "against" or "amid" or "as" or "at" => :preposition
  "before" or "between" or "by" or "despite" or "during" or "for" => :preposition
  "from" or "in" or "into" or "near" or "of" or "on" or "onto" => :preposition
  "over" or "to" or "toward" or "under" or "with" or "without" => :preposition
  "and" or "but" or "or" or "nor" or "if" or "than" => :conjunction
  "is" or "are" or "was" or "were" or "be" or "has" or "have" => :verb
  "will" or "won't" or "can" or "can't" or "could" or "must" => :verb
  "might" or "should" or "would" or "not" => :verb
  "mr" or "mrs" or "ms" or "dr" or "gov" or "sen" or "rep" => :title
  else                                    => none
}

pub fn awkward(item: Story, headline: Str) -> List<Break> {
  found = words.read(headline)
  var breaks = List<Break>()
  for index, word in found {
    last_line = word.line + headline[word.start..word.end].count("\n")
    for line in word.line..last_line { breaks.push(Break { line, reason: :hyphen }) }

    next = index + 1
    if next == found.size or found[next].line == last_line { continue }
    if reason_before(item, headline, found, next) is some(reason) {
      breaks.push(Break { line: last_line, reason })
    }
  }

  breaks
}

// `next` is the first word after the break.
fn reason_before(item: Story, headline: Str, found: [Word], next: Size) -> Reason? {
  last = found[next - 1]
  ending = headline[last.end..found[next].start].cut('\n').0.trim()
  plain_ending = ending.replace("’", "'").lower_ascii()
  is_possessive = plain_ending.ends_with("'s")
  if not is_possessive and ending.chars.any(char => char is ',' | ';' | ':' | '!' | '?' | '—') {
    return none
  }

  if words.splits_a_phrase(item.synonyms, found, next) { return :phrase }

  leaning = leans_forward(last.key)
  match plain_ending[..] {
    "-" => :hyphen
    _ if is_possessive => :possessive
    "&" => :conjunction
    "." => if leaning is some(:title) { leaning } else { none }
    _ if is_number(last.key) and leans_forward(found[next].key) is none => :number
    else => leaning
  }
}

fn is_number(key: Str) -> Bool { key.bytes.all(byte => byte.is_digit() or byte is ',' | '.') }
