// Offers shorter synonyms for a line that's over.
//
// `proposals` finds the swaps that read well and are short enough. `is_safe` decides which of them
// a student sees.
import unicode
import ./count
import ./story { Story }
import ./words { Term, Word }

pub data Hint {
  line: Size,
  from: Text,
  to: Text,
  // The whole headline after the swap, and the place in it where the new words end.
  headline: Text,
  end: Size,
}

// The swap mends a line that was over, changes no other line, and loses no fact.
pub spec fn Hint.mends(self, item: Story, headline: Str) -> Bool {
  before = story.lines(headline)
  after = story.lines(@headline)
  @line < before.size
    and after.size == before.size
    and not item.has_room_for(before[@line])
    and item.has_room_for(after[@line])
    and every other in 0..before.size { other == @line or after[other] == before[other] }
    and every fact in item.facts {
      if fact.is_told_in(headline) { fact.is_told_in(@headline) }
    }
}

// Taking the swap replaces `from` with `to` on the line that it names, and changes nothing else.
pub spec fn Hint.is_as_shown(self, headline: Str) -> Bool {
  start = @end - @to.size
  0 <= start <= headline.size - @from.size
    and headline.bytes[start..start + @from.size] == @from
    and @headline == headline.bytes[..start] + @to + headline.bytes[start + @from.size..]
    and @line == words.breaks_before(headline, start)
    and not @from.has('\n')
}

pub fn offer(item: Story, headline: Str, thesaurus: [List<Term>]) -> List<Hint> {
  claim every hint in result { hint.mends(item, headline) }
  claim every hint in result { hint.is_as_shown(headline) }
  claim every hint in proposals(item, headline, thesaurus) {
    if hint.mends(item, headline) { result.has(hint) }
  }

  proposals(item, headline, thesaurus).filter(hint => hint.is_safe(item, headline))
}

fn Hint.is_safe(self, item: Story, headline: Str) -> Bool {
  claim result == @mends(item, headline)

  before = story.lines(headline)
  after = story.lines(@headline)
  if @line >= before.size or after.size != before.size { return false }
  if item.fits(before[@line]) or not item.fits(after[@line]) { return false }
  for other in 0..before.size {
    if other != @line and after[other] != before[other] { return false }
  }

  said = words.read(headline)
  still_said = words.read(@headline)
  item.facts.all(fact => fact.term_in(said) is none or fact.term_in(still_said) is not none)
}

fn proposals(item: Story, headline: Str, thesaurus: [List<Term>]) -> List<Hint> {
  claim every hint in result { hint.is_as_shown(headline) }

  lists = item.synonyms + thesaurus
  found = words.read(headline)
  lines = story.lines(headline)
  excesses = lines.map(line => count.halves(line) - item.width_halves)
  shouts = lines.map(line => is_in_capitals(line))

  var hints = List<Hint>()
  for at, first in found {
    excess = excesses[first.line]
    if excess <= 0 { continue }
    (length, synonyms) = longest_term_at(lists, found, at)
    last = found[at + length - 1]
    from = headline[first.start..last.end]
    if from.has('\n') { continue }
    for synonym in synonyms {
      to = in_case_of(from, synonym.text, shouts[first.line])
      if count.halves(from) - count.halves(to) < excess { continue }
      if repeats_a_word(found, at, length, synonym) { continue }

      // A phrase is swapped whole, so "rose garden" never becomes "rose flowers".
      if words.splits_a_phrase(lists, found, at)
          or words.splits_a_phrase(lists, found, at + length) {
        continue
      }

      start = "{headline[..first.start]}{to}"
      swapped = start + headline[last.end..]
      hints.push(Hint { line: first.line, from, to, headline: swapped, end: start.size })
    }
  }

  hints
}

// A headline shouldn't say a word twice.
fn repeats_a_word(found: [Word], at: Size, length: Size, synonym: Term) -> Bool {
  for index, word in found {
    if (index < at or index >= at + length) and synonym.keys.has(word.key) { return true }
  }

  false
}

// Returns how many words the longest term at this place has, and every term that's listed with it.
// A word that's in no list counts as a term with no synonyms.
fn longest_term_at(lists: [List<Term>], found: [Word], at: Size) -> (Size, List<Term>) {
  var length: Size = 1, synonyms = List<Term>()
  for terms in lists {
    for term in terms {
      if term.keys.size < length or not term.is_at(found, at) { continue }
      if term.keys.size > length { synonyms.clear() }
      length = term.keys.size
      for other in terms {
        if other.keys != term.keys { synonyms.push_unique(other) }
      }
    }
  }

  (length, synonyms)
}

// Gives a synonym the capitals of the words that it replaces. It keeps its own, as in "OKs".
fn in_case_of(from: Str, synonym: Str, is_line_in_capitals: Bool) -> Text {
  if is_line_in_capitals { return unicode.upper(synonym) }
  if not starts_with_capital(from) { return synonym }
  initial = unicode.first_graphemes(synonym, 1)
  unicode.upper(initial) + synonym[initial.size..]
}

fn is_in_capitals(line: Str) -> Bool { line == unicode.upper(line) }

fn starts_with_capital(text: Str) -> Bool {
  text.char_list().first() is some(initial) and unicode.is_upper(initial)
}
