// Offers shorter synonyms for a line that's over.
//
// `proposals` finds the swaps that are short enough, read well and keep each pair of quotes or
// brackets whole. `is_safe` then checks each against the story, before a student sees it.
part proofs/hints

import unicode
import ./count
import ./punctuation { Quotes }
import ./story { Story }
import ./words { Term, Word }

pub data Hint {
  line: Size,
  from: Text,
  to: Text,
  // The whole headline after the swap.
  headline: Text,
  // The byte at which `from` starts in the old headline, and `to` in the new one.
  start: Size,
}

// Returns where the new words end.
pub fn Hint.end(self) -> Int { @start + @to.size }

// The swap mends a line that was over, changes no other line, and loses no fact.
pub spec fn Hint.mends(self, item: Story, headline: Str) -> Bool {
  before = story.lines(headline)
  after = story.lines(@headline)
  @line < before.size
    and after.size == before.size
    and not item.has_room_for(before[@line])
    and item.has_room_for(after[@line])
    and every other in 0..before.size { other == @line or after[other] == before[other] }
    and every fact in item.facts {
      if fact.is_told_in(headline) { fact.is_told_in(@headline) }
    }
}

// Taking the swap replaces `from` with `to` on the line that it names, and changes nothing else.
pub spec fn Hint.is_as_shown(self, headline: Str) -> Bool {
  @start <= headline.size - @from.size
    and @end() == @start + @to.size
    and headline.bytes[@start..@start + @from.size] == @from
    and @headline == headline.bytes[..@start] + @to + headline.bytes[@start + @from.size..]
    and @line == words.breaks_before(headline, @start)
    and not @from.is_empty()
    and not @from.has('\n')
}

// A synonym, in place of `length` of the headline's words, from the one at `at`.
data Swap { at: Size, length: Size, synonym: Term }

// The synonym is in a list with the words that it replaces.
spec fn Swap.is_listed(self, lists: [List<Term>], found: [Word]) -> Bool {
  any terms in lists {
    terms.has(@synonym) and any term in terms {
      term.keys.size == @length and term.stands_at(found, @at) and term.keys != @synonym.keys
    }
  }
}

spec fn Swap.says_a_word_twice(self, found: [Word]) -> Bool {
  any index, word in found {
    not @at <= index < @at + @length and @synonym.keys.has(word.key)
  }
}

// The synonym would follow "an" and not begin with a vowel, or follow "a" and begin with one.
spec fn Swap.clashes_with_article(self, found: [Word]) -> Bool {
  before = found.get(@at - 1) else return false
  article = words.without_accents(before.key)
  initial = words.without_accents(@synonym.keys[0]).bytes.first()
  has_vowel = any vowel in "aeiou".bytes { initial == vowel }
  (article == "an" and not has_vowel) or (article == "a" and has_vowel)
}

spec fn Swap.is_allowed(self, lists: [List<Term>], found: [Word]) -> Bool {
  @is_listed(lists, found)
    and not @says_a_word_twice(found)
    and not @clashes_with_article(found)
    and not words.is_inside_phrase(lists, found, @at)
    and not words.is_inside_phrase(lists, found, @at + @length)
}

// Returns where the text that a synonym replaces ends. The last word's 's or apostrophe stays
// behind, unless the synonym has one of its own.
fn replaced_end(last: Word, synonym: Term, headline: Str, quotes: Quotes) -> Size {
  whole = punctuation.end_with_ending(last, headline, quotes)
  if whole > last.end and punctuation.has_ending(synonym.text) { whole } else { last.end }
}

spec fn Hint.makes(
  self,
  swap: Swap,
  headline: Str,
  found: [Word],
  quotes: Quotes,
  is_shouted: Bool,
) -> Bool {
  swap.at < swap.at + swap.length <= found.size
    and @is_as_shown(headline)
    and @start == found[swap.at].start
    and @from.size
      == replaced_end(found[swap.at + swap.length - 1], swap.synonym, headline, quotes)
        - found[swap.at].start
    and @to == in_case_of(@from, swap.synonym.text, is_shouted)
}

// The hint makes a swap that the lists allow.
spec fn Hint.comes_from(self, lists: [List<Term>], headline: Str) -> Bool {
  (found, lines) = (words.read(headline), story.lines(headline))
  @line < lines.size and any swap: Swap {
    swap.is_allowed(lists, found)
      and @makes(swap, headline, found, Quotes(headline, found), is_in_capitals(lines[@line]))
  }
}

// The line is over by `excess`, and the swap saves that much or more.
spec fn Hint.saves(self, excess: Int) -> Bool {
  0 < excess <= count.exact_halves(@from) - count.exact_halves(@to)
}

pub fn offer(item: Story, headline: Str, thesaurus: [List<Term>]) -> List<Hint> {
  claim never panics
  claim every hint in result { hint.mends(item, headline) }
  claim every hint in result { hint.is_as_shown(headline) }
  claim every hint in result { hint.comes_from(item.synonyms + thesaurus, headline) }

  // No swap takes out a bracket or a double quote, so none can strand the other of its pair.
  claim every hint in result, char in hint.from.char_list() {
    char is not '(' | ')' | '[' | ']' | '{' | '}' | '"' | '“' | '”'
  }

  // No swap that would do is withheld.
  claim every hint: Hint {
    if hint.comes_from(item.synonyms + thesaurus, headline)
        and hint.mends(item, headline)
        and hint.keeps_pairs(item.synonyms + thesaurus, Quotes(headline, words.read(headline))) {
      result.has(hint)
    }
  }

  prove every hint: Hint {
    if hint.is_as_shown(headline) and hint.mends(item, headline) {
      hint.saves(count.exact_halves(story.lines(headline)[hint.line]) - item.width_halves)
    }
  } by {
    a_mend_saves_enough(hint, item, headline)
  }

  proposals(item, headline, thesaurus).filter(hint => hint.is_safe(item, headline))
}

fn Hint.is_safe(self, item: Story, headline: Str) -> Bool {
  claim result == @mends(item, headline)

  before = story.lines(headline)
  after = story.lines(@headline)
  if @line >= before.size or after.size != before.size { return false }
  if item.fits(before[@line]) or not item.fits(after[@line]) { return false }
  for other in 0..before.size {
    if other != @line and after[other] != before[other] { return false }
  }

  said = words.read(headline)
  still_said = words.read(@headline)
  item.facts.all(fact => fact.term_in(said) is none or fact.term_in(still_said) is not none)
}

// A headline, with all that the search needs to know of it, so that it's read just once.
type Draft { text: Str, words: List<Word>, quotes: Quotes, lines: List<Line> }

// `excess` is how far the line is over, in halves.
type Line { excess: Int, is_shouted: Bool }

fn Draft.new(item: Story, text: Str) -> Draft {
  from text

  found = words.read(text)
  lines = story.lines(text).map(line => Line {
    excess: count.halves(line) - item.width_halves,
    is_shouted: is_in_capitals(line),
  })

  Draft { text, quotes: Quotes(text, found), words: found, lines }
}

// The hint makes this swap in the draft, and the lists allow it.
spec fn Draft.allows(self, hint: Hint, swap: Swap, lists: [List<Term>]) -> Bool {
  hint.line < @lines.size
    and swap.is_allowed(lists, @words)
    and hint.makes(swap, @text, @words, @quotes, @lines[hint.line].is_shouted)
    and hint.keeps_pairs(lists, @quotes)
}

fn proposals(item: Story, headline: Str, thesaurus: [List<Term>]) -> List<Hint> {
  spec quotes = Quotes(headline, words.read(headline))
  claim every hint in result { hint.is_as_shown(headline) }
  claim every hint in result { hint.comes_from(item.synonyms + thesaurus, headline) }
  claim every hint in result { hint.keeps_pairs(item.synonyms + thesaurus, quotes) }
  claim every hint: Hint {
    if hint.comes_from(item.synonyms + thesaurus, headline)
        and hint.keeps_pairs(item.synonyms + thesaurus, quotes)
        and hint.saves(count.exact_halves(story.lines(headline)[hint.line]) - item.width_halves) {
      result.has(hint)
    }
  }

  lists = item.synonyms + thesaurus
  draft = Draft(item, headline)
  var hints = List<Hint>()
  for at, word in draft.words {
    invariant every hint in hints {
      hint.is_as_shown(headline)
        and hint.comes_from(lists, headline)
        and hint.keeps_pairs(lists, draft.quotes)
    }

    invariant every hint: Hint, swap: Swap {
      if swap.at < at
          and draft.allows(hint, swap, lists)
          and hint.saves(draft.lines[hint.line].excess) {
        hints.has(hint)
      }
    }

    if draft.lines[word.line].excess > 0 { hints.append(draft.proposals_at(at, lists)) }
  }

  hints
}

// Returns the swaps that start at this word, and save enough for its line.
fn Draft.proposals_at(self, at: Size, lists: [List<Term>]) -> List<Hint> {
  proved require at < @words.size
    and @words[at].line == words.breaks_before(@text, @words[at].start)
  proved require every i in at..@words.size { @words[at].start < @words[i].end }
  claim every hint in result {
    any swap: Swap { swap.at == at and @allows(hint, swap, lists) }
  }

  claim every hint: Hint, swap: Swap {
    if swap.at == at and @allows(hint, swap, lists) and hint.saves(@lines[hint.line].excess) {
      result.has(hint)
    }
  }

  length = longest_term_at(lists, @words, at)
  synonyms = synonyms_at(lists, @words, at, length)
  (first, last) = (@words[at], @words[at + length - 1])
  line = @lines[first.line]
  var hints = List<Hint>()
  for done, synonym in synonyms {
    invariant every hint: Hint, swap: Swap {
      if swap.at == at
          and swap.length == length
          and synonyms[..done].has(swap.synonym)
          and @allows(hint, swap, lists)
          and hint.saves(line.excess) {
        hints.has(hint)
      }
    }

    end = replaced_end(last, synonym, @text, @quotes)
    from = @text[first.start..end]
    to = in_case_of(from, synonym.text, line.is_shouted)
    if from.has('\n') or count.halves(from) - count.halves(to) < line.excess { continue }
    swap = Swap { at, length, synonym }
    if not swap.reads_well(lists, @words) { continue }
    headline = "{@text[..first.start]}{to}{@text[end..]}"
    hint = Hint { line: first.line, from, to, headline, start: first.start }
    if hint.keeps_pairs(lists, @quotes) { hints.push(hint) }
  }

  hints
}

// The swap takes out no bracket or quote mark, and brings in no half of a pair. `quotes` are those
// of the headline before it.
fn Hint.keeps_pairs(self, lists: [List<Term>], quotes: Quotes) -> Bool {
  if @from.char_list().any(char => punctuation.is_paired(char)) { return false }
  if not punctuation.is_balanced(@to) { return false }
  if not @from.chars.any(char => words.is_apostrophe(char)) { return true }
  taken_out = quotes.inside(@from, @start)
  if taken_out.is_empty() { return true }

  // The apostrophes of a listed "rock 'n' roll" or "kids' ward" look like quote marks. They can go,
  // unless that leaves a quote open.
  keys = words.read(@from).map(word => word.key)
  is_listed_so = lists.any(terms => terms.any(term => {
    term.keys == keys and punctuation.has_all(term.text, taken_out)
  }))

  is_listed_so and Quotes(@headline, words.read(@headline)).unclosed <= quotes.unclosed
}

// A headline shouldn't say a word twice, or say "an probe". A phrase is swapped whole, so "rose
// garden" never becomes "rose flowers".
fn Swap.reads_well(self, lists: [List<Term>], found: [Word]) -> Bool {
  claim if @is_listed(lists, found) { result == @is_allowed(lists, found) }

  end = @at + @length
  for index, word in found {
    if (index < @at or index >= end) and @synonym.keys.has(word.key) { return false }
  }

  if found.get(@at - 1) is some(before) and not can_follow(before, @synonym) { return false }
  not words.splits_a_phrase(lists, found, @at) and not words.splits_a_phrase(lists, found, end)
}

// This goes by spelling alone, so it gets "an hour" and "a unit" wrong.
fn can_follow(before: Word, synonym: Term) -> Bool {
  initial = words.without_accents(synonym.keys[0]).bytes.first()
  has_vowel = initial is some('a' | 'e' | 'i' | 'o' | 'u')
  match words.without_accents(before.key)[..] {
    "an" => has_vowel
    "a" => not has_vowel
    else => true
  }
}

// Returns how many words the longest term at this place has. A word that's in no list counts as 1.
fn longest_term_at(lists: [List<Term>], found: [Word], at: Size) -> Size {
  claim result >= 1
  claim every shorter in 1..result { words.is_inside_phrase(lists, found, at + shorter) }
  claim every terms in lists, term in terms {
    if term.stands_at(found, at) { term.keys.size <= result }
  }

  var length: Size = 1
  for terms in lists {
    for term in terms {
      if term.keys.size > length and term.is_at(found, at) { length = term.keys.size }
    }
  }

  length
}

fn synonyms_at(lists: [List<Term>], found: [Word], at: Size, length: Size) -> List<Term> {
  claim every synonym: Term {
    result.has(synonym) == Swap { at, length, synonym }.is_listed(lists, found)
  }

  var synonyms = List<Term>()
  for terms in lists {
    for term in terms {
      if term.keys.size != length or not term.is_at(found, at) { continue }
      for other in terms {
        if other.keys != term.keys { synonyms.push_unique(other) }
      }
    }
  }

  synonyms
}

// Gives a synonym the capitals of the words that it replaces. It keeps its own, as in "OKs".
fn in_case_of(from: Str, synonym: Str, is_line_in_capitals: Bool) -> Text {
  if is_line_in_capitals { return unicode.upper(synonym) }
  if not starts_with_capital(from) { return synonym }
  initial = unicode.first_graphemes(synonym, 1)
  unicode.upper(initial) + synonym[initial.size..]
}

fn is_in_capitals(line: Str) -> Bool { line == unicode.upper(line) }

fn starts_with_capital(text: Str) -> Bool {
  text.char_list().first() is some(initial) and unicode.is_upper(initial)
}
