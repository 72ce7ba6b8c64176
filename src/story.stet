// A story, and the rules that a headline for it has to meet.
//
// A headline is one text, with a line break between its lines.
import ./copies
import ./count
import ./words { Term, Word }

pub type Positive = Int where it >= 1

pub data Fact { label: Text, accepted: List<Term> }

// A headline that the teacher has turned down, with all of its copies. It has no stray spacing once
// it has been through a `rulings.Book`.
pub data Spike { headline: Text, reason: Text }

pub data Story {
  title: Text,
  text: Text,
  width_halves: Positive,
  line_count: Positive,
  facts: List<Fact>,
  // Any term in one of these lists can stand in for another in the same list.
  synonyms: List<List<Term>> = [],
  // A headline that passes, to show a student who has found their own.
  answer: Text? = none,
  spikes: List<Spike> = [],
}

pub fn lines(headline: Str) -> List<Str> {
  // Nothing that was typed is left out of the count, not even a space or an empty line.
  claim result.join("\n") == headline
  claim every line in result { not line.has('\n') }
  claim result.size == words.breaks_before(headline, headline.size) + 1

  headline.split('\n').list()
}

pub fn on_one_line(headline: Str) -> Text { headline.replace("\n", " / ") }

pub fn Story.box_size(self) -> Text {
  "{@line_count.with_noun("line", "lines")} of {count.written(@width_halves)}"
}

pub spec fn Story.has_room_for(self, line: Str) -> Bool {
  count.exact_halves(line) <= @width_halves
}

pub spec fn Fact.is_told_in(self, headline: Str) -> Bool {
  any term in @accepted { term.stands_in(words.read(headline)) }
}

pub spec fn Story.has_spiked(self, headline: Str) -> Bool {
  any spike in @spikes { spike.headline == copies.tidy(headline) }
}

pub spec fn Story.has_room_for_all(self, headline: Str) -> Bool {
  lines(headline).size <= @line_count and every line in lines(headline) { @has_room_for(line) }
}

pub spec fn Story.is_met_by(self, headline: Str) -> Bool {
  @has_room_for_all(headline)
    and every fact in @facts { fact.is_told_in(headline) }
    and not @has_spiked(headline)
}

pub fn Story.spike_on(self, headline: Str) -> read Spike? {
  claim (result is not none) == @has_spiked(headline)
  claim if result is some(spike) {
    @spikes.has(spike) and spike.headline == copies.tidy(headline)
  }

  tidied = copies.tidy(headline)
  @spikes.first_where(spike => spike.headline == tidied)
}

pub fn Story.fits(self, line: Str) -> Bool {
  claim result == @has_room_for(line)

  count.halves(line) <= @width_halves
}

pub fn Story.fits_all(self, headline: Str) -> Bool {
  claim result == @has_room_for_all(headline)

  typed = lines(headline)
  typed.size <= @line_count and typed.all(line => @fits(line))
}

// Returns the first of the accepted terms that's among the words.
pub fn Fact.term_in(self, found: [Word]) -> read Term? {
  claim (result is not none) == any term in @accepted { term.stands_in(found) }
  claim if result is some(term) { @accepted.has(term) and term.stands_in(found) }

  @accepted.first_where(term => term.is_in(found))
}

// Returns the term that's ticked for each fact, or none if that fact is missing.
pub fn Story.ticks(self, headline: Str) -> List<Term?> {
  claim never panics
  claim result.size == @facts.size
  claim every i, tick in result { (tick is not none) == @facts[i].is_told_in(headline) }
  claim every i, tick in result {
    if tick is some(term) {
      @facts[i].accepted.has(term) and term.stands_in(words.read(headline))
    }
  }

  found = words.read(headline)
  @facts.map(fact => if fact.term_in(found) is some(term) { some(copy term) } else { none })
}

pub fn Story.missing_facts(self, headline: Str) -> List<Fact> {
  claim result == @facts.filter(fact => not fact.is_told_in(headline))

  missing_among(@facts, headline)
}

// Returns those of the facts that the headline has no word for.
pub fn missing_among(facts: [Fact], headline: Str) -> List<Fact> {
  found = words.read(headline)
  facts.filter(fact => fact.term_in(found) is none)
}

pub fn Story.passes(self, headline: Str) -> Bool {
  claim never panics
  claim result == @is_met_by(headline)

  // A student can't get by with saying nothing.
  claim if result and not @facts.is_empty() { not words.read(headline).is_empty() }

  found = words.read(headline)
  @fits_all(headline)
    and @facts.all(fact => fact.term_in(found) is not none)
    and @spike_on(headline) is none
}
