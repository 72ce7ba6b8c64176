// A teacher's rulings on headlines, and which of them stand.
part proofs/rulings

import json { Json }
import ./copies
import ./names
import ./older_files
import ./story { Fact, Spike, Story }
import ./words { Term, Word }

// A word or a run of words that's to give the fact with this label.
pub data Acceptance {
  label: Text,
  term: Term,
  // All of the story's facts, as they were listed. The report has no file of stories, and needs
  // these to read a filing from before marking.
  facts: List<Fact>,
}

pub type Decision = accept(Acceptance) | spike(Spike)

// A ruling is taken back by a later one on the same subject.
pub data Ruling { story: Text, decision: Decision, is_taken_back: Bool, at: Moment }

pub Ruling is Json { is_saved = true }

type Subject = word(story: Text, label: Text, keys: List<Text>) | headline(story: Text, tidy: Text)

// The ruling has to have been tidied.
fn Ruling.subject(self) -> Subject {
  title = names.title_key(@story)
  match @decision {
    :accept(accepted) => :word(title, names.label_key(accepted.label), accepted.term.keys)
    :spike(spike) => :headline(title, spike.headline)
  }
}

// Taking back wins a tie, so that the order of the files can't decide whether a ruling stands.
fn Ruling.outranks(self, other: Ruling) -> Bool {
  @at > other.at or (@at == other.at and @is_taken_back and not other.is_taken_back)
}

// It was made, and nothing later was said on its subject.
pub spec fn Ruling.stands_among(self, all: [Ruling]) -> Bool {
  all.has(self) and not @is_taken_back and every other in all {
    if other.subject() == @subject() {
      other.at < @at or (other.at == @at and not other.is_taken_back)
    }
  }
}

// Returns the rulings that stand, oldest first.
fn standing(all: [Ruling]) -> List<Ruling> {
  claim every ruling in result { ruling.stands_among(all) }
  claim every ruling in all {
    if ruling.stands_among(all) {
      any other in result { other.subject() == ruling.subject() }
    }
  }

  // Each counts once.
  claim every i in 0..result.size, later in i + 1..result.size {
    result[i].subject() != result[later].subject() and result[i].at <= result[later].at
  }

  var latest = Map<Subject, Ruling>()
  for done, ruling in all {
    invariant every subject, known in latest {
      subject == known.subject() and all[..done].has(known)
    }

    invariant every i in 0..done {
      latest.get(all[i].subject()) is some(known) and not all[i].outranks(known)
    }

    edit known = latest.get_or_insert(ruling.subject(), ruling)
    if ruling.outranks(known) { known = ruling }
  }

  last = latest.values()
  spec entries = latest.entry_list()
  prove every i, ruling in last {
    identical(ruling, entries[i].value) and entries[i].key == ruling.subject()
  }

  prove every ruling in last { ruling.is_taken_back or ruling.stands_among(all) }
  prove every ruling in all {
    if ruling.stands_among(all) {
      any known in last {
        known.subject() == ruling.subject() and not known.is_taken_back
      }
    }
  }

  prove every i in 0..last.size, later in i + 1..last.size {
    last[i].subject() != last[later].subject()
  }

  kept = last.filter(ruling => not ruling.is_taken_back)
  prove every i in 0..kept.size, later in i + 1..kept.size {
    kept[i].subject() != kept[later].subject()
  }

  kept.sorted_by(ruling => ruling.at)
}

// The rulings that stand, by the key of their story's title. Each spike's headline is tidied once,
// here, so that it's quick to compare with thousands of filings.
pub type Book { by_story: Map<Text, List<Ruling>> }

pub fn Book.new(all: [Ruling]) -> Book {
  claim every title: Text {
    result.on(title) == standing(all.map(ruling => older_files.tidied(ruling)))
      .filter(ruling => names.title_key(ruling.story) == names.title_key(title))
  }

  tidied = all.map(ruling => older_files.tidied(ruling))
  Book { by_story: standing(tidied).group_by(ruling => names.title_key(ruling.story)) }
}

// Returns the rulings that stand for this story, oldest first.
pub fn Book.on(self, title: Str) -> [Ruling] {
  from self

  if @by_story.get(names.title_key(title)) is some(found) { found[..] } else { [] }
}

// Returns the time for a new ruling. It's later than all that are known, even if a clock is wrong.
pub fn time_after(all: [Ruling], now: Moment) -> Moment {
  latest = all.max_by(ruling => ruling.at) else return now
  max(now, latest.at + 1ms)
}

pub fn Decision.described(self) -> Text {
  match self {
    :accept(accepted) => "Accepted for {accepted.label}: {accepted.term.text}"
    :spike(spike) => "Spiked: {story.on_one_line(spike.headline)} ({spike.reason})"
  }
}

pub spec fn accepts(ruled: [Ruling], label: Str, term: Term) -> Bool {
  any ruling in ruled {
    ruling.decision is :accept(accepted)
      and (accepted.term == term or older_files.plain_spelling(accepted.term) == term)
      and names.label_key(accepted.label) == names.label_key(label)
  }
}

// The headline has a word that's accepted for the fact with this label.
pub spec fn is_given(ruled: [Ruling], label: Str, headline: Str) -> Bool {
  any term: Term {
    accepts(ruled, label, term) and term.stands_in(words.read(headline))
  }
}

pub spec fn is_spiked(ruled: [Ruling], headline: Str) -> Bool {
  any ruling in ruled {
    ruling.decision is :spike(spike) and spike.headline == copies.tidy(headline)
  }
}

// Says whether a word that these rulings accept for a fact is among those found.
pub fn gives(ruled: [Ruling], label: Str, found: [Word]) -> Bool {
  claim result == any term: Term { accepts(ruled, label, term) and term.stands_in(found) }

  // The words are compared first, since that's much the quicker.
  ruled.any(ruling => {
    ruling.decision is :accept(accepted)
      and older_files.has_a_spelling_in(accepted.term, found)
      and accepted.is_for(label)
  })
}

fn Acceptance.is_for(self, label: Str) -> Bool { names.label_key(@label) == names.label_key(label) }

// Returns the words that these rulings accept for a fact.
fn accepted_for(ruled: [Ruling], label: Str) -> List<Term> {
  claim every term: Term { result.has(term) == accepts(ruled, label, term) }

  var terms = List<Term>()
  for ruling in ruled {
    :accept(accepted) = ruling.decision else continue
    if accepted.is_for(label) { terms.append(older_files.spellings(accepted.term)) }
  }

  terms
}

// `ruled` has to come from a Book.
pub fn spike_on(ruled: [Ruling], headline: Str) -> Spike? {
  claim (result is not none) == is_spiked(ruled, headline)

  tidied = copies.tidy(headline)
  for ruling in ruled {
    if ruling.decision is :spike(spike) and spike.headline == tidied { return copy spike }
  }

  none
}

fn spikes(ruled: [Ruling]) -> List<Spike> {
  claim every spike: Spike {
    result.has(spike) == any ruling in ruled { ruling.decision == :spike(spike) }
  }

  ruled.filter_map(ruling => if ruling.decision is :spike(spike) { some(copy spike) } else { none })
}

// Returns the story with its rulings. Each accepted word is as if it were listed after a semicolon.
pub fn applied(listed: Story, ruled: [Ruling]) -> Story {
  claim result.title == listed.title
    and result.width_halves == listed.width_halves
    and result.line_count == listed.line_count
  claim every headline: Text { result.has_spiked(headline) == is_spiked(ruled, headline) }
  claim result.facts.size == listed.facts.size
  claim every i, fact in listed.facts {
    every term: Term {
      result.facts[i].accepted.has(term)
        == (fact.accepted.has(term) or accepts(ruled, fact.label, term))
    }
  }

  added = listed.facts.flat_map(fact => accepted_for(ruled, fact.label))
  Story {
    ..listed,
    facts: listed.facts.map(fact => Fact {
      ..fact,
      accepted: fact.accepted + accepted_for(ruled, fact.label),
    }),
    synonyms: listed.synonyms + added.map(term => List.filled(1, term)),
    spikes: spikes(ruled),
  }
}
