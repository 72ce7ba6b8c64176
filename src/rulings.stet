// A teacher's rulings on headlines, and which of them stand.
import json { Json }
import unicode
import ./story { Fact, Spike, Story }
import ./words { Term, Word }

// A word or a run of words that's to give the fact with this label.
pub data Acceptance {
  label: Text,
  term: Term,
  // All of the story's facts, as they were listed. The report needs them to read an old filing.
  facts: List<Fact>,
}

pub type Decision = accept(Acceptance) | spike(Spike)

// A ruling is taken back by a later one on the same subject.
pub data Ruling { story: Text, decision: Decision, is_taken_back: Bool, at: Moment }

pub Ruling is Json { is_saved = true }

type Subject = word(story: Text, label: Text, keys: List<Text>) | headline(story: Text, typed: Text)

// Stories and facts are known without case, and a headline only as it was typed.
fn Ruling.subject(self) -> Subject {
  title = unicode.name_key(@story)
  match @decision {
    :accept(accepted) => :word(title, unicode.name_key(accepted.label), accepted.term.keys)
    :spike(spike) => :headline(title, spike.headline)
  }
}

// Taking back wins a tie, so that the order of the files can't decide whether a ruling stands.
fn Ruling.outranks(self, other: Ruling) -> Bool {
  @at > other.at or (@at == other.at and @is_taken_back and not other.is_taken_back)
}

// It was made, and nothing later was said on its subject.
pub spec fn Ruling.stands_among(self, all: [Ruling]) -> Bool {
  all.has(self) and not @is_taken_back and every other in all {
    if other.subject() == @subject() {
      other.at < @at or (other.at == @at and not other.is_taken_back)
    }
  }
}

// Returns the rulings that stand, oldest first.
fn standing(all: [Ruling]) -> List<Ruling> {
  claim every ruling in result { ruling.stands_among(all) }
  claim every ruling in all {
    if ruling.stands_among(all) {
      any kept in result { kept.subject() == ruling.subject() }
    }
  }

  // Each counts once.
  claim every i in 0..result.size, later in i + 1..result.size {
    result[i].subject() != result[later].subject() and result[i].at <= result[later].at
  }

  var latest = Map<Subject, Ruling>()
  for ruling in all {
    edit known = latest.get_or_insert(ruling.subject(), ruling)
    if ruling.outranks(known) { known = ruling }
  }

  latest.values().filter(ruling => not ruling.is_taken_back).sorted_by(ruling => ruling.at)
}

// The rulings that stand, by the key of their story's title.
pub type Book { by_story: Map<Text, List<Ruling>> }

pub fn Book.new(all: [Ruling]) -> Book {
  claim every title: Text {
    result.on(title)
      == standing(all).filter(ruling => unicode.name_key(ruling.story) == unicode.name_key(title))
  }

  Book { by_story: standing(all).group_by(ruling => unicode.name_key(ruling.story)) }
}

// Returns the rulings that stand for this story, oldest first.
pub fn Book.on(self, title: Str) -> [Ruling] {
  from self

  if @by_story.get(unicode.name_key(title)) is some(found) { found[..] } else { [] }
}

// Returns the time for a new ruling. It's later than all that are known, even if a clock is wrong.
pub fn time_after(all: [Ruling], now: Moment) -> Moment {
  latest = all.max_by(ruling => ruling.at) else return now
  max(now, latest.at + 1ms)
}

pub fn Decision.described(self) -> Text {
  match self {
    :accept(accepted) => "Accepted for {accepted.label}: {accepted.term.text}"
    :spike(spike) => "Spiked: {story.on_one_line(spike.headline)} ({spike.reason})"
  }
}

// Says whether a word that these rulings accept for a fact is among those found.
pub fn gives(ruled: [Ruling], label: Str, found: [Word]) -> Bool {
  // The words are compared first, since that's much the quicker.
  ruled.any(ruling => {
    ruling.decision is :accept(accepted) and accepted.term.is_in(found) and accepted.is_for(label)
  })
}

fn Acceptance.is_for(self, label: Str) -> Bool {
  unicode.name_key(@label) == unicode.name_key(label)
}

// Returns the words that these rulings accept for a fact.
fn accepted_for(ruled: [Ruling], label: Str) -> List<Term> {
  ruled.filter_map(ruling => {
    :accept(accepted) = ruling.decision else return none
    if not accepted.is_for(label) { return none }
    copy accepted.term
  })
}

pub fn spike_on(ruled: [Ruling], headline: Str) -> Spike? {
  claim (result is not none) == any ruling in ruled {
    ruling.decision is :spike(spike) and spike.headline == headline
  }

  for ruling in ruled {
    if ruling.decision is :spike(spike) and spike.headline == headline { return copy spike }
  }

  none
}

fn spikes(ruled: [Ruling]) -> List<Spike> {
  ruled.filter_map(ruling => if ruling.decision is :spike(spike) { some(copy spike) } else { none })
}

// Returns the story with its rulings. Each accepted word is as if it were listed after a semicolon.
pub fn applied(listed: Story, ruled: [Ruling]) -> Story {
  var item = Story { ..listed, spikes: spikes(ruled) }
  for edit fact in item.facts {
    for term in accepted_for(ruled, fact.label) {
      fact.accepted.push(term)
      item.synonyms.push([term])
    }
  }

  item
}
