// What a results file may hold from earlier versions of the program, and how each kind is read.
// A file is never rewritten, so one may have all three kinds among today's lines.
//
// 1. Before marking, a filing had no `findings`. Whether it fit, and which facts it lacked, are
//    read from its remarks.
// 2. Before copies, a spike's headline was saved as it was typed. Its stray spacing is taken out.
// 3. Before invisible characters were dropped, they were saved in titles, labels and headlines. A
//    title or a label is known without them. A headline is judged with them, so that it keeps its
//    verdict, but the desk drops them as it does from any text. A word that a teacher accepts from
//    such a headline is saved with them, even today, and counts both with and without.
import ./copies
import ./names
import ./results { Attempt }
import ./rulings { Ruling }
import ./story { Fact, Spike, Story }
import ./unseen
import ./words { Term, Word }

// 1. Filings from before marking

pub fn fit_by_remarks(attempt: Attempt) -> Bool {
  attempt.passed or named_as_missing(attempt) is not none
}

// Returns the labels of the facts that had no listed word, for a filing that fit.
//
// A label may have a comma of its own, so the remark is compared with what the story's facts would
// give, as each accepted word saved them and then as `facts` has them. It's only split at its
// commas if the story has changed.
pub fn unlisted_by_remarks(attempt: Attempt, ruled: [Ruling], facts: [Fact]) -> List<Text> {
  named = named_as_missing(attempt) else return []
  for ruling in ruled {
    :accept(accepted) = ruling.decision else continue
    if labels_if_named(accepted.facts, attempt.headline, named) is some(labels) { return labels }
  }

  labels_if_named(facts, attempt.headline, named)
    else named.split_text(", ").map(part => Text(part))
}

// This is the wording that those filings have, so it stays even if `remarks.faults` changes. The
// remark on missing facts was the last of the faults, so it comes first just when the headline fit.
fn named_as_missing(attempt: Attempt) -> Str? {
  (try (try attempt.remarks.first()).strip_prefix("Missing: ")).strip_suffix(".")
}

fn labels_if_named(facts: [Fact], headline: Str, named: Str) -> List<Text>? {
  labels = story.missing_among(facts, headline).map(fact => fact.label)
  if labels.is_empty() or names.label_key(labels.join(", ")) != names.label_key(named) {
    return none
  }

  labels
}

// 2. Spikes from before copies

// Returns the ruling as it would be saved today.
pub fn tidied(ruling: Ruling) -> Ruling {
  :spike(spike) = ruling.decision else return ruling
  Ruling { ..ruling, decision: :spike(Spike { ..spike, headline: copies.tidy(spike.headline) }) }
}

// 3. Text from before invisible characters were dropped

// Returns a saved title or label as a story file would give it today.
pub fn plain_name(saved: Str) -> Text { unseen.as_seen(saved) }

// Says whether a saved headline passes the story as it is now. Its pass may have needed its
// invisible characters, or may need to be rid of them, since the story file's are dropped now.
pub fn passes_today(item: Story, saved: Str) -> Bool {
  item.passes(saved) or (unseen.is_in(saved) and item.passes(unseen.as_seen(saved)))
}

// Returns an accepted word as a student would type it today. This is none if it has no invisible
// characters, or has nothing else.
pub fn plain_spelling(accepted: Term) -> Term? {
  if unseen.is_in(accepted.text) { Term.read(unseen.as_seen(accepted.text)) } else { none }
}

// Returns each spelling in which an accepted word gives its fact.
pub fn spellings(accepted: Term) -> List<Term> {
  if plain_spelling(accepted) is some(plain) { [accepted, plain] } else { [accepted] }
}

// This makes no list, since a report asks it of every accepted word for every filing.
pub fn has_a_spelling_in(accepted: Term, found: [Word]) -> Bool {
  claim result == any spelling in spellings(accepted) { spelling.stands_in(found) }

  accepted.is_in(found) or (plain_spelling(accepted) is some(plain) and plain.is_in(found))
}

// Returns those of a fact's words that can be typed today, so that none is shown in both spellings.
pub fn typable_words(fact: Fact) -> List<Text> {
  fact.accepted.map(term => term.text).filter(text => not unseen.is_in(text))
}
