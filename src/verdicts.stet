// Judges a filing by its story as that was then, and by the rulings that stand now.
//
// The report, the marking screen and a student's list all get their results from here.
import unicode
import ./results { Attempt, Findings }
import ./rulings { Ruling }
import ./story { Fact, Story }
import ./words

pub table Verdict | word: Str {
  sent_back       | "sent back"
  passed          | "passed"
  spiked          | "spiked"
}

// Returns what the student was shown on filing.
pub fn seen(attempt: Attempt) -> Verdict {
  if attempt.passed { :passed } else if attempt.spiked { :spiked } else { :sent_back }
}

// `listed` is the story with no rulings.
pub fn examine(listed: Story, headline: Str) -> Findings {
  Findings { fits: listed.fits_all(headline), unlisted: unlisted_in(listed.facts, headline) }
}

fn unlisted_in(facts: [Fact], headline: Str) -> List<Text> {
  found = words.read(headline)
  facts.filter(fact => fact.term_in(found) is none).map(fact => fact.label)
}

// `ruled` has the rulings that stand for the filing's story.
pub fn judge(attempt: Attempt, ruled: [Ruling]) -> Verdict {
  if rulings.spike_on(ruled, attempt.headline) is not none { return :spiked }
  if did_fit(attempt) and still_missing(attempt, ruled).is_empty() { :passed } else { :sent_back }
}

pub fn did_fit(attempt: Attempt) -> Bool {
  if attempt.findings is some(findings) { return findings.fits }
  attempt.passed or named_as_missing(attempt) is not none
}

// Returns the labels of the facts that have neither a listed word nor an accepted one, for a filing
// that fit. A caller that has the story's facts should pass them, to help in reading an old filing.
pub fn still_missing(attempt: Attempt, ruled: [Ruling], facts: [Fact] = []) -> List<Text> {
  unlisted = if attempt.findings is some(findings) {
    findings.unlisted
  } else {
    labels_in_remarks(attempt, ruled, facts)
  }

  if unlisted.is_empty() or ruled.is_empty() { return unlisted }
  found = words.read(attempt.headline)
  unlisted.filter(label => not rulings.gives(ruled, label, found))
}

// An old filing has only its remarks to go by. The one on missing facts was the last of its faults,
// so it comes first just when the headline fit.
fn named_as_missing(attempt: Attempt) -> Str? {
  (try (try attempt.remarks.first()).strip_prefix("Missing: ")).strip_suffix(".")
}

// A label may have a comma of its own, so the remark is compared with what the story's facts would
// give. It's only split at its commas if the story has changed.
fn labels_in_remarks(attempt: Attempt, ruled: [Ruling], facts: [Fact]) -> List<Text> {
  named = named_as_missing(attempt) else return []
  for ruling in ruled {
    :accept(accepted) = ruling.decision else continue
    if labels_if_named(accepted.facts, attempt.headline, named) is some(labels) { return labels }
  }

  labels_if_named(facts, attempt.headline, named)
    else named.split_text(", ").map(part => Text(part))
}

fn labels_if_named(facts: [Fact], headline: Str, named: Str) -> List<Text>? {
  labels = unlisted_in(facts, headline)
  if labels.is_empty() or unicode.name_key(labels.join(", ")) != unicode.name_key(named) {
    return none
  }

  labels
}
