// Judges a filing by its story as that was then, and by the rulings that stand now.
//
// The report, the marking screen and a student's list all get their results from here.
import ./copies
import ./older_files
import ./results { Attempt, Findings }
import ./rulings { Ruling }
import ./story { Fact, Story }
import ./words

pub table Verdict | word: Str {
  sent_back       | "sent back"
  passed          | "passed"
  spiked          | "spiked"
}

// Returns what the student was shown on filing.
pub fn seen(attempt: Attempt) -> Verdict {
  if attempt.passed { :passed } else if attempt.spiked { :spiked } else { :sent_back }
}

pub spec fn describes(findings: Findings, listed: Story, headline: Str) -> Bool {
  findings.fits == listed.has_room_for_all(headline) and every label: Text {
    findings.unlisted.has(label)
      == any fact in listed.facts { fact.label == label and not fact.is_told_in(headline) }
  }
}

// `listed` is the story with no rulings.
pub fn examine(listed: Story, headline: Str) -> Findings {
  claim never panics
  claim describes(result, listed, headline)

  unlisted = listed.missing_facts(headline).map(fact => fact.label)
  Findings { fits: listed.fits_all(headline), unlisted }
}

// `ruled` has the rulings that stand for the filing's story.
pub fn judge(attempt: Attempt, ruled: [Ruling]) -> Verdict {
  claim never panics
  claim (result is :spiked) == rulings.is_spiked(ruled, attempt.headline)

  claim if attempt.findings is some(findings) and result is not :spiked {
    (result is :passed)
      == (findings.fits
        and every label in findings.unlisted { rulings.is_given(ruled, label, attempt.headline) })
  }

  if rulings.spike_on(ruled, attempt.headline) is not none { return :spiked }
  if not did_fit(attempt) { return :sent_back }
  missing = still_missing(attempt, ruled)
  prove missing.is_empty() or missing.has(missing[0])
  if missing.is_empty() { :passed } else { :sent_back }
}

pub spec fn passes(attempt: Attempt, ruled: [Ruling]) -> Bool {
  opaque
  judge(attempt, ruled) is :passed
}

// No ruling passes a headline that was over, or that has no listed or accepted word for a fact.
pub proof fn no_pass_is_unearned(attempt: Attempt, listed: Story, ruled: [Ruling]) {
  claim if examine(listed, attempt.headline) returns findings
      and attempt.findings == findings
      and judge(attempt, ruled) returns :passed {
    listed.has_room_for_all(attempt.headline) and every fact in listed.facts {
      fact.is_told_in(attempt.headline) or rulings.is_given(ruled, fact.label, attempt.headline)
    }
  }
}

// While a story is unchanged, a filing has the result that a student would get by filing it now.
pub proof fn agrees_with_the_desk(attempt: Attempt, listed: Story, ruled: [Ruling]) {
  claim if words.read(attempt.headline) returns _
      and copies.tidy(attempt.headline) returns _
      and examine(listed, attempt.headline) returns findings
      and attempt.findings == findings
      and judge(attempt, ruled) returns verdict
      and rulings.applied(listed, ruled) returns item {
    (verdict is :passed) == item.is_met_by(attempt.headline)
      and (verdict is :spiked) == item.has_spiked(attempt.headline)
  }

  if words.read(attempt.headline) returns _
      and examine(listed, attempt.headline) returns findings
      and rulings.applied(listed, ruled) returns item {
    prove item.has_room_for_all(attempt.headline) == findings.fits
    prove every i, fact in listed.facts {
      item.facts[i].is_told_in(attempt.headline)
        == (fact.is_told_in(attempt.headline)
          or rulings.is_given(ruled, fact.label, attempt.headline))
    }

    same_facts_missing(listed.facts, item.facts, findings.unlisted, ruled, attempt.headline)
  }
}

proof fn same_facts_missing(
  listed: [Fact],
  widened: [Fact],
  unlisted: [Text],
  ruled: [Ruling],
  headline: Str,
) {
  require widened.size == listed.size and words.read(headline) returns _
  require every i in 0..listed.size {
    widened[i].is_told_in(headline)
      == (listed[i].is_told_in(headline) or rulings.is_given(ruled, listed[i].label, headline))
  }

  require every fact in listed { fact.is_told_in(headline) or unlisted.has(fact.label) }
  require every label in unlisted {
    any fact in listed { fact.label == label and not fact.is_told_in(headline) }
  }

  claim every i, fact in widened {
    fact.is_told_in(headline)
      or (unlisted.has(listed[i].label) and not rulings.is_given(ruled, listed[i].label, headline))
  }

  claim if every fact in widened { fact.is_told_in(headline) } {
    every label in unlisted { rulings.is_given(ruled, label, headline) }
  }
}

pub fn did_fit(attempt: Attempt) -> Bool {
  attempt.findings?.fits else older_files.fit_by_remarks(attempt)
}

// Returns the labels of the facts that have neither a listed word nor an accepted one, for a filing
// that fit. A caller that has the story's facts should pass them, to help in reading a filing from
// before marking.
pub fn still_missing(attempt: Attempt, ruled: [Ruling], facts: [Fact] = []) -> List<Text> {
  claim if attempt.findings is some(findings) {
    every label: Text {
      result.has(label)
        == (findings.unlisted.has(label) and not rulings.is_given(ruled, label, attempt.headline))
    }
  }

  unlisted = if attempt.findings is some(findings) {
    findings.unlisted
  } else {
    older_files.unlisted_by_remarks(attempt, ruled, facts)
  }

  if unlisted.is_empty() or ruled.is_empty() { return unlisted }
  found = words.read(attempt.headline)
  unlisted.filter(label => not rulings.gives(ruled, label, found))
}
