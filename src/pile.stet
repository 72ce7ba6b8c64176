// Sorts a story's filings into the distinct headlines that a teacher rules on.
import ./copies
import ./names
import ./results { Attempt }
import ./rulings { Ruling }
import ./story { Story }
import ./verdicts { Verdict }

// The copies of a headline that have one result.
pub data Entry {
  // This has no stray spacing.
  headline: Text,
  // The first copy that fit. Words are chosen from this, since it's what was judged.
  typed: Text,
  verdict: Verdict,
  // The labels of the facts that keep it from passing.
  missing: List<Text>,
  students: List<Text>,
}

spec fn Entry.is_about(self, attempt: Attempt, ruled: [Ruling]) -> Bool {
  @headline == copies.tidy(attempt.headline) and @verdict == verdicts.judge(attempt, ruled)
}

// `filed` has the story's filings, oldest first. A headline can only have two entries if its story
// has changed, or if stray spacing parts a word that's broken at its hyphen.
//
// A copy that was over never makes an entry, but it joins one that has its result.
pub fn entries(item: Story, filed: [Attempt], ruled: [Ruling]) -> List<Entry> {
  claim every attempt in filed {
    if verdicts.did_fit(attempt) {
      any entry in result { entry.is_about(attempt, ruled) }
    }
  }

  claim every entry in result {
    any attempt in filed { verdicts.did_fit(attempt) and entry.is_about(attempt, ruled) }
  }

  claim every i in 0..result.size, later in i + 1..result.size {
    (result[i].headline, result[i].verdict) != (result[later].headline, result[later].verdict)
  }

  // Nobody is named under a result that they don't have, such as a pass for a copy that was over.
  claim every entry in result, student in entry.students {
    any attempt in filed {
      attempt.student == student and entry.is_about(attempt, ruled)
    }
  }

  var found = Map<(Text, Verdict), Entry>(), named = Set<(Text, Verdict, Text)>()
  var fitting = Set<(Text, Verdict)>()
  for done, attempt in filed {
    invariant every key, known in found { key == (known.headline, known.verdict) }
    invariant every _, known in found {
      every student in known.students {
        any source in filed { source.student == student and known.is_about(source, ruled) }
      }
    }

    invariant every key in fitting { found.has(key) }
    invariant every key in fitting {
      any source in filed {
        verdicts.did_fit(source)
          and key.0 == copies.tidy(source.headline)
          and key.1 == verdicts.judge(source, ruled)
      }
    }

    invariant every i in 0..done {
      if verdicts.did_fit(filed[i]) {
        fitting.has((copies.tidy(filed[i].headline), verdicts.judge(filed[i], ruled)))
      }
    }

    (headline, verdict) = (copies.tidy(attempt.headline), verdicts.judge(attempt, ruled))
    edit entry = found.get_or_insert((headline, verdict), Entry {
      headline,
      typed: "",
      verdict,
      missing: [],
      students: [],
    })

    if named.add((headline, verdict, names.student_key(attempt.student))) {
      entry.students.push(attempt.student)
    }

    if not verdicts.did_fit(attempt) { continue }
    if fitting.add((headline, verdict)) { entry.typed = attempt.headline }
    if verdict is :sent_back {
      add_labels(edit entry.missing, verdicts.still_missing(attempt, ruled, item.facts))
    }
  }

  unsorted = found.values()
  spec pairs = found.entry_list()
  prove every i, entry in unsorted {
    identical(entry, pairs[i].value) and pairs[i].key == (entry.headline, entry.verdict)
  }

  prove every attempt in filed {
    if verdicts.did_fit(attempt) {
      any entry in unsorted {
        entry.is_about(attempt, ruled) and fitting.has((entry.headline, entry.verdict))
      }
    }
  }

  prove every i in 0..unsorted.size, later in i + 1..unsorted.size {
    (unsorted[i].headline, unsorted[i].verdict)
      != (unsorted[later].headline, unsorted[later].verdict)
  }

  listed = unsorted.filter(entry => fitting.has((entry.headline, entry.verdict)))
  prove every i in 0..listed.size, later in i + 1..listed.size {
    (listed[i].headline, listed[i].verdict) != (listed[later].headline, listed[later].verdict)
  }

  prove every attempt in filed {
    if verdicts.did_fit(attempt) {
      any entry in listed { entry.is_about(attempt, ruled) }
    }
  }

  prove every entry in listed {
    any attempt in filed { verdicts.did_fit(attempt) and entry.is_about(attempt, ruled) }
  }

  // The sort is stable, so the earliest filed breaks a tie.
  listed.sorted_by(entry => (rank(entry.verdict), -entry.students.size))
}

// Returns the headlines that are sent back, and would pass if this ruling stood too.
pub fn passed_by(ruling: Ruling, item: Story, filed: [Attempt], ruled: [Ruling]) -> List<Entry> {
  with_it = ruled + [ruling]
  helped = filed.filter(attempt => {
    verdicts.judge(attempt, ruled) is :sent_back and verdicts.judge(attempt, with_it) is :passed
  })

  entries(item, helped, with_it)
}

table rank(verdict: Verdict) -> Int {
  :sent_back => 0
  :passed    => 1
  :spiked    => 2
}

fn add_labels(edit labels: List<Text>, more: [Text]) {
  for label in more {
    if labels.all(known => names.label_key(known) != names.label_key(label)) { labels.push(label) }
  }
}
