// Sorts a story's filings into the distinct headlines that a teacher rules on.
import unicode
import ./results { Attempt }
import ./rulings { Ruling }
import ./story { Story }
import ./verdicts { Verdict }

// `missing` has the labels of the facts that keep it from passing.
pub data Entry { headline: Text, verdict: Verdict, missing: List<Text>, students: List<Text> }

spec fn Entry.is_about(self, attempt: Attempt, ruled: [Ruling]) -> Bool {
  @headline == attempt.headline and @verdict == verdicts.judge(attempt, ruled)
}

// `filed` has the story's filings, oldest first. A headline can only have two results, and so two
// entries, if its story has changed.
pub fn entries(item: Story, filed: [Attempt], ruled: [Ruling]) -> List<Entry> {
  claim every attempt in filed {
    if verdicts.did_fit(attempt) {
      any entry in result { entry.is_about(attempt, ruled) }
    }
  }

  claim every entry in result {
    any attempt in filed { verdicts.did_fit(attempt) and entry.is_about(attempt, ruled) }
  }

  claim every i in 0..result.size, later in i + 1..result.size {
    (result[i].headline, result[i].verdict) != (result[later].headline, result[later].verdict)
  }

  var found = Map<(Text, Verdict), Entry>(), named = Set<(Text, Verdict, Text)>()
  for done, attempt in filed {
    invariant every key, known in found { key == (known.headline, known.verdict) }
    invariant every _, known in found {
      any source in filed { verdicts.did_fit(source) and known.is_about(source, ruled) }
    }

    invariant every i in 0..done {
      if verdicts.did_fit(filed[i]) {
        found.has((filed[i].headline, verdicts.judge(filed[i], ruled)))
      }
    }

    if not verdicts.did_fit(attempt) { continue }
    (headline, verdict) = (attempt.headline, verdicts.judge(attempt, ruled))
    edit entry = found.get_or_insert((headline, verdict), Entry {
      headline,
      verdict,
      missing: [],
      students: [],
    })

    if named.add((headline, verdict, unicode.name_key(attempt.student))) {
      entry.students.push(attempt.student)
    }

    if verdict is :sent_back {
      add_labels(edit entry.missing, verdicts.still_missing(attempt, ruled, item.facts))
    }
  }

  unsorted = found.values()
  spec pairs = found.entry_list()
  prove every i, entry in unsorted {
    identical(entry, pairs[i].value) and pairs[i].key == (entry.headline, entry.verdict)
  }

  prove every attempt in filed {
    if verdicts.did_fit(attempt) {
      any entry in unsorted { entry.is_about(attempt, ruled) }
    }
  }

  // The sort is stable, so the earliest filed breaks a tie.
  unsorted.sorted_by(entry => (rank(entry.verdict), -entry.students.size))
}

// Returns the headlines that are sent back, and would pass if this ruling stood too.
pub fn passed_by(ruling: Ruling, item: Story, filed: [Attempt], ruled: [Ruling]) -> List<Entry> {
  with_it = ruled + [ruling]
  helped = filed.filter(attempt => {
    verdicts.judge(attempt, ruled) is :sent_back and verdicts.judge(attempt, with_it) is :passed
  })

  entries(item, helped, with_it)
}

table rank(verdict: Verdict) -> Int {
  :sent_back => 0
  :passed    => 1
  :spiked    => 2
}

fn add_labels(edit labels: List<Text>, more: [Text]) {
  for label in more {
    if labels.all(known => unicode.name_key(known) != unicode.name_key(label)) {
      labels.push(label)
    }
  }
}
