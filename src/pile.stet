// Sorts a story's filings into the distinct headlines that a teacher rules on.
import ./copies
import ./names
import ./results { Attempt }
import ./rulings { Ruling }
import ./story { Story }
import ./verdicts { Verdict }

// The copies of a headline that have one result.
pub data Entry {
  // This has no stray spacing.
  headline: Text,
  // The first copy that fit. Words are chosen from this, since it's what was judged.
  typed: Text,
  verdict: Verdict,
  // The labels of the facts that keep it from passing.
  missing: List<Text>,
  students: List<Text>,
}

spec fn Entry.is_about(self, attempt: Attempt, ruled: [Ruling]) -> Bool {
  @headline == copies.tidy(attempt.headline) and @verdict == verdicts.judge(attempt, ruled)
}

// `filed` has the story's filings, oldest first. A headline can only have two entries if its story
// has changed, or if stray spacing parts a word that's broken at its hyphen.
//
// A copy that was over never makes an entry, but it joins one that has its result.
pub fn entries(item: Story, filed: [Attempt], ruled: [Ruling]) -> List<Entry> {
  claim every attempt in filed {
    if verdicts.did_fit(attempt) {
      any entry in result { entry.is_about(attempt, ruled) }
    }
  }

  claim every entry in result {
    any attempt in filed { verdicts.did_fit(attempt) and entry.is_about(attempt, ruled) }
  }

  claim every i in 0..result.size, later in i + 1..result.size {
    (result[i].headline, result[i].verdict) != (result[later].headline, result[later].verdict)
  }

  // Nobody is named under a result that they don't have, such as a pass for a copy that was over.
  claim every entry in result, student in entry.students {
    any attempt in filed {
      attempt.student == student and entry.is_about(attempt, ruled)
    }
  }

  unsorted = entries_for(grouped(filed, ruled), item, ruled)

  // The sort is stable, so the earliest filed breaks a tie.
  unsorted.sorted_by(entry => (rank(entry.verdict), -entry.students.size))
}

// Filings share an entry if they're copies of one headline, and have one result.
type Groups = Map<(Text, Verdict), List<Attempt>>

// The groups are in the order of their first filings.
fn grouped(filed: [Attempt], ruled: [Ruling]) -> Groups {
  claim every attempt in filed {
    copies.tidy(attempt.headline) returns _
      and verdicts.judge(attempt, ruled) returns _
      and result.get((copies.tidy(attempt.headline), verdicts.judge(attempt, ruled))) is some(alike)
      and alike.has(attempt)
  }

  claim every key, alike in result {
    every attempt in alike {
      filed.has(attempt) and key == (copies.tidy(attempt.headline), verdicts.judge(attempt, ruled))
    }
  }

  filed.group_by(attempt => (copies.tidy(attempt.headline), verdicts.judge(attempt, ruled)))
}

// Returns an entry for each group that has a filing that fit.
fn entries_for(groups: Groups, item: Story, ruled: [Ruling]) -> List<Entry> {
  claim every key, alike in groups {
    if any attempt in alike { verdicts.did_fit(attempt) } {
      any entry in result { (entry.headline, entry.verdict) == key }
    }
  }

  claim every entry in result {
    groups.get((entry.headline, entry.verdict)) is some(alike)
      and any attempt in alike { verdicts.did_fit(attempt) }
      and every student in entry.students {
        any attempt in alike { attempt.student == student }
      }
  }

  claim every i in 0..result.size, later in i + 1..result.size {
    (result[i].headline, result[i].verdict) != (result[later].headline, result[later].verdict)
  }

  var listed = List<Entry>()
  for (headline, verdict), alike in groups {
    first = alike.first_where(attempt => verdicts.did_fit(attempt)) else continue
    missing = if verdict is :sent_back { missing_labels(alike, item, ruled) } else { [] }
    students = students_of(alike)
    listed.push(Entry { headline, typed: first.headline, verdict, missing, students })
  }

  listed
}

// Names each student once, as they first spelled it.
fn students_of(filed: [Attempt]) -> List<Text> {
  claim every student in result {
    any attempt in filed { attempt.student == student }
  }

  var students = List<Text>(), named = Set<Text>()
  for attempt in filed {
    if named.add(names.student_key(attempt.student)) { students.push(attempt.student) }
  }

  students
}

// Returns each label once. Copies can lack different facts, as they do if the story has changed.
fn missing_labels(filed: [Attempt], item: Story, ruled: [Ruling]) -> List<Text> {
  var labels = List<Text>()
  for attempt in filed {
    if not verdicts.did_fit(attempt) { continue }
    for label in verdicts.still_missing(attempt, ruled, item.facts) {
      if labels.all(known => names.label_key(known) != names.label_key(label)) {
        labels.push(label)
      }
    }
  }

  labels
}

// Returns the headlines that are sent back, and would pass if this ruling stood too.
pub fn passed_by(ruling: Ruling, item: Story, filed: [Attempt], ruled: [Ruling]) -> List<Entry> {
  with_it = ruled + [ruling]
  helped = filed.filter(attempt => {
    verdicts.judge(attempt, ruled) is :sent_back and verdicts.judge(attempt, with_it) is :passed
  })

  entries(item, helped, with_it)
}

table rank(verdict: Verdict) -> Int {
  :sent_back => 0
  :passed    => 1
  :spiked    => 2
}
