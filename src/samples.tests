// Rulings and filings for other tests to use.
import ./remarks
import ./results { Attempt }
import ./rulings { Acceptance, Ruling }
import ./story { Spike, Story }
import ./verdicts
import ./words { Term }

pub fn minute(count: Int) -> Moment { Moment.epoch() + 1m * count }

pub fn accept(at: Int, item: Story, label: Str, word: Str) -> Ruling {
  term = Term.read(word) else panic("it's a word")
  Ruling {
    story: item.title,
    decision: :accept(Acceptance { label, term, facts: item.facts }),
    is_taken_back: false,
    at: minute(at),
  }
}

pub fn spike(at: Int, item: Story, headline: Str, reason: Str) -> Ruling {
  Ruling {
    story: item.title,
    decision: :spike(Spike { headline, reason }),
    is_taken_back: false,
    at: minute(at),
  }
}

pub fn take_back(at: Int, ruling: Ruling) -> Ruling {
  Ruling { ..ruling, is_taken_back: true, at: minute(at) }
}

// A filing as the program saved it before there were rulings.
pub fn old_filing(at: Int, student: Str, item: Story, headline: Str) -> Attempt {
  Attempt {
    student,
    story: item.title,
    headline,
    passed: item.passes(headline),
    remarks: remarks.faults(item, headline) + remarks.advice(item, headline),
    hints: 0,
    at: minute(at),
  }
}

// A filing by a student who had no rulings.
pub fn filing(at: Int, student: Str, item: Story, headline: Str) -> Attempt {
  Attempt { ..old_filing(at, student, item, headline), findings: verdicts.examine(item, headline) }
}
