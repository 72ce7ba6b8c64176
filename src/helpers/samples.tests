// Stories, rulings and filings for other tests to use.
import ../built_in
import ../remarks
import ../results { Attempt, Findings }
import ../rulings { Acceptance, Ruling }
import ../story { Spike, Story }
import ../verdicts
import ../words { Term }

// The built-in stories, in the order of their list.
pub table BuiltIn | title: Str {
  goats           | "Goats at the library"
  first_bell      | "A later first bell"
  cheese_spill    | "The cheese spill"
  missing_money   | "The missing money"
  checkmate       | "A checkmate at nine"
  mammoth         | "The mammoth in the car wash"
  water_bills     | "Water bills"
  swimming_pig    | "The swimming pig"
}

expect BuiltIn.all.map(which => Text(which.title)) == built_in.stories().map(item => item.title)

pub fn story_of(which: BuiltIn) -> Story { built_in.stories()[Int(which)] }

// Most tests use this story. Its box has two lines of 16.
pub fn goats() -> Story { story_of(:goats) }

pub fn minute(count: Int) -> Moment { Moment.epoch() + 1m * count }

pub fn accept(at: Int, item: Story, label: Str, word: Str) -> Ruling {
  term = Term.read(word) else panic("it's a word")
  Ruling {
    story: item.title,
    decision: :accept(Acceptance { label, term, facts: item.facts }),
    is_taken_back: false,
    at: minute(at),
  }
}

pub fn spike(at: Int, item: Story, headline: Str, reason: Str) -> Ruling {
  Ruling {
    story: item.title,
    decision: :spike(Spike { headline, reason }),
    is_taken_back: false,
    at: minute(at),
  }
}

pub fn take_back(at: Int, ruling: Ruling) -> Ruling {
  Ruling { ..ruling, is_taken_back: true, at: minute(at) }
}

// A filing that no story has judged, for tests of saving and adding up. It has one hint.
pub fn bare_filing(
  student: Str,
  title: Str = "Cat",
  headline: Str = "Cat eats\n\"roses\"",
  passed: Bool = true,
  at: Int = 0,
) -> Attempt {
  Attempt { student, story: title, headline, passed, remarks: [], hints: 1, at: minute(at) }
}

// A filing as the program saved it before marking.
pub fn filing_before_marking(at: Int, student: Str, item: Story, headline: Str) -> Attempt {
  Attempt {
    student,
    story: item.title,
    headline,
    passed: item.passes(headline),
    remarks: remarks.faults(item, headline) + remarks.advice(item, headline),
    hints: 0,
    at: minute(at),
  }
}

// A filing by a student who had no rulings.
pub fn filing(at: Int, student: Str, item: Story, headline: Str) -> Attempt {
  Attempt {
    ..filing_before_marking(at, student, item, headline),
    findings: verdicts.examine(item, headline),
  }
}

// A filing from before invisible characters were dropped. It fit, and lacked these facts.
pub fn filed_with_specks(name: Str, item: Story, headline: Str, unlisted: List<Text>) -> Attempt {
  Attempt {
    ..filing(0, name, item, headline),
    passed: unlisted.is_empty(),
    findings: Findings { fits: true, unlisted },
  }
}

// Six filings on the goats, some from before marking.
pub fn class() -> List<Attempt> {
  [
    filing_before_marking(1, "Ann", goats(), "Goats gobble\nlibrary roses"),
    filing_before_marking(2, "Bob", goats(), "Roses eat\nlibrary goats"),
    filing_before_marking(3, "Cy", goats(), "Hungry goats gobble\nlibrary roses"),
    filing(4, "Dee", goats(), "Goats gobble\nprize roses"),
    filing_before_marking(5, "Eve", goats(), "Goats gobble\nlibrary garden"),
    filing(6, "Fay", goats(), "Goats gobble\nlibrary garden"),
  ]
}
