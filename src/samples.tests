// Rulings and filings for other tests to use.
import ./rulings { Acceptance, Ruling }
import ./story { Spike, Story }
import ./words { Term }

pub fn minute(count: Int) -> Moment { Moment.epoch() + 1m * count }

pub fn accept(at: Int, item: Story, label: Str, word: Str) -> Ruling {
  term = Term.read(word) else panic("it's a word")
  Ruling {
    story: item.title,
    decision: :accept(Acceptance { label, term }),
    is_taken_back: false,
    at: minute(at),
  }
}

pub fn spike(at: Int, item: Story, headline: Str, reason: Str) -> Ruling {
  Ruling {
    story: item.title,
    decision: :spike(Spike { headline, reason }),
    is_taken_back: false,
    at: minute(at),
  }
}

pub fn take_back(at: Int, ruling: Ruling) -> Ruling {
  Ruling { ..ruling, is_taken_back: true, at: minute(at) }
}
