// The results file, which has a line of JSON for each headline that was filed, and for each ruling.
//
// It's only ever added to, under a lock, so a whole class can share one.
import io
import json { Json }
import ./rulings { Ruling }

pub data Attempt {
  student: Text,
  story: Text,
  headline: Text,
  passed: Bool,
  // What the student was told: the faults, and then the advice.
  remarks: List<Text>,
  // How often they asked for hints since they last filed this story.
  hints: u32,
  at: Moment,
  // The student was told that the headline is spiked.
  spiked: Bool = false,
  // This is none in a filing from before marking, which older_files.stet reads.
  findings: Findings? = none,
}

// How a headline met its story as that was listed, with no rulings. It's all that's needed to judge
// the headline again under any. `unlisted` has the label of each fact that had no listed word.
pub data Findings { fits: Bool, unlisted: List<Text> }

pub Attempt is Json { is_saved = true }

// Returns the attempts, oldest first. One that's in two of the collected files is there once.
pub fn filings(attempts: [Attempt]) -> List<Attempt> {
  claim every attempt in attempts { result.has(attempt) }
  claim every attempt in result { attempts.has(attempt) }
  claim every i in 0..result.size, later in i + 1..result.size {
    result[i] != result[later] and result[i].at <= result[later].at
  }

  Set.of(attempts).keys().sorted_by(attempt => attempt.at)
}

// A crash can leave part of a line, and that mustn't cost the class its other results.
pub data Contents {
  attempts: List<Attempt> = [],
  rulings: List<Ruling> = [],
  damaged_lines: List<Int> = [],
  // The file has text, but no sign of a filing, so adding one would spoil it.
  is_something_else: Bool = false,
}

pub port Results {
  record(attempt: Attempt) keeps within 10s -> saved | failed(Text)
}

// The marking screen has only this, so it can't file.
pub port Marking {
  read() within 10s -> found(Contents) | failed(Text)
  rule(ruling: Ruling) keeps within 10s -> saved | failed(Text)
}

pub data ResultsFile { path: Path }

// How long to wait for another student's copy of the program to finish writing.
const lock_wait = 5s

// Adds a filing or a ruling as a line of its own.
fn ResultsFile.append<T: Json>(self, item: T) {
  io.append_lines(@path, "{json.encode(item)}\n", wait: lock_wait)
}

pub ResultsFile is Results {
  fn record(self, attempt: Attempt) -> Results.record {
    // It's only called saved once it's in this file, as a line of its own.
    claim if result is :saved {
      any io.append_lines(path, added) returned _ {
        path == @path and added.ends_with("\n") and json.spells(added[..added.size - 1], attempt)
      }
    }

    @append(attempt) catch e { return :failed("{e}") }
    :saved
  }
}

pub ResultsFile is Marking {
  fn read(self) -> Marking.read {
    :found(load(@path) catch e { return :failed("{e}") })
  }

  fn rule(self, ruling: Ruling) -> Marking.rule {
    claim if result is :saved {
      any io.append_lines(path, added) returned _ {
        path == @path and added.ends_with("\n") and json.spells(added[..added.size - 1], ruling)
      }
    }

    @append(ruling) catch e { return :failed("{e}") }
    :saved
  }
}

// No ruling that the program writes can be read as an attempt, but that's only tested.
spec fn is_line_of(line: [u8], ruling: Ruling) -> Bool {
  json.spells(line, ruling)
    and not line.trim().is_empty()
    and not any attempt: Attempt { json.means(line, attempt) }
}

// Every line that's an attempt or a ruling has been read as one, and nothing else has.
spec fn Contents.are_those_of(self, bytes: [u8]) -> Bool {
  lines = (bytes.strip_prefix("\u{feff}") else bytes).parts('\n')
  every line in lines {
    every attempt: Attempt {
      if json.spells(line, attempt) and not line.trim().is_empty() { @attempts.has(attempt) }
    }
  }
    and every attempt in @attempts {
      any line in lines { json.means(line, attempt) }
    }
    and every line in lines {
      every ruling: Ruling {
        if is_line_of(line, ruling) { @rulings.has(ruling) }
      }
    }
    and every ruling in @rulings {
      any line in lines { json.means(line, ruling) }
    }
    and @attempts.size + @rulings.size + @damaged_lines.size
      == lines.count(line => not line.trim().is_empty())
}

pub fn load(path: Path) -> Contents {
  claim before io.open(opened) { opened == path }
  claim if succeeds {
    any io.File.read_all returned bytes { result.are_those_of(bytes) }
  }

  file = io.open(path)
  file.lock(wait: lock_wait, shared: true)
  bytes = file.read_all()
  file.unlock()
  parse(bytes)
}

fn parse(bytes: [u8]) -> Contents {
  claim never panics
  claim result.are_those_of(bytes)

  // A class isn't locked out of a file that has any of its results, or that's blank.
  claim if result.is_something_else {
    result.attempts.is_empty() and result.rulings.is_empty() and not result.damaged_lines.is_empty()
  }

  lines = (bytes.strip_prefix("\u{feff}") else bytes).split('\n').list()
  var contents = Contents {}
  for index, line in lines {
    invariant every earlier in lines[..index] {
      every attempt: Attempt {
        if json.spells(earlier, attempt) and not earlier.trim().is_empty() {
          contents.attempts.has(attempt)
        }
      }
    }

    invariant every earlier in lines[..index] {
      every ruling: Ruling {
        if is_line_of(earlier, ruling) { contents.rulings.has(ruling) }
      }
    }

    invariant contents.attempts.size + contents.rulings.size + contents.damaged_lines.size
      == lines[..index].count(earlier => not earlier.trim().is_empty())

    if line.trim().is_empty() { continue }
    if line.utf8() is some(text) and json.try_decode<Attempt>(text) is some(attempt) {
      contents.attempts.push(attempt)
    } else if line.utf8() is some(text) and json.try_decode<Ruling>(text) is some(ruling) {
      contents.rulings.push(ruling)
    } else {
      contents.damaged_lines.push(index + 1)
    }
  }

  contents.is_something_else = contents.attempts.is_empty()
    and contents.rulings.is_empty()
    and not contents.damaged_lines.is_empty()
    and not lines.any(line => starts_a_filing(line))
    and not has_zeroed_start(bytes)
  contents
}

// Every filing begins so.
const opening = `{"student":"`

fn starts_a_filing(line: [u8]) -> Bool {
  text = line.trim_end()
  text.starts_with(opening) or (not text.is_empty() and opening.bytes.starts_with(text))
}

// A power cut can leave zeros where the first filing began, and keep only its end. Zeros among
// other text are no such sign, since a spreadsheet or a file in UTF-16 has them too.
fn has_zeroed_start(bytes: [u8]) -> Bool {
  start = bytes.first_items(opening.size)
  start.has(0)
    and start.split_where(byte => byte is 0 | '\n').all(kept => opening.bytes.starts_with(kept))
}
