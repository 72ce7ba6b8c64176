// The results file, which has a line of JSON for each headline that was filed.
//
// It's only ever added to, under a lock, so a whole class can share one.
import io
import json { Json }

pub data Attempt {
  student: Text,
  story: Text,
  headline: Text,
  passed: Bool,
  // What the student was told: the faults, and then the advice.
  remarks: List<Text>,
  // How often they asked for hints since they last filed this story.
  hints: u32,
  at: Moment,
}

pub Attempt is Json { is_saved = true }

// A crash can leave part of a line, and that mustn't cost the class its other results.
pub data Contents { attempts: List<Attempt> = [], damaged_lines: List<Int> = [] }

pub port Results {
  record(attempt: Attempt) keeps within 10s -> saved | failed(Text)
}

pub data ResultsFile { path: Path }

// How long to wait for another student's copy of the program to finish writing.
const lock_wait = 5s

pub ResultsFile is Results {
  fn record(self, attempt: Attempt) -> Results.record {
    io.append_lines(@path, "{json.encode(attempt)}\n", wait: lock_wait) catch e {
      return :failed("{e}")
    }

    :saved
  }
}

pub fn load(path: Path) -> Contents {
  file = io.open(path)
  file.lock(wait: lock_wait, shared: true)
  bytes = file.read_all()
  file.unlock()
  parse(bytes)
}

fn parse(bytes: [u8]) -> Contents {
  var contents = Contents {}, line_number = 0
  for line in (bytes.strip_prefix("\u{feff}") else bytes).split('\n') {
    line_number += 1
    if line.trim().is_empty() { continue }
    if line.utf8() is some(text) and json.try_decode<Attempt>(text) is some(attempt) {
      contents.attempts.push(attempt)
    } else {
      contents.damaged_lines.push(line_number)
    }
  }

  contents
}
