import sim
import system { FakeDisk, FakeLog }
import tasks
import ./helpers/samples { bare_filing, goats }

with Fs, Disk, FileInfo, FileControl = FakeDisk.new(), Log = FakeLog.new()

pub fn record(attempt: Attempt) -> Bool {
  with Results = ResultsFile { path: "results.jsonl" } { Results.record(attempt) is :saved }
}

test "what's recorded is read back, whatever was typed" (student: Text, headline: Text) {
  run_as_written()
  second = Attempt { ..bare_filing(student), headline, passed: false }
  expect record(bare_filing("Ann")) and record(second)
  expect load("results.jsonl") == Contents { attempts: [bare_filing("Ann"), second] }
}

test "half a line doesn't spoil the lines around it" {
  expect record(bare_filing("Ann"))
  Fs.files["results.jsonl"].extend(`{"student":"Bo","sto`)
  expect record(bare_filing("Cy"))
  expect load("results.jsonl")
    == Contents { attempts: [bare_filing("Ann"), bare_filing("Cy")], damaged_lines: [2] }
}

test "a full disk is reported" {
  Fs.free_bytes = 0
  expect not record(bare_filing("Ann"))
}

test "a teacher who reads while two students file sees only whole lines" {
  expect record(bare_filing("Ann"))
  _ = simulate(only: [], () => tasks.map_index(3, index => {
    if index == 2 {
      expect load("results.jsonl").damaged_lines.is_empty()
    } else {
      expect record(bare_filing(["Bo", "Cy"][index]))
    }
  }))

  students = load("results.jsonl").attempts.map(attempt => attempt.student)
  expect students.sorted() == ["Ann", "Bo", "Cy"]
}

test "whatever fails while three students file, each that was saved is there once" {
  saved = simulate(() => tasks.map_index(3, index => record(bare_filing("Student {index}"))))
  Disk.restart(Sim.below(9))
  expect record(bare_filing("Late"))
  kept = load("results.jsonl").attempts
  for index, is_saved in saved {
    copies = kept.count(attempt => attempt == bare_filing("Student {index}"))
    expect if is_saved { copies == 1 } else { copies <= 1 }
  }
}

test "a file that Notepad has saved reads the same" {
  expect record(bare_filing("Ann")) and record(bare_filing("Bo"))
  saved = concat(["\u{feff}", Fs.files["results.jsonl"].replace("\n", "\r\n")])
  expect parse(saved) == Contents { attempts: [bare_filing("Ann"), bare_filing("Bo")] }
}

fn rule(ruling: Ruling) -> Bool {
  with Marking = ResultsFile { path: "results.jsonl" } { Marking.rule(ruling) is :saved }
}

fn spike_of(headline: Str) -> Ruling { samples.spike(1, goats(), headline, "No.") }

test "rulings are read back from among the filings, whatever was typed" (typed: Text) {
  run_as_written()
  word = samples.accept(1, goats(), typed, "gobble up")
  made = [spike_of(typed), word, samples.take_back(2, word)]
  for ruling in made { expect rule(ruling) and record(bare_filing("Ann")) }
  contents = load("results.jsonl")
  expect contents.rulings == made and contents.attempts.size == 3
  expect contents.damaged_lines.is_empty()
}

test "a torn ruling is only a damaged line" {
  line = json.encode(spike_of("Goats"))
  expect parse("{line}\n{line[..each(1..line.size)]}")
    == Contents { rulings: [spike_of("Goats")], damaged_lines: [2] }
}

test "whatever fails while a teacher rules and two students file, all that was saved is there" {
  expect record(bare_filing("Early"))
  saved = simulate(() => tasks.map_index(3, index => {
    if index == 0 { rule(spike_of("Goats")) } else { record(bare_filing("Student {index}")) }
  }))

  Disk.restart(Sim.below(9))
  kept = load("results.jsonl")
  expect kept.attempts.has(bare_filing("Early"))
  for index, is_saved in saved {
    copies = if index == 0 {
      kept.rulings.count(ruling => ruling == spike_of("Goats"))
    } else {
      kept.attempts.count(attempt => attempt == bare_filing("Student {index}"))
    }

    expect if is_saved { copies == 1 } else { copies <= 1 }
  }
}
