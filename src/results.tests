import sim
import system { FakeDisk, FakeLog }
import tasks

with Fs, Disk, FileInfo, FileControl = FakeDisk.new(), Log = FakeLog.new()

fn attempt_by(student: Str) -> Attempt {
  Attempt {
    student,
    story: "Goats",
    headline: "Goats eat\n\"roses\"",
    passed: true,
    remarks: [],
    hints: 1,
    at: Moment.epoch(),
  }
}

fn record(attempt: Attempt) -> Bool {
  with Results = ResultsFile { path: "results.jsonl" } { Results.record(attempt) is :saved }
}

test "what's recorded is read back, whatever was typed" (student: Text, headline: Text) {
  run_as_written()
  second = Attempt { ..attempt_by(student), headline, passed: false }
  expect record(attempt_by("Ann")) and record(second)
  expect load("results.jsonl") == Contents { attempts: [attempt_by("Ann"), second] }
}

test "half a line doesn't spoil the lines around it" {
  expect record(attempt_by("Ann"))
  Fs.files["results.jsonl"].extend(`{"student":"Bo","sto`)
  expect record(attempt_by("Cy"))
  expect load("results.jsonl")
    == Contents { attempts: [attempt_by("Ann"), attempt_by("Cy")], damaged_lines: [2] }
}

test "a full disk is reported" {
  Fs.free_bytes = 0
  expect not record(attempt_by("Ann"))
}

test "a teacher who reads while two students file sees only whole lines" {
  expect record(attempt_by("Ann"))
  _ = simulate(only: [], () => tasks.map_index(3, index => {
    if index == 2 {
      expect load("results.jsonl").damaged_lines.is_empty()
    } else {
      expect record(attempt_by(["Bo", "Cy"][index]))
    }
  }))

  students = load("results.jsonl").attempts.map(attempt => attempt.student)
  expect students.sorted() == ["Ann", "Bo", "Cy"]
}

test "whatever fails while three students file, each that was saved is there once" {
  saved = simulate(() => tasks.map_index(3, index => record(attempt_by("Student {index}"))))
  Disk.restart(Sim.below(9))
  expect record(attempt_by("Late"))
  kept = load("results.jsonl").attempts
  for index, is_saved in saved {
    copies = kept.count(attempt => attempt == attempt_by("Student {index}"))
    expect if is_saved { copies == 1 } else { copies <= 1 }
  }
}

test "a file that Notepad has saved reads the same" {
  expect record(attempt_by("Ann")) and record(attempt_by("Bo"))
  saved = concat(["\u{feff}", Fs.files["results.jsonl"].replace("\n", "\r\n")])
  expect parse(saved) == Contents { attempts: [attempt_by("Ann"), attempt_by("Bo")] }
}
