// Plays whole lessons of filing and marking, and compares every result with a plain model's.
import ./app { App }
import ./helpers/fake_file { FakeFile }
import ./helpers/samples { goats, minute }
import ./marker { Marker }
import ./model
import ./pile { Entry }
import ./report
import ./results { Attempt, Contents, Marking, Results }
import ./rulings { Book, Ruling }
import ./story { Story }
import ./words { Term }

with Results, Marking = FakeFile {}

table Headline | typed: Str {
  listed       | "Goats eat\nlibrary roses"
  backward     | "Roses eat\nlibrary goats"
  gobble       | "Goats gobble\nlibrary roses"
  shouted      | "Goats GOBBLE\nlibrary blooms"
  both         | "Goats eat, gobble\nlibrary roses"
  over         | "Hungry goats gobble\nlibrary roses"
  two_missing  | "Goats gobble\nprize roses"
  empty_line   | "Goats gobble roses\n"
  spaced       | " Roses  eat\nlibrary goats "
  no_break     | "Goats\u{a0}gobble\nlibrary roses"
  padded_over  | "Goats gobble\nlibrary roses            "
}

// A program from before marking has no rulings, and a stale one has those from the lesson's start.
type Program = fresh | stale | before_marking

type Step =
  | file(is_ann: Bool, Headline, Program, at: u8)
  | accept(entry: u8, fact: u8, word: u8, at: u8)
  | spike(entry: u8, at: u8)
  | take_back(ruling: u8, at: u8)

// The rulings that stand, as a teacher would keep them on paper.
type Paper { words: List<(Text, Text)> = [], spiked: List<Text> = [], lines: List<Text> = [] }

fn Paper.result_of(self, headline: Str) -> Str {
  if @spiked.has(model.tidy(headline)) { return "spiked" }
  var item = goats()
  for edit fact in item.facts {
    for (label, word) in @words {
      if label == fact.label { fact.accepted.push(Term { text: word, keys: [word] }) }
    }
  }

  if model.passes(item, headline) { "passed" } else { "sent back" }
}

// Returns each headline that fit, with its result and all who got that result for a copy of it.
fn Paper.listing(self, attempts: [Attempt]) -> List<Text> {
  piles = attempts
    .sorted_by(attempt => attempt.at)
    .group_by(attempt => (model.tidy(attempt.headline), Text(@result_of(attempt.headline))))
  var lines = List<(Int, Int, Text)>()
  for (headline, result_word), filed in piles {
    if not filed.any(attempt => model.passes(Story { ..goats(), facts: [] }, attempt.headline)) {
      continue
    }

    names = Set.of(filed.map(attempt => attempt.student)).keys()
    rank = match result_word[..] {
      "sent back" => 0
      "passed" => 1
      else => 2
    }

    lines.push((rank, -names.size, "{headline} {result_word} {names}"))
  }

  lines.sorted_by(line => (line.0, line.1)).map(line => line.2)
}

fn line_for(entry: Entry) -> Text { "{entry.headline} {entry.verdict.word} {entry.students}" }

fn signed_in(name: Str, ruled: [Ruling]) -> App {
  var student = App.new([goats()], Results.attempts, Book.new(ruled))
  student.typed_name = name
  student.sign_in()
  student.open_story()
  student
}

fn file(name: Str, headline: Str, program: Program, at: Int) {
  if program is :before_marking {
    _ = Results.record(samples.filing_before_marking(at, name, goats(), headline))
    return
  }

  var student = signed_in(name, if program is :fresh { Results.rulings } else { [] })
  for _ in 0..40 { _ = student.edit_headline(:key(:backspace, :plain)) }
  _ = student.edit_headline(:paste("{headline}\n"))
  student.file(minute(at))
}

// Everyone's clock is wrong, so `at` comes in any order.
fn play(step: Step, index: Int, edit teacher: Marker, edit paper: Paper) {
  entries = copy teacher.entries
  match step {
    :file(is_ann, headline, program, at) => {
      file(if is_ann { "Ann" } else { "Bo" }, headline.typed, program, Int(at) * 100 + index)
    }
    :accept(which, fact, word, at) => {
      open = entries.filter(entry => entry.verdict is :sent_back)
      entry = open.get(which % max(open.size, 1)) else return
      (label, found) = (entry.missing[fact % entry.missing.size], words.read(entry.typed))
      term = Term.of_run(entry.typed, [found[word % found.size]])
      sent_back = Results.attempts.filter(was => paper.result_of(was.headline) == "sent back")
      teacher.preview(label, term, minute(at))
      :accepting(accepted, passes) = copy teacher.screen else panic("it's previewed")
      teacher.accept(accepted, minute(at))
      paper.words.push((label, term.text))
      paper.lines.push("Accepted for {label}: {term.text}")
      expect passes.map(pass => line_for(pass)) == paper.listing(sent_back.filter(attempt => {
        paper.result_of(attempt.headline) == "passed"
      }))
    }
    :spike(which, at) => {
      open = entries.filter(entry => entry.verdict is :passed)
      entry = open.get(which % max(open.size, 1)) else return
      teacher.typed_reason = "No."
      teacher.spike(entry.headline, minute(at))
      paper.spiked.push(model.tidy(entry.headline))
      paper.lines.push("Spiked: {model.tidy(entry.headline).replace("\n", " / ")} (No.)")
    }
    :take_back(which, at) => if not paper.lines.is_empty() {
      teacher.take_back(which % paper.lines.size, minute(at))
      line = paper.lines.remove(which % paper.lines.size)
      paper.words.retain(((label, word)) => line != "Accepted for {label}: {word}")
      paper.spiked.retain(typed => line != "Spiked: {typed.replace("\n", " / ")} (No.)")
    }
  }
}

fn check_all_agree(teacher: Marker, paper: Paper) {
  book = Book.new(Results.rulings)
  expect book.on(goats().title).map(ruling => ruling.decision.described()) == paper.lines
  expect teacher.entries.map(entry => line_for(entry)) == paper.listing(Results.attempts)
  for row in report.rows(Results.attempts, book) {
    tries = Results.attempts
      .filter(attempt => attempt.student == row.best.student)
      .sorted_by(attempt => attempt.at)
    best = tries.last_where(attempt => paper.result_of(attempt.headline) == "passed")
      else tries[tries.size - 1]
    expect row.best == best and row.verdict.word == paper.result_of(best.headline)
    student = signed_in(best.student, Results.rulings)
    expect student.progress(0) == :tried(row.verdict) and student.desk().headline() == best.headline
    expect student.story().passes(best.headline) == (row.verdict is :passed)
  }
}

test "the report, the marking screen and each student's list agree with a plain model" (
  opening: [(Headline, Program); 3],
  steps: [Step; 12],
) {
  set_time_limit(120s)
  for index, (headline, program) in opening { file("Pupil {index}", headline.typed, program, 0) }
  var teacher = Marker.new([goats()], Contents {}), paper = Paper {}
  for index, step in steps {
    teacher.open_story()
    play(step, index, edit teacher, edit paper)
    teacher.open_story()
    check_all_agree(teacher, paper)
  }
}
