// headline
//
// A copy desk exercise on the terminal, and the commands that its teacher uses.
import cli
import io
import screen_io { ScreenIo }
import system
import terminal
import extra/term_ui as ui
import ./app { App }
import ./built_in
import ./marker { Marker }
import ./marker_view
import ./report
import ./results { Marking, Results, ResultsFile }
import ./rulings { Book, Ruling }
import ./story { Story }
import ./story_file
import ./view

// Nothing rewrites or removes a results file. It's only made, and added to.
claim never uses files except [
  files.read,
  io.open_to_write,
  io.File.lock,
  io.File.unlock,
  io.append_lines,
]

// Practice writing headlines for a box that won't stretch.
data Options { command: Command = :play(Play {}) }

type Command =
  | play(Play)                      // write headlines (the default)
  | mark(Mark)                      // accept words and spike headlines
  | check(stories: cli.File)        // look for mistakes in a file of stories
  | report(results: Files, Report)  // sum up one or more results files

type Files = List<cli.File> where it.size > 0

data Play {
  stories: cli.File? = none,  // use these stories, and not the built-in ones
  results: cli.File? = none,  // add results to this file, and not results.jsonl
}

data Mark {
  stories: cli.File? = none,  // use these stories, and not the built-in ones
  results: cli.File? = none,  // mark this file, and not results.jsonl
}

data Report {
  csv: Bool,  // write it for a spreadsheet
}

Options is cli.Cli { command as "COMMAND" }
Play is cli.Cli
Mark is cli.Cli
Report is cli.Cli

type Failure { message: LogLine }

// How long the program has to finish after a signal such as SIGTERM.
const time_to_stop = 5s

fn load_stories(file: cli.File) -> List<Story> {
  text = io.read_text(file.path()) catch e {
    fail Failure { message: "can't read the stories: {e}" }
  }

  story_file.parse(text) catch e {
    fail Failure { message: "{file}, line {e.line_number}: {system.unquoted_line(e.message)}" }
  }
}

// A file that can't be written is better found before the student has done any work.
fn open_results(path: Path, stories: cli.File?, create: Bool = true) -> results.Contents {
  claim if succeeds {
    results.load(path) returned result and not result.is_something_else
  }

  contents = {
    _ = io.open_to_write(path, create: create)
    if stories is some(file) and io.is_same_file(file.path(), path) {
      fail Failure { message: "the results can't go in the file of stories" }
    }

    results.load(path)
  } catch io.Error(e) {
    fail Failure { message: "can't use the results file: {e}" }
  }

  if contents.is_something_else {
    fail Failure { message: "the results can't go in {path}, which holds something else" }
  }

  contents
}

fn chosen_stories(named: cli.File?) -> List<Story> {
  if named is some(file) { load_stories(file) } else { built_in.stories() }
}

fn results_path(named: cli.File?) -> Path { named?.path() else "results.jsonl" }

fn play(options: Play) -> u8 {
  stories = chosen_stories(options.stories)
  path = results_path(options.results)
  contents = open_results(path, options.stories)
  var app = App.new(stories, contents.attempts, Book.new(contents.rulings))
  run_screen(edit app, (edit draft, edit provider) => with ui.View = edit provider {
    with Results = ResultsFile { path } { view.show(edit draft) }
  })
}

fn mark(options: Mark) -> u8 {
  // It makes no results file.
  claim before io.open_to_write(_, create, _) { not create }

  stories = chosen_stories(options.stories)
  path = results_path(options.results)
  var state = Marker.new(stories, open_results(path, options.stories, create: false))
  run_screen(edit state, (edit draft, edit provider) => with ui.View = edit provider {
    with Marking = ResultsFile { path } { marker_view.show(edit draft) }
  })
}

// Returns the exit code.
fn run_screen<S: Copy + Owned>(
  edit state: S,
  show: concurrent fn(edit S, edit ui.ViewProvider),
) -> u8 {
  (ending, received) = terminal.full_screen(time_to_stop, screen => with ScreenIo = screen.io() {
    ui.run(edit state, show)
  }) catch e {
    fail Failure { message: "can't use the terminal: {e}" }
  }

  // If a signal stopped the program, it exits by that signal once main has returned.
  if received is some(signal) { Signals.exit_with_signal(signal) }
  match ending {
    :quit => 0
    :interrupted => 130  // as a shell reports Ctrl-C
  }
}

fn check(file: cli.File) -> u8 {
  for item in load_stories(file) {
    outlook = if item.answer is none {
      "It has no answer, so it may be impossible."
    } else {
      "Its answer passes."
    }

    facts = item.facts.size.with_noun("fact", "facts")
    Console.print("{item.title}: {item.box_size()}, {facts}. {outlook}")
  }

  0
}

// A damaged line is named and left out, and the exit code says that the report is incomplete.
fn print_report(files: [cli.File], options: Report) -> u8 {
  // The report is made from all that's in every file.
  claim before Book.new(ruled) {
    every results.load(_) returned contents {
      every ruling in contents.rulings { ruled.has(ruling) }
    }
  }

  claim before report.rows(reported, book) {
    Book.new(_) returned book
      and every file in files {
        any results.load(path) returned _ { path == file.path() }
      }
      and every results.load(_) returned contents {
        every attempt in contents.attempts { reported.has(attempt) }
      }
  }

  var attempts = List<results.Attempt>(), ruled = List<Ruling>(), exit_code: u8 = 0
  for file in files {
    contents = results.load(file.path()) catch e {
      fail Failure { message: "can't read the results: {e}" }
    }

    attempts.extend(contents.attempts)
    ruled.extend(contents.rulings)
    for line_number in contents.damaged_lines {
      exit_code = io.report(1, "headline: {file}, line {line_number}: left out, as it's damaged")
    }
  }

  book = Book.new(ruled)
  rows = report.rows(attempts, book)
  printed = if options.csv { report.as_csv(rows, book) } else { report.as_text(rows, book) }
  io.write_stdout(printed) catch e {
    if e.reason is :closed { return 141 }  // The reader has seen enough, as with `| head`.
    fail Failure { message: "can't print the report: {e}" }
  }

  exit_code
}

fn run(command: Command) -> u8 {
  match command {
    :play(options) => play(options)
    :mark(options) => mark(options)
    :check(file) => check(file)
    :report(files, options) => print_report(files, options)
  }
}

fn main() -> u8 {
  options = cli.read<Options>("headline") catch e { return cli.report(e) }
  run(options.command) catch failure { io.report(1, "headline: {failure.message}") }
}
