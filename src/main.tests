// These tests run the real main on a fake terminal. Time is simulated, so waiting takes no time.
import json
import sockets { FakeSignals }
import system { FakeDisk, FakeEnv, FakeLog, FakeStdin, FakeStdout }
import unix { FakeTerminal }
import ./helpers/samples { bare_filing }

with Env = FakeEnv.new(),
  Fs, Disk, FileInfo, FileControl = FakeDisk.new(),
  Log = FakeLog.new(),
  Signals = FakeSignals.new(),
  Stdin = FakeStdin { input: [], stays_open: true },
  Stdout, Console = FakeStdout.new(),
  Terminal = FakeTerminal.new()

test "q quits, and the terminal is put back" {
  // If the q were lost, the program would rightly keep running.
  run_as_written()
  Stdin.after(1s, "Ann\rq")
  expect main() == 0 and Terminal.mode is :normal
  expect Stdout.out.contains("HEADLINE")
}

test "Ctrl-C isn't a success" {
  run_as_written()
  Stdin.after(1s, "\x03")
  expect main() == 130
}

test "the terminal is put back after SIGTERM" {
  run_as_written()  // If the signal were lost, the program would rightly keep running.
  Signals.after(1s, :term)
  _ = main()
  expect Terminal.mode is :normal and Signals.exit_signal == :term
}

test "it says so if there's no terminal" {
  Terminal.attached = false
  expect main() == 1 and Log.lines.any(line => line.contains("can't use the terminal"))
}

fn opens_for_results(path: Path) -> Bool {
  _ = open_results(path, none) catch _ { return false }
  true
}

// The ways that an editor may save a text. The last two are UTF-16, which is half zeros.
fn saved_forms(text: Str) -> List<List<u8>> {
  [
    copy text.bytes,
    concat(["\u{feff}", text.replace("\n", "\r\n")]),
    concat(["\n\n", text.trim_end()]),
    text.bytes.flat_map(byte => [byte, 0]),
    "\n{text}".bytes.flat_map(byte => [0, byte]),
  ]
}

test "no file of stories or marks is taken for results, whatever it quotes" (typed: Text) {
  run_as_written()
  attempt = bare_filing("Ann{typed}", headline: typed)
  filing = json.encode(attempt)
  stories = "story: A\nwidth: 9\nlines: 1\ntext: {filing}\n  \{\n# {filing}\nfact: Who = cat\n"
  book = Book.new([])
  rows = report.rows([attempt, bare_filing("Bo", headline: filing)], book)
  for text in [
    stories,
    report.as_csv(rows, book),
    report.as_text(rows, book),
    report.as_text([], book),
  ] {
    for bytes in saved_forms(text) {
      Fs.files["other"] = bytes
      expect not opens_for_results("other") and Fs.files["other"] == bytes
    }
  }
}

test "a missing or blank file opens for results" {
  run_as_written()
  expect opens_for_results("missing")
  Fs.files["blank"] = concat([each("", "\u{feff}"), each("", "\n", " \r\n\t")])
  expect opens_for_results("blank")
}

// A kill leaves the start of what was being added. A power cut may also turn that to zeros, or just
// the part of it that's in the disk's first block.
type Crash = killed | all_zeroed | first_block_zeroed

test "a results file opens wherever crashes cut its filings, and whatever they zero" {
  run_as_written()
  line = "{json.encode(bare_filing("Peña", headline: "Cat saved".repeat(60)))}\n"
  var left = List<u8>()
  for kept in [each(0, 1, 5, 12, 17, 511, 600, line.size), each(0, 1, 4, 600)] {
    added = concat([if left.last() is none | some('\n') { "" } else { "\n" }, line])
    crash = each(Crash.all)
    for byte in added[..kept] {
      is_lost = crash is :all_zeroed or (crash is :first_block_zeroed and left.size < 512)
      left.push(if is_lost { 0 } else { byte })
    }
  }

  Fs.files["results.jsonl"] = left
  expect opens_for_results("results.jsonl")
}

test "a results file opens after power cuts in its first filings" (seeds: [u8; 2]) {
  run_as_written()
  expect opens_for_results("results.jsonl")
  changes = each(0..4)
  for seed in seeds {
    Fs.power_loss_after = changes
    _ = results.record(bare_filing("Ann", headline: "Cat saved".repeat(120)))
    Disk.restart(seed)
    expect opens_for_results("results.jsonl")
  }

  expect results.record(bare_filing("Bo", headline: "Cat saved"))
  expect results.load("results.jsonl").attempts.has(bare_filing("Bo", headline: "Cat saved"))
}
