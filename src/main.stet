// headline
//
// Shows a screen on the terminal until the user quits.
import cli
import io
import screen_io { ScreenIo }
import terminal
import extra/term_ui as ui
import ./app { App }
import ./built_in
import ./results { Results, ResultsFile }
import ./view

// Practice writing headlines for a box that will not stretch.
data Options is cli.Cli {}

const results_path: Path = "results.jsonl"

// How long the program has to finish after a signal such as SIGTERM.
const time_to_stop = 5s

// Takes over the terminal, runs the view until it ends, and then puts the terminal back.
fn run_on_screen(edit app: App, path: Path) -> ui.Ending {
  (ending, received) = terminal.full_screen(time_to_stop, screen => with ScreenIo = screen.io() {
    ui.run(edit app, (edit draft, edit provider) => with ui.View = edit provider {
      with Results = ResultsFile { path } { view.show(edit draft) }
    })
  })

  // If a signal stopped the program, it exits by that signal once main has returned.
  if received is some(signal) { Signals.exit_with_signal(signal) }
  ending
}

fn main() -> u8 {
  _ = cli.read<Options>("headline") catch e { return cli.report(e) }
  earlier = results.load(results_path) catch e {
    if e.reason is not :missing { return io.report(1, "headline: can't read the results: {e}") }
    results.Contents {}
  }

  var app = App.new(built_in.stories(), earlier.attempts)
  ending = run_on_screen(edit app, results_path) catch e {
    return io.report(1, "headline: can't use the terminal: {e}")
  }

  match ending {
    :quit => 0
    :interrupted => 130  // as a shell reports Ctrl-C
  }
}
