// The boxes that open over the desk.
import extra/term_ui as ui
import ./app { App }
import ./count
import ./results { Attempt }
import ./story
import ./styles
import ./verdicts

const dialog_width: ui.Length = :fixed(70)

pub fn show(edit app: App) {
  match app.screen {
    :widths => width_table(edit app)
    :filed(attempt) => verdict(edit app, attempt)
    :not_filed(reason) => filing_failure(edit app, reason)
    :signing_in | :choosing | :writing | :hints(_) => {}
  }
}

fn verdict(edit app: App, attempt: Attempt) {
  ui.dialog("verdict", "Filed", width: dialog_width, gap: 1, () => {
    match verdicts.seen(attempt) {
      :passed => ui.label("✓ Passed. It goes in the paper!", style: styles.good)
      :spiked => ui.label("✗ Turned down, as it's spiked.", style: styles.bad)
      :sent_back => ui.label("✗ Sent back.", style: styles.bad)
    }

    ui.text(attempt.headline, style: styles.strong, align: :center)
    if not attempt.remarks.is_empty() { ui.text(attempt.remarks.join("\n")) }
    if attempt.passed
        and app.story().answer is some(answer)
        and answer != attempt.headline
        and app.story().spike_on(answer) is none {
      ui.text("The copy chief wrote: {story.on_one_line(answer)}", style: styles.faint)
    }

    if attempt.passed and ui.is_pressed(:enter, help: "next story") { app.move_on() }
    if ui.is_pressed(:escape, help: "rewrite") or ui.is_pressed(:enter) { app.close_dialog() }
  })
}

fn filing_failure(edit app: App, reason: Str) {
  ui.dialog("failure", "Not filed", width: dialog_width, gap: 1, () => {
    ui.text("Your headline couldn't be saved: {reason}.", style: styles.bad)
    ui.text("It's still on your desk. Tell your teacher, and then file it again.")
    if ui.is_pressed(:escape, help: "back") or ui.is_pressed(:enter) { app.close_dialog() }
  })
}

fn width_table(edit app: App) {
  ui.dialog("widths", "What each character counts", width: dialog_width, gap: 1, () => {
    for halves in 1..=4 {
      ui.row(() => {
        ui.label(count.written(halves), style: styles.strong, width: :fixed(4))
        ui.text(characters_counting(halves), width: :fill)
      })
    }

    if ui.is_pressed(:escape, help: "back") { app.close_dialog() }
  })
}

fn characters_counting(halves: Int) -> Text {
  var names = List<Text>()
  for code in u8(' ')..=u8('~') {
    char = Char(code)
    if count.char_halves(char) == halves {
      names.push(if char == ' ' { "space" } else { "{char}" })
    }
  }

  names.join(" ")
}
