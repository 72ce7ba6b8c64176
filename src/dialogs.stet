// The boxes that open over the desk.
import extra/term_ui as ui
import extra/tui { Run }
import ./app { App }
import ./count
import ./hints { Hint }
import ./results { Attempt }
import ./story { Fact }
import ./styles

const dialog_width: ui.Length = :fixed(70)
const max_swaps_shown = 6

pub fn show(edit app: App) {
  match app.screen {
    :hints(selected) => hint_box(edit app, selected)
    :widths => width_table(edit app)
    :filed(attempt) => verdict(edit app, attempt)
    :not_filed(reason) => filing_failure(edit app, reason)
    :signing_in | :choosing | :writing => {}
  }
}

fn verdict(edit app: App, attempt: Attempt) {
  ui.dialog("verdict", "Filed", width: dialog_width, gap: 1, () => {
    if attempt.passed {
      ui.label("✓ Passed. It goes in the paper!", style: styles.good)
    } else {
      ui.label("✗ Sent back.", style: styles.bad)
    }

    ui.text(attempt.headline, style: styles.strong, align: :center)
    if not attempt.remarks.is_empty() { ui.text(attempt.remarks.join("\n")) }
    if attempt.passed and app.story().answer is some(answer) and answer != attempt.headline {
      ui.text("The copy chief wrote: {answer.replace("\n", " / ")}", style: styles.faint)
    }

    if attempt.passed and ui.is_pressed(:enter, help: "next story") { app.move_on() }
    if ui.is_pressed(:escape, help: "rewrite") or ui.is_pressed(:enter) { app.close_dialog() }
  })
}

fn filing_failure(edit app: App, reason: Str) {
  ui.dialog("failure", "Not filed", width: dialog_width, gap: 1, () => {
    ui.text("Your headline couldn't be saved: {reason}.", style: styles.bad)
    ui.text("It's still on your desk. Tell your teacher, and then file it again.")
    if ui.is_pressed(:escape, help: "back") or ui.is_pressed(:enter) { app.close_dialog() }
  })
}

fn hint_box(edit app: App, selected: Size) {
  item = app.story()
  headline = app.desk().headline()
  swaps = app.desk().swaps(item)
  is_over = story.lines(headline).any(line => not item.fits(line))
  missing = item.missing_facts(headline)
  ui.dialog("hints", "Hints", width: dialog_width, gap: 1, () => {
    if not swaps.is_empty() {
      swap_list(edit app, swaps, selected)
    } else if is_over {
      // A swap that reads badly is withheld, so this can't say that none would fit.
      or_move = if app.story().line_count > 1 { ", or move one to another line" } else { "" }
      ui.text("There's no swap to offer. Cut a word{or_move}.")
    } else if missing.is_empty() {
      ui.text("This headline needs no hints.")
    }

    if not missing.is_empty() { accepted_words(missing) }
    if ui.is_pressed(:escape, help: "back") or ui.is_pressed(:tab) { app.close_dialog() }
  })
}

fn swap_list(edit app: App, swaps: [Hint], selected: Size) {
  ui.column(() => {
    ui.label("Each of these makes its line fit, and keeps your facts.", style: styles.faint)
    rows: ui.Length = :fixed(min(swaps.size, max_swaps_shown))
    chosen = ui.list("swaps", swaps.size, selected, height: rows, index => {
      hint = swaps[index]
      counted = count.written(count.halves(story.lines(hint.headline)[hint.line]))
      ui.label("Line {hint.line + 1}: {hint.from} → {hint.to} (the line counts {counted})")
    })

    if chosen != selected { app.select_swap(chosen) }
    if ui.is_pressed(:enter, help: "swap") { app.make_swap(chosen) }
  })
}

fn accepted_words(missing: [Fact]) {
  ui.column(() => {
    ui.label("Words that would give a missing fact", style: styles.faint)
    for fact in missing {
      ui.styled_text([
        Run { text: "{fact.label}: ", style: styles.strong },
        Run { text: fact.accepted.map(term => term.text).join(", ") },
      ])
    }
  })
}

fn width_table(edit app: App) {
  ui.dialog("widths", "What each character counts", width: dialog_width, gap: 1, () => {
    for halves in 1..=4 {
      ui.row(() => {
        ui.label(count.written(halves), style: styles.strong, width: :fixed(4))
        ui.text(characters_counting(halves), width: :fill)
      })
    }

    if ui.is_pressed(:escape, help: "back") { app.close_dialog() }
  })
}

fn characters_counting(halves: Int) -> Text {
  var names = List<Text>()
  for code in u8(' ')..=u8('~') {
    char = Char(code)
    if count.char_halves(char) == halves {
      names.push(if char == ' ' { "space" } else { "{char}" })
    }
  }

  names.join(" ")
}
