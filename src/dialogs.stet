// The boxes that open over the desk.
import extra/term_ui as ui
import extra/tui { Run }
import ./app { App }
import ./count
import ./hints { Hint }
import ./story { Fact }
import ./styles

const dialog_width: ui.Length = :fixed(70)
const max_swaps_shown = 6

pub fn hint_box(edit app: App, selected: Size) {
  item = app.story()
  headline = app.desk().headline()
  swaps = app.desk().swaps(item)
  is_over = story.lines(headline).any(line => not item.fits(line))
  missing = item.missing_facts(headline)
  ui.dialog("hints", "Hints", width: dialog_width, gap: 1, () => {
    if not swaps.is_empty() {
      swap_list(edit app, swaps, selected)
    } else if is_over {
      ui.text("No one swap is enough. Cut a word, or move one to another line.")
    } else if missing.is_empty() {
      ui.text("This headline needs no hints.")
    }

    if not missing.is_empty() { accepted_words(missing) }
    if ui.is_pressed(:escape, help: "back") or ui.is_pressed(:tab) { app.close_dialog() }
  })
}

fn swap_list(edit app: App, swaps: [Hint], selected: Size) {
  ui.column(() => {
    ui.label("Each of these makes its line fit, and keeps your facts.", style: styles.faint)
    rows: ui.Length = :fixed(min(swaps.size, max_swaps_shown))
    chosen = ui.list("swaps", swaps.size, selected, height: rows, index => {
      hint = swaps[index]
      counted = count.written(count.halves(story.lines(hint.headline)[hint.line]))
      ui.label("Line {hint.line + 1}: {hint.from} → {hint.to} (the line counts {counted})")
    })

    if chosen != selected { app.select_swap(chosen) }
    if ui.is_pressed(:enter, help: "swap") { app.make_swap(chosen) }
  })
}

fn accepted_words(missing: [Fact]) {
  ui.column(() => {
    ui.label("Words that would give a missing fact", style: styles.faint)
    for fact in missing {
      ui.styled_text([
        Run { text: "{fact.label}: ", style: styles.strong },
        Run { text: fact.accepted.map(term => term.text).join(", ") },
      ])
    }
  })
}

pub fn width_table(edit app: App) {
  ui.dialog("widths", "What each character counts", width: dialog_width, gap: 1, () => {
    for halves in 1..=4 {
      ui.row(() => {
        ui.label(count.written(halves), style: styles.strong, width: :fixed(4))
        ui.text(characters_counting(halves), width: :fill)
      })
    }

    if ui.is_pressed(:escape, help: "back") { app.close_dialog() }
  })
}

fn characters_counting(halves: Int) -> Text {
  var names = List<Text>()
  for code in u8(' ')..=u8('~') {
    char = Char(code)
    if count.char_halves(char) == halves {
      names.push(if char == ' ' { "space" } else { "{char}" })
    }
  }

  names.join(" ")
}
