// The screen on which a headline is written: the story and its facts, the box, and remarks.
import extra/term_ui as ui
import extra/tui { Run }
import ./app { App }
import ./remarks
import ./story { Story }
import ./styles
import ./type_box

// A taller box scrolls, so that the story stays in sight.
const max_lines_shown = 4
pub const remark_rows = 4

pub fn show(edit app: App) {
  story_panel(app.story(), app.desk().headline())
  headline_panel(app, min(app.story().line_count, max_lines_shown))
  remarks_area(app.story(), app.desk().headline())

  is_on_last_line = app.desk().cursor().0 == app.story().line_count - 1
  if ui.is_pressed(:char('s'), mods: :ctrl, help: "file it") { app.file(Clock.now()) }
  if is_on_last_line and ui.is_pressed(:enter) { app.file(Clock.now()) }
  if ui.is_pressed(:tab, help: "hints") { app.show_hints() }
  if ui.is_pressed(:char('t'), mods: :ctrl, help: "widths") { app.show_widths() }
  if ui.is_pressed(:escape, help: "stories") { app.close_story() }
  ui.on_event(event => app.edit_headline(event))
}

pub fn story_panel(item: Story, headline: Str, height: ui.Length = :fill) {
  ui.panel(item.title, height: height, padding: (1, 0), () => {
    ui.scroll("story", takes_focus: false, () => ui.row(gap: 2, () => {
      ui.text(item.text, width: :weighted(3))
      ui.column(width: :weighted(2), () => fact_list(item, headline))
    }))
  })
}

fn fact_list(item: Story, headline: Str) {
  ui.label("The headline must say", style: styles.faint)
  for index, tick in item.ticks(headline) {
    fact = item.facts[index]
    if tick is some(term) {
      ui.styled_text([
        Run { text: "[✓] {fact.label}:", style: styles.good },
        Run { text: " {term.text}", style: styles.faint },
      ])
    } else {
      ui.text("[ ] {fact.label}")
    }
  }
}

pub fn headline_panel(app: App, lines_shown: Size, swap_line: Size? = none) {
  item = app.story()
  rows = lines_shown * type_box.rows_per_line
  ui.panel("Headline: {item.box_size()}", height: :fixed(rows + 2), padding: (1, 0), () => {
    ui.canvas((edit frame) => {
      type_box.draw(edit frame, item, app.desk(), swap_line)
      if app.screen is :hints(_) { frame.cursor = none }
    })
  })
}

// Its height is fixed, so that the box doesn't move as remarks come and go.
pub fn remarks_area(item: Story, headline: Str) {
  claim before ui.label(text) {
    if text.starts_with("✓") { item.is_met_by(headline) }
  }

  claim before ui.label(text) {
    if text.starts_with("✗") { not item.is_met_by(headline) }
  }

  claim before ui.text(text) {
    if text.starts_with("✗") { not item.is_met_by(headline) }
  }

  ui.column(height: :fixed(remark_rows), padding: (2, 0), () => {
    if headline.is_empty() {
      return ui.text("Type a headline. Enter starts the next line, and on the last one files it.")
    }

    if item.passes(headline) {
      ui.label("✓ It fits, and it has every fact.", style: styles.good)
    }

    // A teacher's reason may need more than one row.
    is_spiked = item.spike_on(headline) is not none
    for fault in remarks.faults(item, headline) {
      if is_spiked {
        ui.text("✗ {fault}", style: styles.bad)
      } else {
        ui.label("✗ {fault}", style: styles.bad)
      }
    }

    for advice in remarks.advice(item, headline) { ui.label("! {advice}", style: styles.doubtful) }
  })
}
