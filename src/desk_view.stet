// The screen on which a headline is written: the story and its facts, and the box.
import extra/term_ui as ui
import extra/tui { Run }
import ./app { App }
import ./story { Story }
import ./styles
import ./type_box
import ./words

// A taller box scrolls, so that the story stays in sight.
const max_lines_shown = 4

pub fn show(edit app: App) {
  story_panel(app.story(), app.desk().headline())
  headline_panel(app)

  if ui.is_pressed(:escape, help: "stories") { app.close_story() }
  ui.on_event(event => app.edit_headline(event))
}

fn story_panel(item: Story, headline: Str) {
  ui.panel(item.title, height: :fill, padding: (1, 0), () => {
    ui.scroll("story", takes_focus: false, () => ui.row(gap: 2, () => {
      ui.text(item.text, width: :weighted(3))
      ui.column(width: :weighted(2), () => fact_list(item, headline))
    }))
  })
}

fn fact_list(item: Story, headline: Str) {
  ui.label("The headline must say", style: styles.faint)
  found = words.read(headline)
  for fact in item.facts {
    if fact.term_in(found) is some(term) {
      ui.styled_text([
        Run { text: "[✓] {fact.label}:", style: styles.good },
        Run { text: " {term.text}", style: styles.faint },
      ])
    } else {
      ui.text("[ ] {fact.label}")
    }
  }
}

fn headline_panel(app: App) {
  item = app.story()
  rows = min(item.line_count, max_lines_shown) * type_box.rows_per_line
  ui.panel("Headline: {item.box_size()}", height: :fixed(rows + 2), padding: (1, 0), () => {
    ui.canvas((edit frame) => type_box.draw(edit frame, item, app.desk()))
  })
}
