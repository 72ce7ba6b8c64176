// The desk while its hints are open. They take the story's place, so that the box stays in view.
import extra/term_ui as ui
import extra/tui { Run }
import ./app { App }
import ./count
import ./desk_view
import ./hints { Hint }
import ./story
import ./styles
import ./type_box
import ./widgets

const border_rows = 2
const scroll_bar_columns = 2

// This has room for two headings, and two rows under each.
const min_hint_rows = 6 + border_rows

// Hints are wrapped here, and not by their widgets, so that it's known whether they all fit.
type Rows = List<List<Run>>

pub fn show(edit app: App, selected: Size) {
  swaps = app.desk().swaps(app.story())
  ui.with_size((_, rows) => {
    ui.panel("Hints", height: :fill, padding: (1, 0), () => {
      ui.with_size((columns, room) => {
        contents(edit app, swaps, selected, max(columns - scroll_bar_columns, 0), room)
      })

      if ui.is_pressed(:escape, help: "back") or ui.is_pressed(:tab) { app.close_dialog() }
    })

    // The story has no rows, and is only here so that it keeps its place.
    desk_view.story_panel(app.story(), app.desk().headline(), :fixed(0))

    // The box has all that the hints can spare. If it's still too tall, it follows the chosen swap.
    spare = rows - min_hint_rows - border_rows
    shown = (spare / type_box.rows_per_line).clamp(1, app.story().line_count)
    desk_view.headline_panel(app, shown, swaps.get(selected)?.line)
    if spare - shown * type_box.rows_per_line >= desk_view.remark_rows {
      desk_view.remarks_area(app.story(), app.desk().headline())
    }
  })
}

fn contents(edit app: App, swaps: [Hint], selected: Size, columns: Size, room: Size) {
  item = app.story()
  headline = app.desk().headline()
  is_over = story.lines(headline).any(line => not item.fits(line))
  swap_rows = swaps.map(hint => tui.wrap(described(hint), columns))
  word_rows =
    item.missing_facts(headline).flat_map(fact => tui.wrap(widgets.accepted_words(fact), columns))

  // Each list has half of the room under the headings, and any that the other doesn't need.
  free = max(room - Int(is_over) - Int(not word_rows.is_empty()), 0)
  swap_room = min(swap_rows.sum(rows => rows.size), max(free - word_rows.size, free.ceil_div(2)))
  word_room = free - swap_room
  if word_rows.size > word_room {
    // These come before the list of swaps, which would take the same keys.
    if ui.is_pressed(:page_down) { ui.scroll_by("words", word_room) }
    if ui.is_pressed(:page_up) { ui.scroll_by("words", -word_room) }
  }

  ui.column(height: :fill, gap: Int(word_rows.size < word_room), () => {
    if not swaps.is_empty() {
      swap_list(edit app, swap_rows, selected, swap_room)
    } else if is_over {
      // A swap that reads badly is withheld, so this can't say that none would fit.
      or_move = if app.story().line_count > 1 { ", or move one to another line" } else { "" }
      ui.text("There's no swap to offer. Cut a word{or_move}.")
    } else if word_rows.is_empty() and app.story().spike_on(headline) is not none {
      ui.text("This headline is spiked, so write another.")
    } else if word_rows.is_empty() {
      ui.text("This headline needs no hints.")
    }

    if not word_rows.is_empty() { word_list(word_rows, word_room, swaps.is_empty()) }
  })
}

fn described(hint: Hint) -> List<Run> {
  counted = count.written(count.halves(story.lines(hint.headline)[hint.line]))
  [Run { text: "Line {hint.line + 1}: {hint.from} → {hint.to} (the line counts {counted})" }]
}

fn swap_list(edit app: App, swaps: [Rows], selected: Size, room: Size) {
  ui.column(() => {
    has_more = swaps.sum(rows => rows.size) > room
    heading("Each of these makes its line fit, and keeps your facts.", has_more, "Up, Down")
    chosen = ui.list(
      "swaps",
      swaps.size,
      selected,
      takes_focus: false,
      height: :fixed(room),
      at => {
        for row in swaps[at] { ui.styled_text(row, wraps: false) }
      },
    )

    if chosen != selected { app.select_swap(chosen) }
    if ui.is_pressed(:enter, help: "swap") { app.make_swap(chosen) }
  })
}

fn word_list(rows: Rows, room: Size, takes_focus: Bool) {
  ui.column(() => {
    heading("Words that would give a missing fact", rows.size > room, "Page Up, Page Down")
    ui.scroll_list("words", rows.size, takes_focus: takes_focus, height: :fixed(room), at => {
      ui.styled_text(rows[at], wraps: false)
    })
  })
}

fn heading(title: Str, has_more: Bool, keys: Str) {
  ui.row(gap: 1, () => {
    ui.label(title, style: styles.faint, width: :fill)
    if has_more { ui.label("{keys} for more", style: styles.doubtful) }
  })
}
