// Draws a headline in its box. Each line has two rows: the text as it was typed, and under it the
// same letters as pieces of type, a cell for each half unit, up against the edge of the column.
import unicode
import extra/tui { Frame, Style }
import ./count
import ./desk { Desk }
import ./story { Story }
import ./styles

pub const rows_per_line = 2

// Columns that are kept past the edge, to show the letters that are over.
const overhang = 6

pub fn draw(edit frame: Frame, item: Story, draft: Desk, swap_line: Size?) {
  claim never panics

  headline = draft.headline()
  lines = story.lines(headline)
  (cursor_line, before_cursor) = draft.cursor()

  // A box that's taller than the frame scrolls to the cursor, or to the line of a chosen swap.
  shown = min(max(frame.rows / rows_per_line, 1), item.line_count)
  first = max((swap_line else cursor_line) + 1 - shown, 0)
  for index in first..first + shown {
    row = (index - first) * rows_per_line
    line = lines.get(index) else ""
    draw_text(edit frame, row, item, line, if index == cursor_line { before_cursor } else { none })
    draw_type(edit frame, row + 1, item, line)
  }
}

// A line that's longer than the frame scrolls to the cursor too.
fn draw_text(edit frame: Frame, row: Int, item: Story, line: Str, before_cursor: Str?) {
  tally = "  {tally_for(item, line)}"
  room = frame.columns - tui.display_width(tally)
  cursor = tui.display_width(before_cursor else "")
  scrolled = max(cursor + 1 - room, 0)
  frame.put(-scrolled, row, line, styles.strong)
  frame.put(room, row, tally, if item.fits(line) { styles.good } else { styles.bad })
  if before_cursor is not none { frame.cursor = (cursor - scrolled, row) }
}

fn tally_for(item: Story, line: Str) -> Text {
  claim never panics
  claim result.ends_with("over") == not item.has_room_for(line)
  claim result.ends_with("exact") == (count.exact_halves(line) == item.width_halves)
  claim result.starts_with(
    "{count.written(count.halves(line))} of {count.written(item.width_halves)}, "
  )
  claim if count.exact_halves(line) < item.width_halves {
    result.ends_with(", {count.written(item.width_halves - count.halves(line))} left")
  }

  claim if not item.has_room_for(line) {
    result.ends_with(", {count.written(count.halves(line) - item.width_halves)} over")
  }

  used = count.halves(line)
  spare = item.width_halves - used
  verdict = match spare {
    0 => "exact"
    _ if spare > 0 => "{count.written(spare)} left"
    else => "{count.written(-spare)} over"
  }

  "{count.written(used)} of {count.written(item.width_halves)}, {verdict}"
}

// A column that's too wide for the frame is drawn to a smaller scale, without its letters.
fn draw_type(edit frame: Frame, row: Int, item: Story, line: Str) {
  width = item.width_halves
  halves_per_cell = width.ceil_div(max(frame.columns - overhang, 1))
  edge = width.ceil_div(halves_per_cell)
  frame.put(0, row, "·".repeat(edge), styles.faint)
  frame.put(edge, row, "┃", styles.plain)

  var start = 0, is_shaded = false
  for char in line.chars {
    end = start + count.char_halves(char)
    style = piece_style(end > width, is_shaded and halves_per_cell == 1)
    for half in start..end {
      column = if half < width {
        half / halves_per_cell
      } else {
        edge + 1 + (half - width) / halves_per_cell
      }

      if column >= frame.columns { return }
      is_face = half == start and halves_per_cell == 1 and unicode.char_width(char) == 1
      frame.put(column, row, if is_face { "{char}" } else { " " }, style)
    }

    if end > start { is_shaded = not is_shaded }
    start = end
  }
}

// Neighbors are shaded differently, so that each letter's width can be seen.
table piece_style(is_over: Bool, is_shaded: Bool) -> Style {
  false | false => Style { color: :numbered(253), background: :numbered(16), reverse: true }
  false | true  => Style { color: :numbered(248), background: :numbered(16), reverse: true }
  true  | false => Style { color: :numbered(210), background: :numbered(16), reverse: true }
  true  | true  => Style { color: :numbered(203), background: :numbered(16), reverse: true }
}
