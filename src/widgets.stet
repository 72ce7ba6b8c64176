// What the student's screens and the marking screen both show.
import extra/term_ui as ui
import extra/tui { Run, Style }
import ./older_files
import ./story { Fact, Story }
import ./styles
import ./verdicts { Verdict }

pub fn masthead(at_right: Str?) {
  ui.row(gap: 2, padding: (1, 0), style: Style { reverse: true }, () => {
    ui.label("MAKE THE HEADLINE FIT", style: styles.strong)
    if at_right is some(text) { ui.label(text, align: :right, width: :fill) }
  })
}

// Lists each story with its box, and with a last column that the caller fills. Returns the row
// that's selected now.
pub fn story_table(
  title: Str,
  stories: [Story],
  selected: Size,
  last_column: ui.TableColumn,
  last_cell: fn(Size),
) -> Size {
  columns = [
    ui.TableColumn { title: "Story" },
    ui.TableColumn { title: "Box", width: :fixed(18) },
    last_column,
  ]

  var chosen = selected
  ui.panel(title, padding: (1, 0), () => {
    chosen = ui.table_list(
      "stories",
      columns,
      stories.size,
      selected,
      (row, column) => match column {
        0 => ui.label(stories[row].title)
        1 => ui.label(stories[row].box_size())
        else => last_cell(row)
      },
    )
  })

  chosen
}

pub fn verdict_label(verdict: Verdict, width: ui.Length = :auto) {
  (mark, style) = verdict_mark(verdict)
  ui.label("{mark} {verdict.word}", style: style, width: width)
}

table verdict_mark(verdict: Verdict) -> (Str, Style) {
  :sent_back => ("✗", styles.doubtful)
  :passed    => ("✓", styles.good)
  :spiked    => ("✗", styles.bad)
}

pub fn accepted_words(fact: Fact) -> List<Run> {
  spellings = older_files.typable_words(fact)
  [Run { text: "{fact.label}: ", style: styles.strong }, Run { text: spellings.join(", ") }]
}
