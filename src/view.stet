// What the screen shows, and what each key does.
//
// A view runs again after every key, so it changes the state only inside a handler.
import extra/term_ui as ui
import extra/tui { Style }
import ./app { App }
import ./desk_view
import ./dialogs
import ./hint_view
import ./styles
import ./verdicts { Verdict }

const story_columns = [
  ui.TableColumn { title: "Story" },
  ui.TableColumn { title: "Box", width: :fixed(18) },
  ui.TableColumn { title: "Result", width: :fixed(12) },
]

const welcome = "You're on the copy desk. Each story comes with a box that won't stretch, and a "
  + "few facts that its headline has to give. Letters aren't all the same size: an i counts ½, an "
  + "n counts 1, and a W counts 2."

pub fn show(edit app: App) {
  masthead(app)
  match app.screen {
    :signing_in => name_form(edit app)
    :choosing => story_list(edit app)
    :hints(selected) => hint_view.show(edit app, selected)
    :writing | :widths | :filed(_) | :not_filed(_) => {
      desk_view.show(edit app)
      dialogs.show(edit app)
    }
  }

  ui.key_help()
}

fn masthead(app: App) {
  ui.row(gap: 2, padding: (1, 0), style: Style { reverse: true }, () => {
    ui.label("MAKE THE HEADLINE FIT", style: styles.strong)
    if app.screen is :signing_in { return }
    progress = "{app.student}: {app.passed_count()} of {app.stories.size} passed"
    ui.label(progress, align: :right, width: :fill)
  })
}

fn name_form(edit app: App) {
  ui.column(height: :fill, gap: 1, padding: (2, 1), () => {
    ui.text(welcome)
    ui.panel("Type your name, and press Enter", padding: (1, 0), () => {
      if ui.text_input("name", edit app.typed_name) { app.sign_in() }
    })
  })

  if ui.is_pressed(:escape, help: "quit") { ui.quit() }
}

fn story_list(edit app: App) {
  ui.panel("Choose a story", padding: (1, 0), () => {
    selected = ui.table_list(
      "stories",
      story_columns,
      app.stories.size,
      app.selected,
      (row, column) => { story_cell(app, row, column) },
    )

    app.select(selected)
  })

  if ui.is_pressed(:enter, help: "write") { app.open_story() }
  if ui.is_pressed(:char('q'), help: "quit") { ui.quit() }
}

fn story_cell(app: App, row: Size, column: Size) {
  match column {
    0 => ui.label(app.stories[row].title)
    1 => ui.label(app.stories[row].box_size())
    else => if app.standing(row) is :tried(verdict) { verdict_label(verdict) }
  }
}

pub fn verdict_label(verdict: Verdict, width: ui.Length = :auto) {
  (mark, style) = verdict_mark(verdict)
  ui.label("{mark} {verdict.word}", style: style, width: width)
}

table verdict_mark(verdict: Verdict) -> (Str, Style) {
  :sent_back => ("✗", styles.doubtful)
  :passed    => ("✓", styles.good)
  :spiked    => ("✗", styles.bad)
}
