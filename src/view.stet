// What the screen shows, and what each key does.
//
// A view runs again after every key, so it changes the state only inside a handler.
import extra/term_ui as ui
import ./app { App }
import ./desk_view
import ./dialogs
import ./hint_view
import ./widgets

const result_column = ui.TableColumn { title: "Result", width: :fixed(12) }

const welcome = "You're on the copy desk. Each story comes with a box that won't stretch, and a "
  + "few facts that its headline has to give. Letters aren't all the same size: an i counts ½, an "
  + "n counts 1, and a W counts 2."

pub fn show(edit app: App) {
  widgets.masthead(score(app))
  match app.screen {
    :signing_in => name_form(edit app)
    :choosing => story_list(edit app)
    :hints(selected) => hint_view.show(edit app, selected)
    :writing | :widths | :filed(_) | :not_filed(_) => {
      desk_view.show(edit app)
      dialogs.show(edit app)
    }
  }

  ui.key_help()
}

fn score(app: App) -> Text? {
  if app.screen is :signing_in { return none }
  "{app.student}: {app.passed_count()} of {app.stories.size} passed"
}

fn name_form(edit app: App) {
  ui.column(height: :fill, gap: 1, padding: (2, 1), () => {
    ui.text(welcome)
    ui.panel("Type your name, and press Enter", padding: (1, 0), () => {
      if ui.text_input("name", edit app.typed_name) { app.sign_in() }
    })
  })

  if ui.is_pressed(:escape, help: "quit") { ui.quit() }
}

fn story_list(edit app: App) {
  selected = widgets.story_table(
    "Choose a story",
    app.stories,
    app.selected,
    result_column,
    row => {
      if app.progress(row) is :tried(verdict) { widgets.verdict_label(verdict) }
    },
  )

  app.select(selected)
  if ui.is_pressed(:enter, help: "write") { app.open_story() }
  if ui.is_pressed(:char('q'), help: "quit") { ui.quit() }
}
