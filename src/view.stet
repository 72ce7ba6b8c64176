// What the screen shows, and what each key does.
//
// A view runs again after every key, so it changes the state only inside a handler.
import extra/term_ui as ui
import ./app { App }
import ./desk_view
import ./dialogs
import ./story { Story }
import ./styles

const story_columns = [
  ui.TableColumn { title: "Story" },
  ui.TableColumn { title: "Box", width: :fixed(18) },
]

pub fn show(edit app: App) {
  ui.label(" MAKE THE HEADLINE FIT", style: styles.strong)
  match app.screen {
    :choosing => story_list(edit app)
    :writing => desk_view.show(edit app)
    :hints(selected) => {
      desk_view.show(edit app)
      dialogs.hint_box(edit app, selected)
    }
    :widths => {
      desk_view.show(edit app)
      dialogs.width_table(edit app)
    }
  }

  ui.key_help()
}

fn story_list(edit app: App) {
  ui.panel("Choose a story", padding: (1, 0), () => {
    app.select(
      ui.table_list("stories", story_columns, app.stories.size, app.selected, (row, column) => {
        ui.label(story_cell(app.stories[row], column))
      })
    )
  })

  if ui.is_pressed(:enter, help: "write") { app.open_story() }
  if ui.is_pressed(:char('q'), help: "quit") { ui.quit() }
}

fn story_cell(item: Story, column: Size) -> Text {
  if column == 0 { item.title } else { item.box_size() }
}
