// What the screen shows, and what each key does.
import extra/term_ui as ui
import ./app { App }
import ./count

pub fn show(edit app: App) {
  ui.panel("Headline", height: :fill, () => {
    _ = ui.text_input("line", edit app.line)
    ui.label("Count: {count.written(count.halves(app.line))}")
  })

  if ui.is_pressed(:escape, help: "quit") { ui.quit() }
  ui.key_help()
}
