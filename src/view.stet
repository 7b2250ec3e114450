// What the screen shows, and what each key does.
import extra/term_ui as ui
import ./app { App }

pub fn show(app: App) {
  ui.panel("Pieces", height: :fill, () => {
    for part in app.design().parts() { ui.label(app.design().name_of(part)) }
  })

  if ui.is_pressed(:char('q'), help: "quit") { ui.quit() }
  ui.key_help()
}
