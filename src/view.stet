// What the screen shows, and what each key does.
import extra/term_ui as ui
import ./app { App }
import ./drawings { Lens }

pub fn show(app: App) {
  ui.panel("Side view, front at left", height: :fill, () => {
    ui.canvas((edit frame) => drawings.side_view(edit frame, app.design(), app.part))
  })

  pattern_panel(app, Lens {}, false)
  if ui.is_pressed(:char('q'), help: "quit") { ui.quit() }
  ui.key_help()
}

fn pattern_panel(app: App, lens: Lens, shows_marks: Bool) {
  piece = app.jacket.piece(app.part)
    else return ui.panel(app.design().name_of(app.part), height: :fill, () => {
      ui.text("It has no pattern until it's mended.")
    })

  ui.panel(
    "{piece.name}, flat: {piece.blank.across} x {piece.blank.down} mm",
    height: :fill,
    () => {
      ui.canvas((edit frame) => drawings.flat_view(edit frame, piece, lens, shows_marks))
    },
  )
}
