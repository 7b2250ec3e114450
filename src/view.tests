import ./design { Design }

test "the screen lists the pieces" {
  var session = ui.Session.new((80, 24))
  app = App.new(Design.sample())
  frame = session.render((edit provider) => with ui.View = edit provider { show(app) })
  expect frame.text().contains(each("Barrel 1", "Cone 2", "Dome 1", "quit"))
}
