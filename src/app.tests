fn names(app: App) -> List<Text> { app.jacket.pieces.map(piece => piece.name) }

test "a section goes behind the selected one, and takes its diameter" {
  var app = App(Design.sample())
  app.add(:cone)
  expect names(app) == ["Barrel 1", "Cone 2", "Cone 3", "Dome 1"]
    and app.selected.part == :section(1)
  expect [1, 2, 3].map(ring => app.design().ring_diameter(ring)) == [640, 736, 760]
}

test "a new upright finds room for itself" {
  var app = App(Design.sample())
  for kind in [parts.Kind.pipe, :dome, :pipe] { app.add(kind) }
  expect app.jacket.pieces.size == 6 and app.jacket.faults.is_empty()
}

test "removing the first section leaves the others their size, and the last can't be removed" {
  var app = App(Design.sample())
  app.remove()
  app.add(:barrel)
  app.step_piece(-1)
  app.remove()
  expect names(app) == ["Barrel 1", "Dome 1"] and app.design().front_diameter == 760
  expect app.remove() fails parts.OnlySection {}
}

fn in_panels() -> Design {
  var design = Design.sample()
  (design.sections[0].panels, design.sections[1].panels) = (3, 2)
  design
}

fn selected_name(app: App) -> Text { app.design().piece_name(app.selected) }

test "each panel is selected in turn, and has its section's measurements" {
  var app = App(in_panels())
  app.step_field(2)
  for name in ["Barrel 1a", "Barrel 1b", "Barrel 1c", "Cone 2a", "Cone 2b", "Dome 1", "Barrel 1a"] {
    expect selected_name(app) == name and app.jacket.piece(app.selected)?.name == name
    if name is "Barrel 1b" | "Barrel 1c" { expect app.field == :section_seam(0) }
    app.step_piece(1)
  }
}

test "adding and removing act on the whole section, and a new one has one panel" {
  var app = App(in_panels())
  app.step_piece(each(0, 1, 2))
  app.add(:barrel)
  expect app.design().sections.map(section => section.panels) == [3, 1, 2]
  expect selected_name(app) == "Barrel 2"
  app.undo()
  app.remove()
  expect app.design().sections == [in_panels().sections[1]] and selected_name(app) == "Cone 1a"
}

test "if the selected panel goes, the last is selected, until that's undone" {
  var app = App(in_panels())
  app.step_piece(2)
  app.step_field(3)
  app.nudge(-10)
  expect selected_name(app) == "Barrel 1b" and app.field == :panels(0)
  app.undo()
  expect selected_name(app) == "Barrel 1c"
}

type Action =
  | step_piece(i8)
  | step_field(i8)
  | nudge(i8)
  | set(Mm)
  | add(parts.Kind)
  | remove
  | fit
  | undo
  | redo

fn App.act(edit self, action: Action) {
  match action {
    :step_piece(step) => @step_piece(step)
    :step_field(step) => @step_field(step)
    :nudge(step) => @nudge(Mm.units(Int(step) * 100))
    :set(number) => @set(number)
    :add(kind) => @add(kind)
    :remove => @remove()
    :fit => _ = @fit()
    :undo => @undo()
    :redo => @redo()
  }
}

test "whatever is done, the selection exists, and it can all be undone" (actions: [Action; 12]) {
  start = each(Design.sample(), in_panels())
  var app = App(start)
  for action in actions {
    before = copy app.design()
    app.act(action) catch _ { expect app.design() == before }
    expect app.design().pieces().has(app.selected) and app.fields().has(app.field)
  }

  (latest, changes) = (copy app.design(), app.past.size)
  for _ in 0..changes { app.undo() }
  expect app.design() == start
  for _ in 0..changes { app.redo() }
  expect app.jacket.value == Jacket(latest)
}

test "undo and redo agree with a plain list of designs" (actions: [Action; 12]) {
  var app = App(Design.sample()), history: List<Design> = [Design.sample()], at = 0
  for action in actions {
    _ = app.act(action) catch _ {}
    match action {
      :undo => at = max(at - 1, 0)
      :redo => at = min(at + 1, history.size - 1)
      :step_piece(_) | :step_field(_) => {}
      :nudge(_) | :set(_) | :add(_) | :remove | :fit => if app.design() != history[at] {
        at += 1
        history.truncate(at)
        history.push(app.design())
      }
    }

    expect app.design() == history[at]
  }
}

test "removing a section behind the first takes just that one" {
  var app = App(Design.sample())
  app.step_piece(1)
  app.remove()
  expect app.design() == Design { ..Design.sample(), sections: [Design.sample().sections[0]] }
}

test "removing a cone changes the diameter behind it, and not in front" {
  var app = App(Design.sample())
  app.add(:cone)
  app.add(:barrel)
  app.step_piece(-1)
  app.remove()
  expect [0, 1, 2, 3].map(ring => app.design().ring_diameter(ring)) == [640, 640, 640, 760]
}

test "removing the section behind a cone at the front leaves that cone alone" {
  cone = Design.sample().sections[1]
  var app = App(Design { front_diameter: 640, sections: [cone] })
  app.add(:barrel)
  app.remove()
  expect app.design() == Design { front_diameter: 640, sections: [cone] }
}
