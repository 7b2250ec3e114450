// What the screen shows, and what each key does.
import io
import extra/term_ui as ui
import extra/tui { Key, Mods, Style }
import ./app { App }
import ./design { Sheet }
import ./drawings { Lens }
import ./export { Destination }
import ./field { Field }
import ./jacket { Flag }
import ./measure { Mm }
import ./parts
import ./tables
import ./typing { TypedNumber }

const help_text: Str = embed "help.txt"
const no_pattern = "It has no pattern until it's mended."
const question_rows = 12
const sidebar_width = 29
const steps: [Mm; 4] = [10, 1, 0.1, 100]
const warning_style = Style { color: :red, bold: true }

const add_keys: [(Char, parts.Kind); 4] = [('b', :barrel), ('c', :cone), ('d', :dome), ('p', :pipe)]

pub table Page | key: Key   | hint: Str {
  drawing      | :escape    | "↑↓←→ edit  b c d p add  f fit  t tables  e export"
  close_up     | :char('z') | "+ - zoom  ↑↓←→ move  Esc back"
  tables       | :char('t') | "↑↓ PgUp PgDn scroll  Esc back"
  joints       | :char('j') | "↑↓ PgUp PgDn scroll  Esc back"
  help         | :char('?') | "↑↓ PgUp PgDn scroll  Esc back"
}

pub data Screen {
  app: App,
  destination: Destination,
  is_confirming_export: Bool = false,
  page: Page = :drawing,
  lens: Lens = Lens {},
  step: Size = 0,  // Which of `steps` an arrow moves by.
  typed: TypedNumber = TypedNumber(),
  notice: Text = "",  // The answer to the last key.
  save_error: Text = "",
}

// Any command dismisses the notice.
fn Screen.command(edit self, key: Key, mods: Mods = :plain) -> Bool {
  if not ui.is_pressed(key, mods) { return false }
  @notice.clear()
  true
}

pub fn show(edit screen: Screen) {
  // A piece that's too large, or cut through, is exported only in answer to a y.
  claim before export.save(_, _, allows_warnings) {
    if allows_warnings {
      last ui.is_pressed(key, _, _) returned true and key is :char('y')
    }
  }

  match screen.page {
    :drawing => drawing_page(edit screen)
    :close_up => close_up_page(edit screen)
    :tables => tables_page(screen.app)
    :joints => text_page("Joints", tables.summary(screen.app.jacket))
    :help => text_page("Keys", help_text)
  }

  status_line(screen)
  if screen.typed.is_begun() {
    ui.label(typing.hint)
  } else {
    ui.label("Tab piece  {screen.page.hint}  ? help  q quit", style: Style { dim: true })
  }

  for page in Page.all {
    if screen.command(page.key) {
      screen.page = if page == screen.page { :drawing } else { page }
    }
  }

  if screen.command(:tab) { screen.app.step_piece(1) }
  if screen.command(:tab, :shift) { screen.app.step_piece(-1) }
  if screen.command(:char('e')) { screen.export(allows_warnings: false) }
  if screen.command(:char('q')) { ui.quit() }
  if screen.is_confirming_export { export_dialog(edit screen) }
}

fn Screen.export(edit self, allows_warnings: Bool) {
  export.save(@app.jacket.value, @destination, allows_warnings) catch e {
    match e {
      export.Refusal(:has_warnings) => @is_confirming_export = true
      export.Refusal(:has_faults) => {
        @notice = "Not exported: {@app.jacket.describe(@app.jacket.faults[0])}."
      }
      export.InTheWay(file) => {
        @notice = "Not exported: {file.name} isn't an export, so move it or use --out."
      }
      io.Error(problem) => @notice = "The export failed, so don't cut from its files: {problem}"
    }

    return
  }

  files = "{@destination.folder.display()}/{@destination.name}"
  @notice = "Exported {files}.svg and {files}.txt."
}

// It names every kind of warning, since a long list shows only some of them at first.
fn question_title(flags: [Flag], sheet: Sheet) -> Text {
  if not flags.any(flag => flag.kind is :too_large) { return "Cut through by a hole" }
  title = "Too large for a sheet of {measure.brief(sheet.length)} x {measure.brief(sheet.width)} mm"
  if flags.any(flag => flag.kind is :cut_through) { "{title}, and cut through" } else { title }
}

fn export_dialog(edit screen: Screen) {
  flags = screen.app.jacket.flags()
  ui.dialog("export", question_title(flags, screen.app.design().sheet), width: :fixed(76), () => {
    ui.key_help()
    if flags.size > question_rows {
      ui.label("↑↓ PgUp PgDn scroll through all {flags.size} flags")
    }

    ui.separator()
    ui.scroll_list("flags", flags.size, height: :fixed(min(flags.size, question_rows)), index => {
      ui.label(screen.app.jacket.describe(flags[index]), style: warning_style)
    })

    if ui.is_pressed(:char('y'), help: "export anyway") {
      screen.is_confirming_export = false
      screen.export(allows_warnings: true)
    }

    if ui.is_pressed(:char('n'), help: "go back") or ui.is_pressed(:escape) {
      screen.is_confirming_export = false
    }
  })
}

fn drawing_page(edit screen: Screen) {
  ui.row(height: :fill, () => {
    ui.column(width: :fixed(sidebar_width), () => {
      piece_list(screen.app)
      field_panel(screen)
    })

    ui.column(width: :fill, () => {
      ui.panel("Side view, front at left", height: :fill, () => {
        ui.canvas(
          (edit frame) => drawings.side_view(
            edit frame,
            screen.app.design(),
            screen.app.selected.part,
          )
        )
      })

      pattern_panel(screen.app, Lens {}, false)
    })
  })

  part_keys(edit screen)
  field_keys(edit screen) catch refusal {
    screen.notice = "{field.label(screen.app.field)} {refusal.message}."
  }
}

fn close_up_page(edit screen: Screen) {
  pattern_panel(screen.app, screen.lens, true)
  if screen.command(:char('+')) or screen.command(:char('=')) { screen.lens.magnify(2.0) }
  if screen.command(:char('-')) { screen.lens.magnify(0.5) }
  if screen.command(:left) { screen.lens.pan(-1.0, 0.0) }
  if screen.command(:right) { screen.lens.pan(1.0, 0.0) }
  if screen.command(:up) { screen.lens.pan(0.0, -1.0) }
  if screen.command(:down) { screen.lens.pan(0.0, 1.0) }
}

fn tables_page(app: App) {
  title = "Tables for {app.design().piece_name(app.selected)}"
  piece = app.jacket.piece(app.selected) else return text_page(title, no_pattern)
  text_page(title, tables.for_piece(app.jacket, piece))
}

fn text_page(title: Str, text: Str) {
  lines = text.lines()
  ui.panel(title, padding: (1, 0), () => ui.with_size((columns, _) => {
    ui.scroll_list(title, lines.size, index => ui.text(folded(lines[index], columns)))
  }))
}

// A long flag breaks at its colon, so that the amount stays with the words that explain it.
fn folded(line: Str, columns: Size) -> Text {
  if line.char_count() < columns { line } else { line.replace(": ", ":\n  ") }
}

fn part_keys(edit screen: Screen) {
  for (letter, kind) in add_keys {
    if screen.command(:char(letter)) { screen.app.add(kind) }
  }

  if screen.command(:char('x')) {
    screen.app.remove() catch _ { screen.notice = "A boiler needs at least one section." }
  }

  if screen.command(:char('f')) { screen.fit() }
  if screen.command(:char('u')) { screen.app.undo() }
  if screen.command(:char('r')) { screen.app.redo() }
}

fn Screen.fit(edit self) {
  part = @app.selected.part
  (name, had) = (@app.design().name_of(part), @app.design().panel_count(part))
  count = @app.fit() catch reason {
    @notice = match reason {
      :upright => "{name} is an upright, which stays in one piece."
      :no_count =>
        "No count fits {name}: at each from 1 to {measure.max_panels}, a panel is too large, "
          + "lacks room for its overlap or lies in a hole."
    }

    return
  }

  when = if count == had { "already" } else { "now" }
  @notice = "{name} {when} has {count.with_noun("panel", "panels")}, the fewest that fit."
}

fn field_keys(edit screen: Screen) {
  if screen.command(:up) { screen.app.step_field(-1) }
  if screen.command(:down) { screen.app.step_field(1) }
  if screen.command(:char('s')) { screen.step = (screen.step + 1) % steps.size }
  if screen.command(:left) { screen.app.nudge(-steps[screen.step]) }
  if screen.command(:right) { screen.app.nudge(steps[screen.step]) }

  if screen.typed.read_keys() is some(entered) {
    screen.notice.clear()
    number = measure.read(entered)
      else fail field.Refusal { message: "needs a number, with up to 2 decimals" }
    screen.app.set(number)
  }
}

table verdict_for(is_at_fault: Bool, is_too_large: Bool, is_cut_through: Bool) -> Str {
  true  | _     | _     => "! FAULT"
  false | true  | true  => "! TOO LARGE, CUT"
  false | true  | false => "! TOO LARGE"
  false | false | true  => "! CUT THROUGH"
  false | false | false => ""
}

// The arrows belong to the fields, so this isn't a `ui.list`.
fn piece_list(app: App) {
  all = app.design().pieces()
  selected = all.find(app.selected) else panic("what's selected is in the design")
  flags = app.jacket.flags()
  ui.panel("Piece {selected + 1} of {all.size}", height: :fill, () => ui.with_size((_, rows) => {
    first = min(max(selected - rows / 2, 0), max(all.size - rows, 0))
    for piece in all[first..].first_items(rows) {
      kinds = flags.filter(flag => flag.shows_with(piece)).map(flag => flag.kind)
      verdict = verdict_for(kinds.has(:fault), kinds.has(:too_large), kinds.has(:cut_through))
      style = Style {
        color: if verdict.is_empty() { :usual } else { :red },
        reverse: piece == app.selected,
      }

      pair(app.design().piece_name(piece), verdict, style)
    }
  }))
}

fn field_panel(screen: Screen) {
  app = screen.app
  part = app.selected.part
  ui.panel("{app.design().name_of(part)}, step {measure.brief(steps[screen.step])}", () => {
    for shown in field.part_fields(app.design(), part) { field_row(screen, shown) }
    ui.separator()
    for shown in field.job_fields { field_row(screen, shown) }
  })
}

fn field_row(screen: Screen, shown: Field) {
  is_selected = shown == screen.app.field
  is_typing = is_selected and screen.typed.is_begun()
  value = if is_typing { "{screen.typed.text}_" } else { shown.show(screen.app.design()) }
  pair(field.label(shown), value, Style { reverse: is_selected })
}

fn pair(left: Str, right: Str, style: Style) {
  ui.row(() => {
    ui.label(left, style: style)
    ui.label(right, style: style, align: :right, width: :fill)
  })
}

fn pattern_panel(app: App, lens: Lens, shows_marks: Bool) {
  piece = app.jacket.piece(app.selected)
    else return ui.panel(app.design().piece_name(app.selected), height: :fill, () => {
      ui.text(no_pattern)
    })

  ui.panel("{piece.name}, flat: {piece.blank_size()} mm", height: :fill, () => {
    ui.canvas((edit frame) => drawings.flat_view(edit frame, piece, lens, shows_marks))
  })
}

// Of several flags, it shows one that's on the selected piece.
fn status_line(screen: Screen) {
  if not screen.save_error.is_empty() { ui.text(screen.save_error, style: warning_style) }
  if not screen.notice.is_empty() { return ui.text(screen.notice, style: Style { bold: true }) }

  jacket = screen.app.jacket
  flags = jacket.flags()
  flag = flags.min_by(other => not other.shows_with(screen.app.selected)) else {
    tolerance = measure.brief(jacket.design.tolerance)
    return ui.label(
      "Every piece fits the sheet, and edges agree within {tolerance} mm.",
      style: Style { color: :green },
    )
  }

  more = if flags.size > 1 { " (+{flags.size - 1} more)" } else { "" }
  ui.text("{jacket.describe(flag)}.{more}", style: warning_style)
}
