// The state of the editor, and what the fitter can do to it. It knows nothing of keys or files.
import ./design { Design, PieceId }
import ./field { Field }
import ./fitting
import ./jacket { Jacket }
import ./measure { Mm, PanelCount }
import ./parts

type Version { design: Design, selected: PieceId }

// The screen copies this at each key, so what's large is Frozen. The only design is the one inside
// the jacket, so the patterns can't be out of date.
pub type App {
  pub readonly jacket: Frozen<Jacket>,
  pub readonly selected: PieceId = PieceId { part: :section(0) },
  pub readonly field: Field = :length(0),
  past: List<Frozen<Version>> = [],
  future: List<Frozen<Version>> = [],
}
  // What's shown and exported is what unrolling the design now would give.
  claim identical(@jacket.value, Jacket(@jacket.design))

pub fn App.new(take design: Design) -> App { App { jacket: Frozen.of(Jacket(design)) } }

pub fn App.design(self) -> read Design { @jacket.design }

// The selected part's measurements, and then those of the whole job.
pub fn App.fields(self) -> List<Field> {
  field.part_fields(@design(), @selected.part) + field.job_fields
}

// The item that's `step` away from `current`, going round at the ends.
fn cycle<T: Equal + Copy>(items: [T], current: T, step: Int) -> T {
  at = items.find(current) else panic("what's selected is in the design")
  items[(at + step).floor_mod(items.size)]
}

pub fn App.step_piece(edit self, step: Int) { @select(cycle(@design().pieces(), @selected, step)) }

pub fn App.step_field(edit self, step: Int) { @field = cycle(@fields(), @field, step) }

// If the section no longer has that panel, this selects its last.
fn App.select(edit self, piece: PieceId) {
  @selected = PieceId { ..piece, panel: min(piece.panel, @design().panel_count(piece.part) - 1) }
  if not @fields().has(@field) { @field = @fields()[0] }
}

fn App.version(self) -> Frozen<Version> {
  Frozen.of(Version { design: @design(), selected: @selected })
}

fn App.restore(edit self, take design: Design, selected: PieceId) {
  @jacket = Frozen.of(Jacket(design))
  @select(selected)
}

fn App.change_to(edit self, take design: Design, selected: PieceId) {
  if design == @design() { return }
  @past.push(@version())
  @future.clear()
  @restore(design, selected)
}

pub fn App.set(edit self, number: Mm) {
  var design = copy @design()
  @field.set(edit design, number)
  @change_to(design, @selected)
}

pub fn App.nudge(edit self, step: Mm) {
  var design = copy @design()
  @field.nudge(edit design, step)
  @change_to(design, @selected)
}

pub type NoFit = upright | no_count

// Gives the selected section the fewest panels that will do, and returns their count.
pub fn App.fit(edit self) -> PanelCount {
  // It changes nothing but that count, and leaves no flag on any of the section's panels.
  claim if fails { @design() == (old self).design() }
  claim if succeeds {
    (old @selected).part is :section(at)
      and @design() == (old self).design().with_panels(at, result)
      and fitting.has_sound_panels(@jacket.value, at)
  }

  // That's the fewest that will do, and it gives up only if there's none.
  claim if (old @selected).part is :section(at)
      and fitting.fewest_panels((old self).design(), at) is some(fewest) {
    succeeds and result == fewest
  }

  :section(index) = @selected.part else fail NoFit.upright
  count = fitting.fewest_panels(@design(), index) else fail NoFit.no_count
  @change_to(@design().with_panels(index, count), @selected)
  count
}

pub fn App.add(edit self, kind: parts.Kind) {
  var design = copy @design()
  added = parts.add(edit design, kind, @selected.part)
  @change_to(design, PieceId { part: added })
  @field = @fields()[0]
}

pub fn App.remove(edit self) {
  var design = copy @design()
  part = @selected.part
  parts.remove(edit design, part)
  previous = if part == :section(0) { part } else { cycle(@design().parts(), part, -1) }
  @change_to(design, PieceId { part: previous })
}

pub fn App.undo(edit self) {
  earlier = @past.pop() else return
  @future.push(@version())
  @restore(earlier.design, earlier.selected)
}

pub fn App.redo(edit self) {
  later = @future.pop() else return
  @past.push(@version())
  @restore(later.design, later.selected)
}
