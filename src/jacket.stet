// The whole jacket, unrolled: a pattern for each part of a design, and the joints between them.
import ./design { Design, Part }
import ./joint { Joint, Layout }
import ./measure { Tolerance }
import ./panel { Panel }
import ./pattern { Line, Piece }
import ./ring
import ./saddle
import ./tube { Flaw, Tube }

// Something wrong with a part. The message follows the part's name.
pub data Flag { part: Part, message: Text }

pub type Jacket {
  pub readonly design: Design,
  pub readonly pieces: List<Piece>,
  pub readonly joints: List<Joint>,
  pub readonly faults: List<Flag>,  // What would spoil the jacket, on a sheet of any size.
}
  // Edges that differ by more than the tolerance are always reported.
  claim if @faults.is_empty() { edges_agree(@joints, @design.tolerance) }
  // So is an upright that runs past an end, or into any other.
  claim if @faults.is_empty() {
    every index in 0..@design.uprights.size { has_room(@design, index) }
  }

pub spec fn has_room(design: Design, index: Size) -> Bool {
  upright = design.uprights.get(index) else return false
  upright.is_between_ends(design.length())
    and every other in design.uprights[..index] { not other.clashes(upright) }
}

pub spec fn edges_agree(joints: [Joint], tolerance: Tolerance) -> Bool {
  every meeting in joints {
    -tolerance <= meeting.lengths.0 - meeting.lengths.1 <= tolerance
  }
}

// What has been laid out so far. Marks are numbered through the whole jacket.
type Draft {
  lines: Map<Part, List<Line>> = Map(),
  joints: List<Joint> = [],
  faults: List<Flag> = [],
  next_mark: Int = 1,
}

fn Draft.add(edit self, take layout: Layout) {
  for line in take layout.lines { @lines.get_or_insert(line.part, []).push(line) }
  @joints.push(layout.joint)
  @next_mark += layout.mark_count
}

fn Draft.add_sections(edit self, design: Design, panels: [Panel]) {
  for index in 0..=panels.size {
    @add(joint.refine(design.tolerance, count => ring.lay_out(panels, index, count, @next_mark)))
  }

  for sheet in panels {
    some([front, rear]) = @lines.get(sheet.part) else panic("a section lies between two rings")
    @add(sheet.seam(first_mark(front), first_mark(rear)).lay_out(sheet.part, sheet.name, 0))
    if sheet.is_overlap_too_long {
      @faults.push(Flag { part: sheet.part, message: Flaw.overlap_too_long.message })
    }
  }
}

fn Draft.add_upright(edit self, design: Design, index: Size, panels: [Panel]) {
  claim if @faults.is_empty() { (old @faults).is_empty() and has_room(design, index) }

  upright = Tube(design, index, panels) catch flaw {
    return @faults.push(Flag { part: :upright(index), message: flaw.message })
  }

  if design.uprights[..index].find_where(other => other.clashes(design.uprights[index]))
      is some(hit) {
    @faults.push(Flag { part: upright.part, message: "runs into {design.name_of(:upright(hit))}" })
  }

  foot_mark = @next_mark
  @add(joint.refine(design.tolerance, count => saddle.lay_out(upright, count, foot_mark)))
  @add(upright.lay_out_seam(foot_mark, @next_mark))
}

fn first_mark(edge: Line) -> Int {
  :mark(number) = edge.points[0].label else panic("an edge begins with the mark on its seam")
  number
}

pub fn Jacket.new(take design: Design) -> Jacket {
  var draft = Draft {}
  panels = panel.panels_of(design)
  draft.add_sections(design, panels)
  for index in 0..design.uprights.size {
    invariant if draft.faults.is_empty() {
      every done in 0..index { has_room(design, done) }
    }

    draft.add_upright(design, index, panels)
  }

  pieces = draft.lines.map((part, lines) => Piece(part, design.name_of(part), lines))
  faults = draft.faults + disagreements(draft.joints, design.tolerance)
  Jacket { design, pieces, joints: draft.joints, faults }
}

fn disagreements(joints: [Joint], tolerance: Tolerance) -> List<Flag> {
  joints.filter(meeting => not meeting.agrees(tolerance)).map(meeting => Flag {
    part: meeting.part,
    message: "can't meet the tolerance at marks {meeting.marks}",
  })
}

// All that the fitter has to be told: the faults, and then each piece that's too large.
pub fn Jacket.flags(self) -> List<Flag> {
  claim every piece in @pieces {
    piece.fits(@design.sheet) or any flag in result { flag.part == piece.part }
  }

  claim if @faults.is_empty() and @pieces.all(piece => piece.fits(@design.sheet)) {
    result.is_empty()
  }

  @faults + @pieces.filter(piece => not piece.fits(@design.sheet)).map(piece => Flag {
    part: piece.part,
    message: "is too large for the sheet: it needs {piece.blank.across} x {piece.blank.down}",
  })
}

pub fn Jacket.describe(self, flag: Flag) -> Text { "{@design.name_of(flag.part)} {flag.message}" }

// An upright that can't stand on the boiler has no piece.
pub fn Jacket.piece(self, part: Part) -> read Piece? {
  @pieces.first_where(piece => piece.part == part)
}
