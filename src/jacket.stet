// The whole jacket, unrolled: a pattern for each piece of a design, and the joints between them.
part proofs/jacket

import ./course { Course }
import ./design { CutSection, Design, Part, PieceId }
import ./edges { Edge }
import ./joint { Joint, Layout, Seam }
import ./measure { Tolerance, brief, to_mm }
import ./overlap
import ./pattern { Line }
import ./piece { Piece }
import ./ring
import ./rounding { rounds_tables }
import ./rounding_search
import ./saddle
import ./stagger { Stagger, max_retries }
import ./tube { Flaw, Tube }

// A fault stops an export. The others are warnings, which the fitter may accept.
pub type FlagKind = fault | too_large | cut_through

// Something wrong with a whole part, or with one of its panels. The message follows that name.
pub data Flag { part: Part, panel: Size? = none, message: Text, kind: FlagKind = :fault }

pub fn Flag.on(piece: PieceId, message: Str, kind: FlagKind = :fault) -> Flag {
  Flag { part: piece.part, panel: piece.panel, message, kind }
}

// A flag on a whole section shows with each of its panels.
pub fn Flag.shows_with(self, piece: PieceId) -> Bool {
  @part == piece.part and (@panel is none or @panel == piece.panel)
}

pub type Jacket {
  pub readonly design: Design,
  pub readonly pieces: List<Piece>,
  pub readonly joints: List<Joint>,
  pub readonly faults: List<Flag>,  // What would spoil the jacket, on a sheet of any size.
  cut_sections: List<CutSection>,
}
  claim every cut: CutSection {
    @cut_sections.has(cut) == @design.is_cut_through(cut.section, cut.upright)
  }
  claim every piece in @pieces { piece.round_to == @design.round_to }
  // Edges that differ by more than the tolerance are always reported.
  claim if @faults.is_empty() { edges_agree(@joints, @design.tolerance) }
  // That's so of every meeting in the design, as measured on the pieces themselves.
  claim if @faults.is_empty() { fits_together(@design, edges.drawn_lengths(@pieces)) }
  // Rounding the tables spoils neither a meeting nor an overlap.
  claim if @faults.is_empty() and rounds_tables(@design.round_to) {
    fits_together(@design, edges.listed_lengths(@pieces)) and has_full_overlaps(@design, @pieces)
  }
  // An upright that runs past an end, or into any other, is reported too.
  claim if @faults.is_empty() {
    every index in 0..@design.uprights.size { has_room(@design, index) }
  }

pub spec fn has_room(design: Design, index: Size) -> Bool {
  upright = design.uprights.get(index) else return false
  upright.is_between_ends(design.length())
    and every other in design.uprights[..index] { not other.clashes(upright) }
}

pub spec fn edges_agree(joints: [Joint], tolerance: Tolerance) -> Bool {
  every meeting in joints {
    -tolerance <= meeting.lengths.0 - meeting.lengths.1 <= tolerance
  }
}

// Each section meets the next, each panel the next one round, and each upright itself and its hole.
pub spec fn fits_together(design: Design, lengths: Map<Edge, F64>) -> Bool {
  every one: Edge, other: Edge {
    if do_meet(design, one, other) {
      lengths.get(one) is some(length)
        and lengths.get(other) is some(other_length)
        and -design.tolerance <= to_mm(length) - to_mm(other_length) <= design.tolerance
    }
  }
}

pub spec fn has_full_overlaps(design: Design, pieces: [Piece]) -> Bool {
  every piece in pieces { not overlap.is_narrow(piece, design.made_overlap()) }
}

pub spec fn do_meet(design: Design, one: Edge, other: Edge) -> Bool {
  (sections, uprights) = (design.sections.size, design.uprights.size)
  match (one, other) {
    (:lower(:section(front)), :upper(:section(rear))) => rear == front + 1 and rear < sections
    (:seam_start(a), :seam_end(b)) => a.part == b.part and match b.part {
      :section(index) => design.sections.get(index) is some(section)
        and b.panel < section.panels
        and a.panel == (b.panel + 1) % section.panels
      :upright(index) => index < uprights and a.panel == 0 and b.panel == 0
    }
    (:lower(:upright(a)), :hole(b)) => a == b and a < uprights
    else => false
  }
}

// What has been laid out so far. Marks are numbered through the whole jacket.
type Draft {
  lines: Map<PieceId, List<Line>> = Map(),
  joints: List<Joint> = [],
  faults: List<Flag> = [],
  next_mark: Int = 1,
}
  claim @next_mark >= 1
  claim every _, lines in @lines {
    every line in lines { line.is_numbered_within(1, @next_mark) }
  }

// Lays out every section, and every upright that can stand.
fn Draft.new(design: Design, stagger: Stagger) -> Draft {
  claim if result.faults.is_empty() { has_every_joint(design, result.joints) }
  claim if result.faults.is_empty() {
    every index in 0..design.uprights.size { has_room(design, index) }
  }

  var draft = Draft {}
  courses = course.courses_of(design, stagger)
  draft.add_sections(design, courses)
  for index in 0..design.uprights.size {
    invariant if draft.faults.is_empty() {
      every done in 0..index { has_room(design, done) }
    }

    // An upright only adds joints, so the sections keep their rings.
    invariant has_rings(draft.joints, courses.size)

    // They keep their seams too.
    invariant every at in 0..courses.size {
      has_seams(draft.joints, :section(at), design.sections[at].panels)
    }

    invariant if draft.faults.is_empty() {
      every done in 0..index {
        has_saddle(draft.joints, done) and has_seams(draft.joints, :upright(done), 1)
      }
    }

    draft.add_upright(design, index, courses)
  }

  prove every one: Edge, other: Edge {
    if draft.faults.is_empty() and do_meet(design, one, other) {
      has_joint(draft.joints, one, other)
    }
  } by {
    meeting_has_joint(design, draft.joints, one, other)
  }

  draft
}

// Puts each piece's lines on a blank, and settles how its tables are rounded.
fn Draft.pieces(self, design: Design) -> List<Piece> {
  claim every piece in result { piece.round_to == design.round_to }

  pieces = @lines.map((id, lines) => Piece(id, design.piece_name(id), lines, design.round_to))
  rounding_search.settle(pieces, @joints, design)
}

fn Draft.add(edit self, take layout: Layout) {
  // No number is given out twice.
  proved require layout.is_numbered_from(@next_mark)
  claim @joints == old @joints + [layout.joint] and @faults == old @faults

  for line in take layout.lines { @lines.get_or_insert(line.piece, []).push(line) }
  @joints.push(layout.joint)
  @next_mark += layout.mark_count
}

fn Draft.add_sections(edit self, design: Design, courses: [Course]) {
  claim has_rings(@joints, courses.size)
  claim every section in courses { has_seams(@joints, section.part, section.panels.size) }

  for index in 0..courses.size + 1 {
    invariant has_rings(@joints, min(index, courses.size))

    @add(joint.refine(design.tolerance, count => ring.lay_out(courses, index, count, @next_mark)))
  }

  for section in courses { @add_seams(design, section) }
}

fn Draft.add_seams(edit self, design: Design, section: Course) {
  claim has_seams(@joints, section.part, section.panels.size)
  claim every one: Edge, other: Edge {
    if has_joint(old @joints, one, other) { has_joint(@joints, one, other) }
  }

  seams = section.panels.map(panel => @seam_of(panel.id))
  for at, panel in section.panels {
    invariant every done in 0..at {
      has_joint(
        @joints,
        :seam_start(seams[(done + 1) % seams.size].piece),
        :seam_end(seams[done].piece),
      )
    }

    next = seams[(at + 1) % seams.size]
    var name = design.piece_name(panel.id)
    if next.piece != panel.id { name.add(" to {design.piece_name(next.piece)}") }
    @add(joint.refine(design.tolerance, count => {
      seams[at].lay_out(next, panel.overlap_outline(count), name, 0)
    }))

    if panel.is_overlap_too_long {
      @faults.push(Flag.on(panel.id, Flaw.overlap_too_long.message))
    }
  }
}

// A panel's sides join the ends of its front and rear edges, and so carry their marks.
fn Draft.seam_of(self, piece: PieceId) -> Seam {
  claim result.piece == piece

  some([front, rear]) = @lines.get(piece) else panic("a panel lies between two rings")
  Seam {
    piece,
    start: [front.points[0], rear.points[0]],
    end: [front.points[front.points.size - 1], rear.points[rear.points.size - 1]],
  }
}

fn Draft.add_upright(edit self, design: Design, index: Size, courses: [Course]) {
  claim if @faults.is_empty() { (old @faults).is_empty() and has_room(design, index) }
  claim if @faults.is_empty() {
    has_saddle(@joints, index) and has_seams(@joints, :upright(index), 1)
  }

  claim every one: Edge, other: Edge {
    if has_joint(old @joints, one, other) { has_joint(@joints, one, other) }
  }

  upright = Tube(design, index, courses) catch flaw {
    return @faults.push(Flag { part: :upright(index), message: flaw.message })
  }

  if design.uprights[..index].find_where(other => other.clashes(design.uprights[index]))
      is some(hit) {
    @faults.push(Flag {
      part: upright.part(),
      message: "runs into {design.name_of(:upright(hit))}",
    })
  }

  for piece in upright.panels_in_hole() {
    @faults.push(Flag.on(piece, "lies in the hole of {upright.name}"))
  }

  foot_mark = @next_mark
  @add(joint.refine(design.tolerance, count => saddle.lay_out(upright, count, foot_mark)))
  @add(joint.refine(design.tolerance, count => upright.lay_out_seam(foot_mark, @next_mark, count)))
}

// Where edges disagree only because their points were rounded, this tries another stagger.
pub fn Jacket.new(take design: Design) -> Jacket {
  claim result.design == old design

  var stagger = Stagger(), jacket = unroll(design, stagger)
  for _ in 0..max_retries {
    parts = jacket.parts_that_disagree()
    if parts.is_empty() { break }
    for part in parts { stagger.retry(part) }
    jacket = unroll(design, stagger)
  }

  jacket
}

// Those with an edge that follows its curve well enough, and yet is the wrong length.
fn Jacket.parts_that_disagree(self) -> Set<Part> {
  tolerance = @design.tolerance
  sides = @joints
    .filter(meeting => meeting.stray <= tolerance < meeting.difference())
    .flat_map(meeting => meeting.sides())
  Set.of(@pieces.filter_map(piece => {
    if sides.any(edge => edge.is_on(piece)) { piece.id.part } else { none }
  }))
}

fn unroll(take design: Design, stagger: Stagger) -> Jacket {
  claim result.design == old design

  draft = Draft(design, stagger)
  pieces = draft.pieces(design)
  joints = measured_on(pieces, draft.joints)
  faults = draft.faults + measuring_faults(design, pieces, joints)
  Jacket { cut_sections: design.cut_sections(), design, pieces, joints, faults }
}

// The joints are measured again, so that what's checked is what's exported.
fn measured_on(pieces: [Piece], joints: [Joint]) -> List<Joint> {
  claim are_measured(result, edges.drawn_lengths(pieces))
  claim every one: Edge, other: Edge {
    if has_joint(joints, one, other) { has_joint(result, one, other) }
  }

  lengths = edges.drawn_lengths(pieces)
  joints.map(meeting => meeting.measured(lengths))
}

// The faults that are found by measuring the templates, and then the tables.
fn measuring_faults(design: Design, pieces: [Piece], joints: [Joint]) -> List<Flag> {
  proved require are_measured(joints, edges.drawn_lengths(pieces))
  claim if result.is_empty() { edges_agree(joints, design.tolerance) }
  claim if result.is_empty() and rounds_tables(design.round_to) {
    has_full_overlaps(design, pieces)
  }

  claim if result.is_empty() and has_every_joint(design, joints) {
    fits_together(design, edges.drawn_lengths(pieces))
  }

  claim if result.is_empty()
      and has_every_joint(design, joints)
      and rounds_tables(design.round_to) {
    fits_together(design, edges.listed_lengths(pieces))
  }

  disagreements(joints, design.tolerance) + rounding_faults(design, pieces, joints)
}

fn disagreements(joints: [Joint], tolerance: Tolerance) -> List<Flag> {
  joints.filter(meeting => not meeting.agrees(tolerance)).map(meeting => Flag {
    part: meeting.part,
    message: "can't meet the tolerance at marks {meeting.marks}",
  })
}

// The fitter marks out from the tables, so they're held to his tolerance and his overlap too.
fn rounding_faults(design: Design, pieces: [Piece], joints: [Joint]) -> List<Flag> {
  claim if result.is_empty() and rounds_tables(design.round_to) {
    has_full_overlaps(design, pieces)
  }

  claim if result.is_empty() and rounds_tables(design.round_to) {
    every meeting in joints {
      if meeting.agrees(design.tolerance) {
        is_met(meeting, edges.listed_lengths(pieces), design.tolerance)
      }
    }
  }

  if not rounds_tables(design.round_to) { return [] }
  rounded = "when rounded to {brief(design.round_to)} mm"
  lengths = edges.listed_lengths(pieces)
  var faults = List<Flag>()
  for meeting in joints {
    listed = meeting.measured(lengths)
    if listed.agrees(design.tolerance) or not meeting.agrees(design.tolerance) { continue }
    faults.push(Flag {
      part: meeting.part,
      message: "misses the tolerance at marks {meeting.marks} {rounded}: "
        + "the edges differ by {listed.difference()}",
    })
  }

  for piece in pieces {
    if overlap.is_narrow(piece, design.made_overlap()) {
      faults.push_unique(Flag {
        part: piece.id.part,
        message: "has too narrow an overlap {rounded}",
      })
    }
  }

  faults
}

// All that the fitter has to be told: the faults, each piece that's too large, and then each
// section that a hole cuts through.
pub fn Jacket.flags(self) -> List<Flag> {
  claim every piece in @pieces {
    piece.fits(@design.sheet) or any flag in result {
      flag.part == piece.id.part and flag.panel == piece.id.panel and flag.kind is :too_large
    }
  }

  claim every cut: CutSection {
    if @design.is_cut_through(cut.section, cut.upright) {
      any flag in result {
        flag.part == :section(cut.section) and flag.panel is none and flag.kind is :cut_through
      }
    }
  }

  claim every fault in @faults { result.has(fault) }
  claim if @faults.is_empty()
      and @pieces.all(piece => piece.fits(@design.sheet))
      and @design.is_uncut() {
    result.is_empty()
  }

  too_large = @pieces.filter(piece => not piece.fits(@design.sheet)).map(piece => {
    Flag.on(piece.id, "is too large for the sheet: it needs {piece.blank_size()}", :too_large)
  })

  cut_through = @cut_sections.map(cut => Flag {
    part: :section(cut.section),
    message: "is cut through by {@design.name_of(:upright(cut.upright))}",
    kind: :cut_through,
  })

  @faults + too_large + cut_through
}

pub fn Jacket.describe(self, flag: Flag) -> Text {
  panel = flag.panel else return "{@design.name_of(flag.part)} {flag.message}"
  "{@design.piece_name(PieceId { part: flag.part, panel })} {flag.message}"
}

// An upright that can't stand on the boiler has no piece.
pub fn Jacket.piece(self, id: PieceId) -> read Piece? {
  @pieces.first_where(piece => piece.id == id)
}
