// The whole jacket, unrolled: a pattern for each part of a design, and the joints between them.
import ./design { Design, Part }
import ./joint { Joint, Layout }
import ./panel { Panel }
import ./pattern { Line, Piece }
import ./ring
import ./saddle
import ./tube { Tube }

// Something that stops a part from being made. The message follows the part's name.
pub data Fault { part: Part, message: Text }

pub type Jacket {
  pub readonly design: Design,
  pub readonly pieces: List<Piece>,
  pub readonly joints: List<Joint>,
  pub readonly faults: List<Fault>,
}

// What has been laid out so far. Marks are numbered through the whole jacket.
type Draft {
  lines: Map<Part, List<Line>> = Map(),
  joints: List<Joint> = [],
  faults: List<Fault> = [],
  next_mark: Int = 1,
}

fn Draft.add(edit self, take layout: Layout) {
  for line in take layout.lines { @lines.get_or_insert(line.part, []).push(line) }
  @joints.push(layout.joint)
  @next_mark += layout.mark_count
}

fn Draft.add_sections(edit self, design: Design, panels: [Panel]) {
  for index in 0..=panels.size {
    @add(joint.refine(design.tolerance, count => ring.lay_out(panels, index, count, @next_mark)))
  }

  for sheet in panels {
    some([front, rear]) = @lines.get(sheet.part) else panic("a section lies between two rings")
    @add(sheet.seam(first_mark(front), first_mark(rear)).lay_out(sheet.part, sheet.name, 0))
  }
}

fn Draft.add_upright(edit self, design: Design, upright: Tube) {
  foot_mark = @next_mark
  @add(joint.refine(design.tolerance, count => saddle.lay_out(upright, count, foot_mark)))
  @add(upright.lay_out_seam(foot_mark, @next_mark))
}

fn first_mark(edge: Line) -> Int {
  :mark(number) = edge.points[0].label else panic("an edge begins with the mark on its seam")
  number
}

pub fn Jacket.new(take design: Design) -> Jacket {
  var draft = Draft {}
  panels = panel.panels_of(design)
  draft.add_sections(design, panels)
  for index in 0..design.uprights.size {
    upright = Tube(design, index, panels) catch flaw {
      draft.faults.push(Fault { part: :upright(index), message: flaw.message })
      continue
    }

    draft.add_upright(design, upright)
  }

  pieces = draft.lines.map((part, lines) => Piece(part, design.name_of(part), lines))
  Jacket { design, pieces, joints: draft.joints, faults: draft.faults }
}
