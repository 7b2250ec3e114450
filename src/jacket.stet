// The whole jacket, unrolled: a pattern for each part of a design, and the joints between them.
import ./design { Design, Part }
import ./joint { Joint, Layout }
import ./panel { Panel }
import ./pattern { Line, Piece }
import ./ring

pub type Jacket {
  pub readonly design: Design,
  pub readonly pieces: List<Piece>,
  pub readonly joints: List<Joint>,
}

// What has been laid out so far. Marks are numbered through the whole jacket.
type Draft { lines: Map<Part, List<Line>> = Map(), joints: List<Joint> = [], next_mark: Int = 1 }

fn Draft.add(edit self, take layout: Layout) {
  for line in take layout.lines { @lines.get_or_insert(line.part, []).push(line) }
  @joints.push(layout.joint)
  @next_mark += layout.mark_count
}

fn Draft.add_sections(edit self, design: Design, panels: [Panel]) {
  for index in 0..=panels.size {
    @add(joint.refine(design.tolerance, count => ring.lay_out(panels, index, count, @next_mark)))
  }

  for sheet in panels {
    some([front, rear]) = @lines.get(sheet.part) else panic("a section lies between two rings")
    @add(sheet.seam(first_mark(front), first_mark(rear)).lay_out(sheet.part, sheet.name, 0))
  }
}

fn first_mark(edge: Line) -> Int {
  :mark(number) = edge.points[0].label else panic("an edge begins with the mark on its seam")
  number
}

pub fn Jacket.new(take design: Design) -> Jacket {
  var draft = Draft {}
  draft.add_sections(design, panel.panels_of(design))
  pieces = draft.lines.map((part, lines) => Piece(part, design.name_of(part), lines))
  Jacket { design, pieces, joints: draft.joints }
}
