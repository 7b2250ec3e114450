part of jacket

spec fn has_joint(joints: [Joint], one: Edge, other: Edge) -> Bool {
  any meeting in joints { meeting.joins(one, other) }
}

spec fn has_every_joint(design: Design, joints: [Joint]) -> Bool {
  every one: Edge, other: Edge {
    if do_meet(design, one, other) { has_joint(joints, one, other) }
  }
}

// Whether each joint that has two edges gives them these lengths.
spec fn are_measured(joints: [Joint], lengths: Map<Edge, F64>) -> Bool {
  every meeting in joints {
    if meeting.edges.1 is some(other) {
      lengths.get(meeting.edges.0) is some(length)
        and meeting.lengths.0 == to_mm(length)
        and lengths.get(other) is some(other_length)
        and meeting.lengths.1 == to_mm(other_length)
    }
  }
}

// Whether the joint's edges, if it has two, agree in these lengths.
spec fn is_met(meeting: Joint, lengths: Map<Edge, F64>, tolerance: Tolerance) -> Bool {
  other = meeting.edges.1 else return true
  lengths.get(meeting.edges.0) is some(length)
    and lengths.get(other) is some(other_length)
    and -tolerance <= to_mm(length) - to_mm(other_length) <= tolerance
}

// Whether the first `count` sections have a joint with the one in front.
spec fn has_rings(joints: [Joint], count: Int) -> Bool {
  every rear: Size {
    if 0 < rear < count {
      has_joint(joints, :lower(:section(rear - 1)), :upper(:section(rear)))
    }
  }
}

// Whether each of a part's `count` panels has a joint with the next one round.
spec fn has_seams(joints: [Joint], part: Part, count: Int) -> Bool {
  every panel: Size, next: Size {
    if panel < count and next == (panel + 1) % count {
      has_joint(
        joints,
        :seam_start(PieceId { part, panel: next }),
        :seam_end(PieceId { part, panel }),
      )
    }
  }
}

spec fn has_saddle(joints: [Joint], index: Size) -> Bool {
  has_joint(joints, :lower(:upright(index)), :hole(index))
}

proof fn meeting_has_joint(design: Design, joints: [Joint], one: Edge, other: Edge) {
  require has_rings(joints, design.sections.size)
  require every index, section in design.sections {
    has_seams(joints, :section(index), section.panels)
  }

  require every index in 0..design.uprights.size {
    has_saddle(joints, index) and has_seams(joints, :upright(index), 1)
  }

  require do_meet(design, one, other)
  claim has_joint(joints, one, other)

  match (one, other) {
    (:lower(:section(_)), :upper(:section(rear))) => prove has_joint(joints, :lower(:section(rear - 1)), :upper(:section(rear)))
    (:seam_start(piece), _) => prove has_seams(joints, piece.part, design.panel_count(piece.part))
    (_, :hole(index)) => prove has_saddle(joints, index)
    else => {}
  }
}
