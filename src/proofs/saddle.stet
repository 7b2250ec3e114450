part of saddle

spec fn Stretch.passes(self, label: Label) -> Bool {
  any stop in @stops { stop.1 == label }
}

spec fn is_cut(found: [Stretch], layer: Layer, label: Label) -> Bool {
  any stretch in found { stretch.layer == layer and stretch.passes(label) }
}

spec fn is_span_cut(found: [Stretch], upright: Tube, from: (F64, Label), to: (F64, Label)) -> Bool {
  every layer in layers_under(upright, from.0, to.0) {
    is_cut(found, layer, from.1) and is_cut(found, layer, to.1)
  }
}

spec fn keeps_to(found: [Stretch], stops: [(F64, Label)]) -> Bool {
  every layer: Layer, label: Label {
    if is_cut(found, layer, label) {
      any stop in stops { stop.1 == label }
    }
  }
}

spec fn is_in_hole(found: [Stretch], label: Label) -> Bool {
  any stretch in found { not stretch.layer.is_overlap and stretch.passes(label) }
}
