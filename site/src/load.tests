import ./shapes { line, through }
import ./windows { laptop }

fn load_of(drawing: Drawing) -> Load {
  selection = Selection.all(drawing) else panic("there should be strokes to select")
  Load(selection, drawing, Lens(laptop))
}

test "birds wait for the drop once the drawing would take the whole flock" {
  // Nine of these leave 24 birds free.
  nine = load_of(List.filled(9, line(-500, 0, 500, 0)))
  expect nine.is_light(1.0) and not nine.is_light(1.1)
  ten = load_of(List.filled(10, line(-500, 0, 500, 0)))
  expect not ten.is_light(1.0) and ten.is_light(0.9)
}

test "so do those of a selection that's short only because it has been shrunk" {
  shrunk = through(List.filled_by(1000, i => (i / 40, 0)))
  expect not load_of(List.filled(6, shrunk)).is_light(1.0)
}
