import ./samples { spot }

fn line(x1: Int, y1: Int, x2: Int, y2: Int) -> Line {
  Line { from: spot(x1, y1), to: spot(x2, y2) }
}

fn found(span: Line, others: [Line]) -> Text {
  stretches_near(span, 105, others)
    .map(stretch => "{stretch.start.to_fixed(0)} to {stretch.end.to_fixed(0)}")
    .join(", ")
}

test "a stretch runs from edge to edge, or to the end of its line" {
  ditch = [line(50, 10, 50, 50)]
  expect found(line(40, 30, 60, 30), ditch) == "895 to 1105"
  expect found(line(44, 22, 56, 38), ditch) == "825 to 1175"
  expect found(line(40, 51, 60, 51), ditch) == "968 to 1032"
  expect found(line(51, 0, 51, 60), ditch) == "968 to 5032"
  expect found(line(50, 20, 50, 30), ditch) == "0 to 1000"
  expect found(line(51, 30, 51, 30), ditch) == "0 to 0"
  expect found(line(52, 0, 52, 60), ditch) == ""
}

test "stretches that overlap are one, and the rest come in order" {
  others = [line(70, 10, 70, 50), line(50, 10, 50, 50), line(45, 30, 60, 30), line(61, 10, 61, 50)]
  expect found(line(40, 30, 80, 30), others) == "395 to 2205, 2895 to 3105"
}
