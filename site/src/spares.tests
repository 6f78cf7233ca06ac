import ./samples { ditched_farm, laid }

fn spares_of(spans: [(Int, Int, Int)]) -> List<Size> {
  spare_junctions(ditched_farm([]), laid(spans))
}

test "a junction is spare where the turn is under 3 degrees, but a tip or the shed never is" {
  expect spares_of([]).is_empty() and spares_of([(0, 20, 40)]).is_empty()

  // These turn by 2.86° and 3.01°.
  expect spares_of([(0, 20, 40), (1, 40, 41)]) == [1]
  expect spares_of([(0, 20, 40), (1, 39, 41)]).is_empty()
}

test "a fork isn't spare, even if its other span is closed" {
  expect spares_of([(0, 20, 40), (1, 40, 40), (1, 40, 50)]).is_empty()
  expect spares_of([(0, 20, 40), (1, 20, 60), (1, 40, 40)]).is_empty()
}

test "nor is a junction whose span is too short, has a wet post, or is closed from below" {
  expect spares_of([(0, 20, 40), (1, 23, 40)]).is_empty()
  expect spares_of([(0, 20, 40), (1, 50, 40)]).is_empty()
  expect spares_of([(0, 3, 40), (1, 20, 40), (2, 40, 40)]).is_empty()
}

test "the straightest comes first" {
  expect spares_of([(0, 20, 40), (1, 40, 41), (2, 60, 42), (3, 90, 44)]) == [2, 3, 1]
}
