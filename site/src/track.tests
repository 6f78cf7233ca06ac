import ./samples { ditched_farm, laid }

test "each kind of fault is found on the span that has it" {
  cableway = laid([(0, 20, 40), (1, 20, 60), (1, 23, 40), (1, 51, 40), (1, 24, 40), (1, 52, 30)])
  faults = [1, 2, 3, 4, 5, 6].map(span => fault(ditched_farm([]), cableway, span))
  expect faults == [none, some(:sharp), some(:short), some(:wet), none, none]
}

test "a fault closes everything beyond it, and nothing else" {
  cableway = laid([(0, 20, 40), (1, 20, 60), (2, 20, 80), (1, 40, 40)])
  expect open_spans(ditched_farm([]), cableway) == [true, true, false, false, true]
}

test "spans may reach the shed from any side" {
  expect open_spans(ditched_farm([]), laid([(0, 0, 10), (0, 0, 70)])) == [true, true, true]
}
