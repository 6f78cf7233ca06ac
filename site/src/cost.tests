import ./samples { ditched_farm, laid }

test "cable is $10 a meter, and each crossing of a ditch is $150 more" {
  // These are 30 m, 50 m and 40 m long. The last two cross the ditch, and the last is closed.
  cableway = laid([(0, 30, 40), (1, 70, 70), (2, 30, 70)])
  expect bill(ditched_farm([]), cableway) == Bill { length: 120_00, crossings: 2 }
  expect money(cost(ditched_farm([]), cableway)) == "$1,500"
}

expect cost(ditched_farm([]), laid([])) == 0
expect money(10_49) == "$10" and money(10_50) == "$11"
