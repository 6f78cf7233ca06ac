import ./cost { dollars }
import ./generator { generate }
import ./samples { ditched_farm, laid }

fn plan_for(farm: Farm) -> Cableway? {
  var foreman = Foreman(farm)
  while not foreman.is_done() { foreman.think() }
  foreman.plan
}

test "he finds the Steiner tree of two plants, to within a percent" {
  // It's 45 + 30√3 m, less two carries, which is $769.60.
  farm = ditched_farm([(45, 10), (45, 70)])
  expect plan_for(farm) is some(plan) and 769_00 <= cost(farm, plan) <= 777_00
}

test "he turns down a plan that has a closed span, even if it strands nothing" {
  farm = ditched_farm([(30, 40)])
  expect reaches_all(farm, laid([(0, 25, 40), (1, 35, 50)]))
  expect not reaches_all(farm, laid([(0, 25, 40), (1, 25, 50)]))
  expect not reaches_all(farm, laid([(0, 19, 40)]))
}

test "he has a plan for a farm within his first few attempts" {
  set_time_limit(2m)
  for number in 1..=40 {
    var foreman = Foreman(generate(if number <= 8 { number } else { number * 249 }))
    for _ in 0..5 {
      if foreman.plan is none { foreman.think() }
    }

    expect foreman.plan is not none
  }
}

// He shares the player's way of laying cable, and Tighten's slider. The stars go by these prices.
test "his prices stay as they have been" {
  set_time_limit(2m)
  for (number, price) in [(1, 1729), (2, 1959), (5, 2052), (8, 2417)] {
    farm = generate(number)
    expect plan_for(farm) is some(plan) and dollars(cost(farm, plan)) == price
  }
}
