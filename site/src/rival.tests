import json
import test_tabs { css, wait }
import ./cableway { shed }
import ./generator { generate }
import ./geometry { Line, distance }
import ./logbook { Logbook }
import ./player { click_at, harvest_at_once, lay_whole_farm, load_cableway, open_game, price, text }

with test_tabs

// The length of a path of separate lines, in meters.
fn length_of(path: Str) -> F64 {
  var total = 0.0
  for line in path.split('M') {
    [x1, y1, x2, y2] =
      line.replace("L", " ").words().list().filter_map(word => word.to_float()) else continue
    total += (x2 - x1).hypot(y2 - y1) / 100.0
  }

  total
}

test "the foreman's price is the cost of the plan that he shows, and sets the stars" {
  tab = open_game()
  expect tab.is_visible("The foreman is pacing out his own plan…")
  wait(2s)
  his = price(tab, "#quote")
  expect price(tab, "#two-stars") == his + his / 10
  expect price(tab, "#three-stars") == his + his / 50

  tab.click("Peek")
  expect (length_of(tab.attribute(css(".tracing"), "d") else "") * 10.0).is_near(F64(his), 1.5)
  tab.click("Peek")
  expect tab.count(css(".tracing")) == 0
}

test "a loose cableway earns one star, and a stranded plant earns none" {
  tab = open_game()
  wait(2s)
  lay_whole_farm(tab)
  harvest_at_once(tab)
  expect tab.name_of(css(".outcome .stars")) == "1 of 3 stars"
  expect tab.has_text(css(".outcome"), "Save ${2372 - price(tab, "#two-stars")} for another star.")
  tab.click("Cut")
  harvest_at_once(tab)
  expect tab.count(css(".outcome .stars")) == 0
}

test "a well joined cableway tightens to three stars, which stay with its farm" {
  set_time_limit(2m)
  tab = open_game()
  click_at(tab, [(52, 70), (72, 56), (80, 50), (106, 75), (80, 50), (82, 35), (65, 25), (82, 35)])
  click_at(tab, [(102, 22), (100, 10)])
  tab.click("Tighten")
  wait(3s)
  harvest_at_once(tab)
  expect tab.name_of(css(".outcome .stars")) == "3 of 3 stars"

  // The next farm doesn't borrow this one's price while its own is worked out.
  tab.click("Next farm")
  expect tab.count(css("#quote")) == 0
  tab.click(css(".current"))
  expect tab.name_of(css(".tile:first-child .stars")) == "3 of 3 stars"
}

test "on a farm with a ditch, a player who lays the foreman's plan matches him to the dollar" {
  set_time_limit(2m)
  var foreman = Foreman(generate(2))
  while not foreman.is_done() { foreman.think() }
  tab = open_game("/?farm=2")
  load_cableway(tab, 2, foreman.plan else panic("he should have a plan"))
  wait(2s)
  his = price(tab, "#quote")
  expect price(tab, "#cost") == his and tab.count(css(".trestle")) >= 1
  expect tab.count(css(".span.closed")) == 0

  harvest_at_once(tab)
  expect tab.has_text(css(".outcome"), "You matched the foreman to the dollar.")
  expect text(tab, "#best") == "Your best is ${his.with_commas()}"
  book = json.decode<Logbook>(tab.stored(:local, "cableway") else "")
  expect book.entry(2).quote == u32(his) and book.entry(1).best is none
}

test "one stranded plant is enough to earn nothing" {
  farm = generate(1)
  var spokes = Cableway(farm.shed)

  // Each span ends 9.9 m short of its plant, and the plant that's farthest from the shed has none.
  last = farm.plants.max_by(plant => distance(plant, farm.shed)) else panic("there are plants")
  for plant in farm.plants {
    if plant == last { continue }
    line = Line { from: plant, to: farm.shed }
    _ = spokes.extend(shed, line.stop(line.last_stop() * 990 / line.length()))
  }

  tab = open_game()
  load_cableway(tab, 1, spokes)
  wait(2s)
  harvest_at_once(tab)
  expect text(tab, ".outcome h2") == "69 packed, 1 stranded"
  expect tab.attribute(css(".stranded"), "transform") == "translate({last.x} {last.y})"
  expect tab.count(css(".outcome .stars, #best")) == 0
}
