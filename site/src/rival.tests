import test_tabs { BrowserTab, css, wait }
import ./player { click_at, lay_whole_farm, open_game, price }

with test_tabs

fn harvest(tab: BrowserTab) {
  tab.click("Harvest")
  tab.click("Skip")
}

// The length of a path of separate lines, in meters.
fn length_of(path: Str) -> F64 {
  var total = 0.0
  for line in path.split('M') {
    [x1, y1, x2, y2] =
      line.replace("L", " ").words().list().filter_map(word => word.to_float()) else continue
    total += (x2 - x1).hypot(y2 - y1) / 100.0
  }

  total
}

test "the foreman's price is the cost of the plan that he shows, and sets the stars" {
  tab = open_game()
  expect tab.is_visible("The foreman is pacing out his own plan…")
  wait(2s)
  his = price(tab, "#quote")
  expect price(tab, "#two-stars") == his + his / 10
  expect price(tab, "#three-stars") == his + his / 50

  tab.click("Peek")
  expect (length_of(tab.attribute(css(".tracing"), "d") else "") * 10.0).is_near(F64(his), 1.5)
  tab.click("Peek")
  expect tab.count(css(".tracing")) == 0
}

test "a loose cableway earns one star, and a stranded plant earns none" {
  tab = open_game()
  wait(2s)
  lay_whole_farm(tab)
  harvest(tab)
  expect tab.name_of(css(".outcome .stars")) == "1 of 3 stars"
  expect tab.has_text(css(".outcome"), "Save ${2372 - price(tab, "#two-stars")} for another star.")
  tab.click("Cut")
  harvest(tab)
  expect tab.count(css(".outcome .stars")) == 0
}

test "a well joined cableway tightens to three stars, which stay with its farm" {
  set_time_limit(2m)
  tab = open_game()
  click_at(tab, [(52, 70), (72, 56), (80, 50), (106, 75), (80, 50), (82, 35), (65, 25), (82, 35)])
  click_at(tab, [(102, 22), (100, 10)])
  tab.click("Tighten")
  wait(3s)
  harvest(tab)
  expect tab.name_of(css(".outcome .stars")) == "3 of 3 stars"

  // The next farm doesn't borrow this one's price while its own is worked out.
  tab.click("Next farm")
  expect tab.count(css("#quote")) == 0
  tab.click(css(".current"))
  expect tab.name_of(css(".tile:first-child .stars")) == "3 of 3 stars"
}
