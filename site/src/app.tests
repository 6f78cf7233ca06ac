import test_tabs { css }
import ./player {
  ask, cables, click_at, harvest_at_once, lay_whole_farm, open_game, price, text, tighten,
}

with test_tabs

test "a new farm has no cable, and nothing to undo" {
  tab = open_game()
  expect tab.count(css(".plant")) == 70 and cables(tab).is_empty()
  expect text(tab, "#reached") == "0 of 70" and text(tab, "#cost") == "$0"
  for button in ["Undo", "Redo", "Remove", "Cut", "Clear"] { expect tab.is_disabled(button) }
}

test "a sharp branch is marked, and is paid for, but reaches nothing" {
  tab = open_game()
  click_at(tab, [(30, 53), (65, 53), (65, 25)])
  expect text(tab, ".tag") == "Too sharp: 90°" and tab.count(css(".span.closed")) == 1
  expect text(tab, "#cost") == "$800" and text(tab, "#reached") == "4 of 70"
}

// These are the places that README.md's example names, from one click on the shed to the next.
const example_branches: List<List<(Int, Int)>> = [
  [(50, 73), (114, 76)],
  [(87, 53)],
  [(66, 30), (105, 23)],
  [(64, 20), (99, 10)],
]

test "README.md's example works, even if every click is 2 m out each way" {
  set_time_limit(2m)
  (across, down) = each((0, 0), (2, 2), (2, -2), (-2, 2), (-2, -2))
  tab = open_game()
  for i, branch in example_branches {
    if i > 0 { click_at(tab, [(8, 53)]) }
    click_at(tab, branch.map(((x, y)) => (x + across, y + down)))
  }

  laid = price(tab, "#cost")
  expect text(tab, "#reached") == "70 of 70" and (laid - 3750).abs() <= 150
  _ = ask(tab)
  tab.click("Do it")
  advised = price(tab, "#cost")
  tighten(tab)
  expect price(tab, "#cost") < advised < laid
  harvest_at_once(tab)
  expect text(tab, ".outcome h2") == "All 70 bunches packed" and text(tab, "#quote") == "$1,729"
  expect tab.name_of(css(".outcome .stars")) == "1 of 3 stars"
}

test "the page fits a phone, with the map and its buttons in view together" {
  tab = open_game()
  tab.resize(360, 640)
  expect not tab.overflows_horizontally(css("html"))
  button = tab.bounding_box("Harvest")
  expect button.y + button.height < 640.0
}

// That's a screen of 1280 by 1024, with the browser's zoom at 400%.
test "the map is there in a small window that's wider than it's tall" {
  tab = open_game()
  tab.resize(320, 256)
  expect tab.bounding_box(css(".map")).width >= 200.0
}

test "in a window of any shape, the map is big enough to use, and fits" {
  set_time_limit(2m)
  tab = open_game()
  tab.set_frame_rate(4)
  for width in [320, 480, 560, 561, 820, 821] {
    for height in [256, 470, 900] {
      tab.resize(width, height)
      box = tab.bounding_box(css(".map"))
      expect box.width >= 200.0 and box.height < F64(height)
      expect not tab.overflows_horizontally(css("html"))
    }
  }
}

test "no button moves when the harvest ends" {
  tab = open_game()
  tab.resize(1280, 640)
  lay_whole_farm(tab)
  tab.click("Harvest")
  skip = tab.bounding_box("Skip")
  tab.click("Skip")
  expect tab.is_visible("Next farm") and tab.bounding_box("Harvest") == skip
}

test "nothing that's done at random breaks the page" {
  set_time_limit(2m)
  tab = open_game("/?farm=4")
  tab.set_frame_rate(4)
  click_at(tab, [(40, 40), (70, 30), (40, 40), (60, 70)])
  tab.run_random_steps(60)
}
