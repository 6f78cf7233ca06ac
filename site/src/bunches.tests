import test_tabs { css, wait }
import ./player { attributes, click_at, open_game, places_of, text }

with test_tabs

test "at each moment, every bunch is in just one place, and in the end it's packed or marked" {
  tab = open_game()
  tab.set_frame_rate(5)
  click_at(tab, [(40, 50), (65, 25)])
  tab.click("Harvest")
  var most_riding = 0
  for _ in 0..14 {
    wait(400ms)
    packed = text(tab, "#tally").to_int() else panic("the tally isn't a number")
    expect tab.count(css(".fruit, .carried, .riding")) + packed == 13
    most_riding = max(most_riding, tab.count(css(".riding")))
  }

  expect most_riding > 5 and text(tab, "#tally") == "13" and tab.count(css(".crate")) == 3
  expect text(tab, ".outcome h2") == "13 packed, 57 stranded" and tab.count(css(".stranded")) == 57
}

test "bunches are carried to the nearest cable and ride along it, and the rest are marked" {
  tab = open_game()
  tab.set_frame_rate(5)
  click_at(tab, [(30, 53), (65, 53)])
  carries =
    ["M7095 4879", "M6838 5263", "M7367 5313", "M7066 5692"].map(plant => "{plant}L6500 5300")
  expect attributes(tab, ".carry", "d") == carries

  tab.click("Harvest")
  marks = places_of(tab, ".stranded")
  expect marks[0] == (114_49, 75_93)
  expect marks == places_of(tab, ".plant:not(.reached)")
  wait(1600ms)
  riding = attributes(tab, ".riding", "transform")
  expect Set.of(riding).size == 4 and riding.all(place => place.ends_with(" 5300) scale(1.7)"))
}
