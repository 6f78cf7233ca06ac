import test_tabs { css, wait }
import ./player { cables, click_at, harvest_at_once, lay_whole_farm, open_game, text }

with test_tabs

test "Skip ends the harvest at once, and a second harvest starts from nothing" {
  tab = open_game()
  lay_whole_farm(tab)
  harvest_at_once(tab)
  expect text(tab, ".outcome h2") == "All 70 bunches packed" and tab.count(css(".stranded")) == 0
  tab.click("Harvest")
  expect text(tab, "#tally") == "0"
}

test "a click on the map waits for the harvest to end, and then clears it away" {
  tab = open_game()
  click_at(tab, [(40, 50), (65, 25)])
  tab.click("Harvest")
  click_at(tab, [(97, 10)])
  expect cables(tab).size == 2
  tab.click("Skip")
  click_at(tab, [(97, 10)])
  expect cables(tab).size == 3 and tab.count(css(".stranded, #tally")) == 0
}

test "Undo calls off a harvest, so that no bunch rides a cable that has gone" {
  tab = open_game()
  tab.set_frame_rate(5)
  click_at(tab, [(40, 50), (65, 25)])
  tab.click("Harvest")
  wait(1s)
  expect tab.count(css(".riding")) > 0
  tab.click("Undo")
  expect tab.count(css(".riding")) == 0 and tab.is_enabled("Harvest")
}
