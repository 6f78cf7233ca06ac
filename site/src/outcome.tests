import test_tabs { css, wait }
import ./player { cables, harvest_at_once, lay_whole_farm, map, open_game, text, tighten }

with test_tabs

test "Next farm shows the next one whole, with Peek off, and the plain address then opens it" {
  set_time_limit(2m)
  tab = open_game()
  lay_whole_farm(tab)
  tighten(tab)
  harvest_at_once(tab)
  expect text(tab, "#best") == "Your best is $1,980"
  expect tab.is_visible("Save $79 for another star.")
  for button in ["Peek", "Zoom in"] { tab.click(button) }
  expect tab.count(css(".tracing")) == 1 and tab.is_enabled("Zoom out")

  tab.click("Next farm")
  expect text(tab, "#farm") == "Farm 2: El Arroyo" and tab.count(css(".tracing")) == 0
  expect tab.attribute(css(map), "viewBox") == "0 0 12000 9000"
  wait(3s)
  expect tab.is_visible("Peek") and tab.count(css(".tracing")) == 0
  tab.visit("/")
  expect text(tab, "#farm") == "Farm 2: El Arroyo" and cables(tab).is_empty()
}
