import test_tabs { css }
import ./player { cables, click_at, go_to, open_game, text }

with test_tabs

test "choosing the farm that's open changes nothing, and a later farm is listed once it has cable" {
  tab = open_game("/?farm=27")
  click_at(tab, [(40, 50)])
  go_to(tab, "27. La Semilla")
  expect cables(tab).size == 1 and tab.is_enabled("Undo")
}

test "a farm can be opened by its number, but not by one that's out of range" {
  tab = open_game("/?farm=0")
  expect text(tab, "#farm") == "Farm 1: La Semilla"
  tab.click(css(".current"))
  tab.type("Or any farm up to 9999", "10000")
  expect tab.is_disabled("Go")
  tab.type("Or any farm up to 9999", "27")
  tab.click("Go")
  expect text(tab, "#farm") == "Farm 27: La Semilla" and tab.count(css("dialog")) == 0
}
