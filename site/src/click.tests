// What the player sees after a click on a span.
import test_tabs { css }
import ./player {
  cables, click_at, figures, is_selected_near, lay_whole_farm, open_game, selected_place, text,
  tighten,
}

with test_tabs

const no_room = "There's no room for a junction just there. Try farther along, or drag the span."

test "a click on a tightened span leaves the turns at its ends gentle" {
  set_time_limit(2m)
  tab = open_game()
  lay_whole_farm(tab)
  tighten(tab)
  expect figures(tab) == (8, 1980, 70)
  click_at(tab, [(66, 36)])
  expect figures(tab) == (9, 1980, 70) and tab.count(css(".span.closed")) == 0
  expect is_selected_near(tab, 66_35, 36_03)
  tab.click("Harvest")
  tab.click("Skip")
  expect text(tab, ".outcome h2") == "All 70 bunches packed"
}

test "it keeps a plant that's only just in reach" {
  set_time_limit(2m)
  tab = open_game()
  click_at(tab, [(101, 63)])
  tighten(tab)
  expect figures(tab) == (1, 862, 11)
  click_at(tab, [(80, 62)])
  expect figures(tab) == (2, 862, 11)
}

test "it keeps clear of a ditch that the span only just misses" {
  set_time_limit(2m)
  tab = open_game("/?farm=8")
  click_at(tab, [(50, 27), (72, 29), (113, 77)])
  tighten(tab)
  expect figures(tab) == (3, 1229, 42) and tab.count(css(".trestle")) == 1
  click_at(tab, [(89, 47)])
  expect figures(tab) == (4, 1229, 42) and tab.count(css(".trestle")) == 1
}

test "where there's no room, the page says so, and nothing changes" {
  tab = open_game()
  click_at(tab, [(40, 53), (46, 53), (80, 53)])
  laid = cables(tab)
  expect figures(tab) == (3, 670, 13)
  click_at(tab, [(43, 53)])
  expect figures(tab) == (3, 670, 13) and text(tab, ".report") == no_room
  expect cables(tab) == laid and tab.count(css(".span.closed")) == 0
  expect selected_place(tab) == "translate(8000 5300)"
  tab.click("Undo")
  expect cables(tab) == laid[..2]
}
