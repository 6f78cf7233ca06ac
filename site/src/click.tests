// What the player sees after a click on a span.
import test_tabs { css, wait }
import ./player {
  ask, cables, click_at, drag, figures, harvest_at_once, is_selected_near, lay_whole_farm, map,
  open_game, selected_at, text, tighten,
}

with test_tabs

const no_room = "There's no room for a junction just there. Try farther along, or drag the span."

test "a click on a tightened span leaves the turns at its ends gentle" {
  set_time_limit(2m)
  tab = open_game()
  lay_whole_farm(tab)
  tighten(tab)
  expect figures(tab) == (8, 1980, 70)
  click_at(tab, [(66, 36)])
  expect figures(tab) == (9, 1980, 70) and tab.count(css(".span.closed")) == 0
  expect is_selected_near(tab, 66_35, 36_03)
  harvest_at_once(tab)
  expect text(tab, ".outcome h2") == "All 70 bunches packed"
}

test "it keeps a plant that's only just in reach" {
  set_time_limit(2m)
  tab = open_game()
  click_at(tab, [(101, 63)])
  tighten(tab)
  expect figures(tab) == (1, 862, 11)
  click_at(tab, [(80, 62)])
  expect figures(tab) == (2, 862, 11)
}

test "it keeps clear of a ditch that the span only just misses" {
  set_time_limit(2m)
  tab = open_game("/?farm=8")
  click_at(tab, [(50, 27), (72, 29), (113, 77)])
  tighten(tab)
  expect figures(tab) == (3, 1229, 42) and tab.count(css(".trestle")) == 1
  click_at(tab, [(89, 47)])
  expect figures(tab) == (4, 1229, 42) and tab.count(css(".trestle")) == 1
}

test "where there's no room, the page says so, and nothing changes" {
  tab = open_game()
  click_at(tab, [(40, 53), (46, 53), (80, 53)])
  laid = cables(tab)
  expect figures(tab) == (3, 670, 13)
  click_at(tab, [(43, 53)])
  expect figures(tab) == (3, 670, 13) and text(tab, ".message") == no_room
  expect cables(tab) == laid and tab.count(css(".span.closed")) == 0
  expect selected_at(tab) == (80_00, 53_00)
  tab.click("Undo")
  expect cables(tab) == laid[..2]
}

test "a finger and the keys are refused too, and each time the message shows for five seconds" {
  set_time_limit(2m)
  tab = open_game()
  tab.set_frame_rate(4)
  click_at(tab, [(40, 53), (46, 53)])
  laid = cables(tab)
  tab.finger_down(css(map), 4300.0, 5300.0)
  tab.finger_up()
  expect text(tab, ".message") == no_room and not tab.is_visible(css(".hint"))
  tab.press_in(css(map), "left")
  expect tab.count(css(".message")) == 0
  for _ in 0..2 {
    tab.press("enter")
    wait(4s)
    expect text(tab, ".message") == no_room
  }

  wait(1100ms)
  expect tab.is_visible(css(".hint")) and cables(tab) == laid
}

test "a refused click ends an offer for good, and leaves Redo" {
  set_time_limit(2m)
  tab = open_game()
  tab.set_frame_rate(4)
  click_at(tab, [(40, 53), (46, 53), (80, 53), (13, 53), (64, 25), (97, 10)])
  tab.click("Undo")
  laid = cables(tab)
  expect ask(tab).starts_with("Rejoin")
  click_at(tab, [(43, 53)])
  expect text(tab, ".message") == no_room and not tab.is_visible("Do it")
  wait(6s)
  tab.press("d")
  expect tab.count(css(".message")) == 0 and cables(tab) == laid and tab.is_enabled("Redo")
}

test "a span can be dragged from where a click is refused, though that makes faults" {
  tab = open_game()
  click_at(tab, [(40, 53), (46, 53)])
  drag(tab, (43, 53), (43, 51))
  expect cables(tab) == ["M4000 5300L1300 5311", "M4300 5100L4000 5300", "M4600 5300L4300 5100"]
  expect tab.count(css(".span.closed")) == 2 and tab.count(css(".message")) == 0
}
