import test_tabs { BrowserTab, css }
import ./player { ask, attributes, click_at, lay_a_vee, open_game, places_of }

with test_tabs

fn gone(tab: BrowserTab) -> List<Text> { attributes(tab, ".gone", "d", part: ".faded") }
fn laid(tab: BrowserTab) -> List<Text> { attributes(tab, ".laid", "d", part: ".rails") }

test "a cut crosses out every span and post of its branch, until it's left" {
  tab = open_game()
  click_at(tab, [(80, 53), (13, 53), (20, 30), (30, 15)])
  _ = ask(tab)
  expect gone(tab) == ["M2000 3000L1300 5311", "M3000 1500L2000 3000"] and laid(tab).is_empty()
  expect places_of(tab, ".old-post") == [(20_00, 30_00), (30_00, 15_00)]
  expect tab.count(css(".gone .cross")) == 7
  tab.click("Leave it")
  expect tab.count(css(".marks")) == 0
}

test "a removal marks its junction, the two spans that meet there, and the one in their place" {
  tab = open_game()
  click_at(tab, [(45, 40), (80, 53)])
  _ = ask(tab)
  expect gone(tab) == ["M4500 4000L1300 5311", "M8000 5300L4500 4000"]
  expect laid(tab) == ["M8000 5300L1300 5311"]
  expect places_of(tab, ".old-post") == [(45_00, 40_00)] and places_of(tab, ".new-post").is_empty()
}

test "a rejoin marks the new junction, but not the span that it's on" {
  tab = open_game()
  lay_a_vee(tab)
  _ = ask(tab)
  expect gone(tab) == ["M8000 5300L1300 5311"] and laid(tab) == ["M8000 5300L4724 3424"]
  expect tab.count(css(".new-post[transform$=' scale(1)']")) == 1
  expect places_of(tab, ".new-post") == [(47_24, 34_24)] and places_of(tab, ".old-post").is_empty()
}

test "the marks are put away during a drag, and come back if it's called off" {
  tab = open_game()
  lay_a_vee(tab)
  _ = ask(tab)
  tab.finger_down(css(".map"), 8000.0, 5300.0)
  tab.finger_move(css(".map"), 8000.0, 7000.0)
  expect tab.count(css(".marks")) == 0
  tab.cancel_touch()
  expect laid(tab) == ["M8000 5300L4724 3424"]
}
