import test_tabs { css, wait }
import ./player { cables, click_at, lay_whole_farm, open_game, price, text }

with test_tabs

test "tightening lowers the cost as it goes, keeps every plant, and is one step to undo" {
  set_time_limit(2m)
  tab = open_game()
  expect tab.is_disabled("Tighten")
  lay_whole_farm(tab)
  (laid, before) = (cables(tab), price(tab, "#cost"))
  tab.click("Tighten")
  var cost = before
  for _ in 0..12 {
    wait(200ms)
    expect price(tab, "#cost") <= cost and text(tab, "#reached") == "70 of 70"
    cost = price(tab, "#cost")
  }

  expect cost < before - 300 and cables(tab).size == laid.size
  expect tab.has_text(css(".toast"), "Tightening saved ${before - cost}.")
  tab.click("Undo")
  expect cables(tab) == laid
}

test "Stop keeps what has been saved so far" {
  tab = open_game()
  click_at(tab, [(40, 50), (65, 25)])
  tab.click("Tighten")
  wait(200ms)
  tab.click("Stop")
  stopped = cables(tab)
  wait(3s)
  expect cables(tab) == stopped and price(tab, "#cost") < 625
}

test "an edit in the middle of tightening stops it, and isn't lost" {
  tab = open_game()
  click_at(tab, [(40, 50), (65, 25)])
  tab.click("Tighten")
  wait(200ms)
  click_at(tab, [(97, 10)])
  wait(3s)
  expect cables(tab).size == 3 and cables(tab)[2].starts_with("M9700 1000L")
}

test "Undo in the middle of tightening takes back just the tightening" {
  tab = open_game()
  click_at(tab, [(40, 50), (65, 25)])
  tab.click("Tighten")
  wait(200ms)
  tab.click("Undo")
  wait(3s)
  expect cables(tab) == ["M4000 5000L1300 5311", "M6500 2500L4000 5000"]
}
