import json
import test_tabs { css, wait }
import ./player { cables, click_at, lay_whole_farm, load, map, open_game, price, text }

with test_tabs

test "tightening lowers the cost as it goes, keeps every plant, and is one step to undo" {
  set_time_limit(2m)
  tab = open_game()
  expect tab.is_disabled("Tighten")
  lay_whole_farm(tab)
  (laid, before) = (cables(tab), price(tab, "#cost"))
  tab.click("Tighten")
  var cost = before
  for _ in 0..12 {
    wait(200ms)
    expect price(tab, "#cost") <= cost and text(tab, "#reached") == "70 of 70"
    cost = price(tab, "#cost")
  }

  expect cost < before - 300 and cables(tab).size == laid.size
  expect tab.has_text(css(".message"), "Tightening saved ${before - cost}.")
  tab.click("Undo")
  expect cables(tab) == laid
}

test "Stop keeps what has been saved so far" {
  tab = open_game()
  click_at(tab, [(40, 50), (65, 25)])
  tab.click("Tighten")
  wait(200ms)
  tab.click("Stop")
  stopped = cables(tab)
  wait(3s)
  expect cables(tab) == stopped and price(tab, "#cost") < 625
}

test "an edit in the middle of tightening stops it, and isn't lost" {
  tab = open_game()
  click_at(tab, [(40, 50), (65, 25)])
  tab.click("Tighten")
  wait(200ms)
  click_at(tab, [(97, 10)])
  wait(3s)
  expect cables(tab).size == 3 and cables(tab)[2].starts_with("M9700 1000L")
}

test "Undo in the middle of tightening takes back just the tightening" {
  tab = open_game()
  click_at(tab, [(40, 50), (65, 25)])
  tab.click("Tighten")
  wait(200ms)
  tab.click("Undo")
  wait(3s)
  expect cables(tab) == ["M4000 5000L1300 5311", "M6500 2500L4000 5000"]
}

test "tightening a cableway that can't be bettered says so, and is no step to undo" {
  set_time_limit(2m)
  tab = open_game()
  junctions = `{"at":{"x":1300,"y":5311},"next":0},{"at":{"x":1700,"y":5311},"next":0}`
  load(tab, 1, junctions)
  tab.click("Tighten")
  wait(3s)
  expect tab.has_text(css(".message"), "Tightening found nothing to save.")
  expect cables(tab) == ["M1700 5311L1300 5311"] and tab.is_disabled("Undo")
}

test "selecting a junction is no step to undo" {
  tab = open_game()
  click_at(tab, [(40, 50), (65, 25), (40, 50)])
  tab.click("Undo")
  expect cables(tab) == ["M4000 5000L1300 5311"]
}

test "each key that changes the cable calls off a harvest, and takes over from tightening" {
  set_time_limit(2m)
  tab = open_game()
  tab.set_frame_rate(5)
  click_at(tab, [(40, 50), (65, 25), (97, 10)])
  for start in ["h", "t"] {
    for key in ["shift+left", "ctrl+z", "ctrl+shift+z", "delete", "ctrl+z", "x", "ctrl+z"] {
      tab.press_in(css(map), start)
      wait(400ms)
      expect tab.is_visible(if start == "h" { "Skip" } else { "Stop" })
      tab.press(key)
      expect tab.is_visible("Harvest") and tab.is_visible("Tighten")
    }
  }
}

test "a post that's aimed at a ditch goes on the bank, but one that was saved in it is closed" {
  tab = open_game("/?farm=2")
  ditch = generate(2).ditches[2]
  tab.point_at(css(map), F64(ditch.from.x), F64(ditch.from.y))
  tab.pointer_down()
  tab.pointer_up()
  expect cables(tab).size == 1 and tab.count(css(".span.closed")) == 0

  junctions = `{"at":{"x":1300,"y":2908},"next":0},{"at":` + json.encode(ditch.from) + `,"next":0}`
  load(tab, 2, junctions)
  expect tab.count(css(".span.closed")) == 1 and text(tab, ".tag") == "In the ditch"
  expect text(tab, ".hint").starts_with("A post can't stand in a ditch.")
}

test "a harvest in the middle of tightening rides the cable as it has been tightened" {
  tab = open_game()
  click_at(tab, [(40, 50), (65, 25)])
  tab.click("Tighten")
  wait(200ms)
  tightened = cables(tab)
  tab.click("Harvest")
  expect cables(tab) == tightened and price(tab, "#cost") < 625
}

test "on a farm with a ditch, tightening saves money and keeps the plants beyond the ditch" {
  set_time_limit(2m)
  tab = open_game("/?farm=2")
  click_at(tab, [(40, 20), (93, 29), (110, 70)])
  (before, in_reach) = (price(tab, "#cost"), tab.count(css(".plant.reached")))
  tab.click("Tighten")
  wait(3s)
  expect price(tab, "#cost") < before and tab.count(css(".trestle")) == 1
  expect in_reach > 0 and tab.count(css(".plant.reached")) >= in_reach
}

test "a plant that comes into reach during tightening isn't stranded again" {
  set_time_limit(2m)
  tab = open_game()
  click_at(tab, [(46, 13), (29, 77)])
  tab.click("Tighten")
  var in_reach = 0
  for _ in 0..25 {
    wait(100ms)
    expect tab.count(css(".plant.reached")) >= in_reach
    in_reach = tab.count(css(".plant.reached"))
  }

  expect in_reach > 0 and tab.is_visible("Tighten")
}
