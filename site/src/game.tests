import json
import test_tabs { css, wait }
import ./player { cables, click_at, load, map, open_game, text }

with test_tabs

test "selecting a junction is no step to undo" {
  tab = open_game()
  click_at(tab, [(40, 50), (65, 25), (40, 50)])
  tab.click("Undo")
  expect cables(tab) == ["M4000 5000L1300 5311"]
}

test "each key that changes the cable calls off a harvest, and takes over from tightening" {
  set_time_limit(2m)
  tab = open_game()
  tab.set_frame_rate(5)
  click_at(tab, [(40, 50), (65, 25), (97, 10)])
  for start in ["h", "t"] {
    for key in ["shift+left", "ctrl+z", "ctrl+shift+z", "delete", "ctrl+z", "x", "ctrl+z"] {
      tab.press_in(css(map), start)
      wait(400ms)
      expect tab.is_visible(if start == "h" { "Skip" } else { "Stop" })
      tab.press(key)
      expect tab.is_visible("Harvest") and tab.is_visible("Tighten")
    }
  }
}

test "a post that's aimed at a ditch goes on the bank, but one that was saved in it is closed" {
  tab = open_game("/?farm=2")
  ditch = generate(2).ditches[2]
  tab.point_at(css(map), F64(ditch.from.x), F64(ditch.from.y))
  tab.pointer_down()
  tab.pointer_up()
  expect cables(tab).size == 1 and tab.count(css(".span.closed")) == 0

  junctions = `{"at":{"x":1300,"y":2908},"next":0},{"at":` + json.encode(ditch.from) + `,"next":0}`
  load(tab, 2, junctions)
  expect tab.count(css(".span.closed")) == 1 and text(tab, ".tag") == "In the ditch"
  expect text(tab, ".hint").starts_with("A post can't stand in a ditch.")
}
