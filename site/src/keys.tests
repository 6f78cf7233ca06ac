import test_tabs { BrowserTab, css, open_tab, wait }
import ./player { aim, cables, click_at, figures, map, open_game, text }

with test_tabs

fn press_times(tab: BrowserTab, key: Str, times: Int) {
  for _ in 0..times { tab.press_in(css(map), key) }
}

test "a cableway can be laid, moved and harvested by the keyboard alone" {
  tab = open_tab("/")
  press_times(tab, "right", 10)
  tab.press("enter")
  press_times(tab, "right", 10)
  press_times(tab, "down", 9)
  tab.press("space")
  tab.press("shift+left")
  expect cables(tab) == ["M3300 5311L1300 5311", "M5250 7111L3300 5311"]

  tab.press("h")
  tab.press("h")
  expect text(tab, ".outcome h2") == "12 packed, 58 stranded"
  tab.press("delete")
  expect cables(tab).size == 1
  tab.press("ctrl+z")
  expect cables(tab).size == 2
}

test "with no cable, the keys do nothing" {
  tab = open_tab("/")
  for key in ["t", "h", "x", "delete", "shift+up", "enter", "ctrl+z"] { press_times(tab, key, 1) }
  expect cables(tab).is_empty() and tab.is_disabled("Undo") and tab.count(css(".outcome")) == 0
}

test "Escape or Undo in the middle of a drag drops it" {
  tab = open_game()
  click_at(tab, [(30, 53), (60, 53)])
  laid = cables(tab)
  for (key, spans) in [("escape", 2), ("ctrl+z", 1)] {
    aim(tab, 60, 53)
    tab.pointer_down()
    aim(tab, 60, 30)
    tab.press(key)
    aim(tab, 70, 30)
    tab.pointer_up()
    expect cables(tab) == laid[..spans]
  }
}

test "during a drag, Backspace, X and Shift with an arrow do nothing, and the drag goes on" {
  tab = open_game()
  click_at(tab, [(40, 53), (70, 45), (100, 50)])
  aim(tab, 40, 53)
  tab.pointer_down()
  aim(tab, 40, 60)
  for key in ["backspace", "x", "shift+up"] { tab.press(key) }
  tab.pointer_up()
  expect figures(tab) == (3, 918, 11) and cables(tab)[2] == "M10000 5000L7000 4500"
  tab.press("backspace")
  expect figures(tab) == (2, 880, 10)
  expect cables(tab) == ["M7000 4500L1300 5311", "M10000 5000L7000 4500"]
}

test "Shift and an arrow move a junction over a ditch" {
  tab = open_tab("/?farm=2")
  press_times(tab, "right", 26)
  tab.press("enter")
  expect tab.count(css(".trestle")) == 0
  press_times(tab, "shift+right", 12)
  expect tab.count(css(".trestle")) == 1 and tab.count(css(".span.closed")) == 0
}

test "each key that changes the cable calls off a harvest, and takes over from tightening" {
  set_time_limit(2m)
  tab = open_game()
  tab.set_frame_rate(5)
  click_at(tab, [(40, 50), (65, 25), (97, 10)])
  for start in ["h", "t"] {
    for key in ["shift+left", "ctrl+z", "ctrl+shift+z", "delete", "ctrl+z", "x", "ctrl+z"] {
      tab.press_in(css(map), start)
      wait(400ms)
      expect tab.is_visible(if start == "h" { "Skip" } else { "Stop" })
      tab.press(key)
      expect tab.is_visible("Harvest") and tab.is_visible("Tighten")
    }
  }
}
