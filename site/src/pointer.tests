import test_tabs { css }
import ./player { aim, cables, click_at, drag, figures, lay_a_row, map, open_game, text }

with test_tabs

test "the bill follows a drag, and the whole drag is one step to undo" {
  tab = open_game()
  click_at(tab, [(30, 53), (60, 53)])
  tab.pointer_down()
  aim(tab, 50, 60)
  aim(tab, 70, 23)
  expect text(tab, "#cost") == "$670"
  tab.pointer_up()
  expect cables(tab) == ["M3000 5300L1300 5311", "M7000 2300L3000 5300"]
  tab.click("Undo")
  expect cables(tab) == ["M3000 5300L1300 5311", "M6000 5300L3000 5300"]
}

test "dragging from the shed or the ground lays a span, and dragging a span bends it" {
  tab = open_game()
  drag(tab, (8, 53), (30, 53))
  drag(tab, (50, 20), (60, 53))
  drag(tab, (45, 53), (45, 48))
  expect cables(tab) == ["M3000 5300L1300 5311", "M4500 4800L3000 5300", "M6000 5300L4500 4800"]
}

test "a junction that's dropped on another joins it" {
  tab = open_game()
  click_at(tab, [(30, 45), (60, 30), (13, 53), (40, 53)])
  drag(tab, (30, 45), (40, 54))
  expect cables(tab) == ["M4000 5300L1300 5311", "M6000 3000L4000 5300"]
}

test "a drag that's interrupted changes nothing" {
  tab = open_game()
  click_at(tab, [(30, 53)])
  tab.finger_down(css(map), 3000.0, 5300.0)
  tab.finger_move(css(map), 4000.0, 3000.0)
  expect cables(tab) == ["M4000 3000L1300 5311"]
  tab.cancel_touch()
  expect cables(tab) == ["M3000 5300L1300 5311"]
}

test "a pinch zooms, and lays nothing" {
  tab = open_game()
  tab.finger_down(css(map), 5000.0, 4500.0)
  tab.finger_down(css(map), 7000.0, 4500.0, finger: 2)
  tab.finger_move(css(map), 9000.0, 4500.0, finger: 2)
  tab.finger_up(finger: 2)
  tab.finger_up()
  expect cables(tab).is_empty() and tab.is_enabled("Zoom out")
}

test "when the map is zoomed, a click lands where it points, and a drag on the ground pans" {
  tab = open_game()
  tab.click("Zoom in")
  expect tab.attribute(css(map), "viewBox") == "3000 2250 6000 4500"
  click_at(tab, [(40, 30)])
  drag(tab, (50, 50), (60, 50))
  expect cables(tab) == ["M4000 3000L1300 5311"]
  expect tab.attribute(css(map), "viewBox") == "2000 2250 6000 4500"
}

test "the right button lays nothing" {
  tab = open_game()
  tab.right_click(css(map))
  expect cables(tab).is_empty()
}

test "on a large screen that's zoomed in, a click on the middle of the cable puts a junction there" {
  tab = open_game()
  click_at(tab, [(50, 35), (70, 55)])
  tab.resize(2560, 1300)
  for _ in 0..2 { tab.click("Zoom in") }
  tab.point_at(css(map), 5983.0, 4483.0)
  tab.pointer_down()
  tab.pointer_up()
  expect cables(tab).size == 3 and cables(tab)[2].starts_with("M7000 5500L")
}

test "at any size and zoom, pointing at a post or a cable as it's drawn finds it" {
  set_time_limit(2m)
  tab = open_game()
  tab.set_frame_rate(4)
  click_at(tab, [(50, 35), (65, 50)])
  for (width, height) in [(1280, 640), (3840, 2000)] {
    tab.resize(width, height)
    for zoom in [1.0, 2.0, 4.0] {
      // The cable is 84 cm wide. These are 40 cm to its side, from one stop to the next.
      for along in [0.0, 9.0, 17.0, 26.0] {
        tab.point_at(css(map), 5750.0 + along + 28.0, 4250.0 + along - 28.0)
        expect tab.count(css(".ghost-post")) == 1 and tab.count(css(".ghost-cable")) == 0
      }

      // A post's radius is 86 cm on the whole farm, and half of that at full zoom.
      tab.point_at(css(map), 6500.0 + 82.0 / zoom.sqrt(), 5000.0)
      expect tab.count(css(".ring")) == 1
      tab.point_at(css(map), 5750.0 + 200.0, 4250.0 - 200.0)
      expect tab.count(css(".ghost-cable")) == 1
      if zoom < 4.0 { tab.click("Zoom in") }
    }

    for _ in 0..2 { tab.click("Zoom out") }
  }
}

test "a double click on a ditch lays one span, as it does on dry ground" {
  tab = open_game("/?farm=2")
  tab.click("Zoom in")
  click_at(tab, [(69, 40), (69, 40)])
  expect cables(tab).size == 1 and tab.count(css(".span.closed")) == 0
}

test "a junction that's dropped on the next one out merges with it, as one step to undo" {
  tab = open_game()
  lay_a_row(tab)
  laid = cables(tab)
  drag(tab, (50, 53), (70, 52))
  expect cables(tab) == ["M3000 5500L1300 5311", "M7000 5200L3000 5500", "M9000 5200L7000 5200"]
  expect text(tab, "#cost") == "$772" and tab.count(css(".span.closed")) == 0
  tab.click("Undo")
  expect cables(tab) == laid
}

test "its other branches then lead there too" {
  tab = open_game()
  lay_a_row(tab)
  click_at(tab, [(50, 53), (85, 65)])
  drag(tab, (50, 53), (70, 52))
  expect cables(tab).size == 4 and cables(tab).has("M8500 6500L7000 5200")
  expect text(tab, "#cost") == "$971" and tab.count(css(".span.closed")) == 0
}

test "a junction that's dropped farther out on its own branch goes back, and is no step to undo" {
  tab = open_game()
  lay_a_row(tab)
  laid = cables(tab)
  drag(tab, (30, 55), (70, 52))
  expect cables(tab) == laid and text(tab, "#cost") == "$772"
  tab.click("Undo")
  expect cables(tab) == laid[..3]
}

const three_spans: List<Text> = [
  "M4406 5305L1300 5311",
  "M6400 2500L4406 5305",
  "M8000 5300L4406 5305",
]

test "a junction that's dropped on another span joins it, as the drag shows, in one step to undo" {
  tab = open_game()
  click_at(tab, [(80, 53), (13, 53), (30, 30), (64, 25)])
  laid = cables(tab)
  expect text(tab, "#cost") == "$1,300"
  aim(tab, 30, 30)
  tab.pointer_down()
  aim(tab, 44, 53)
  expect cables(tab).sorted() == three_spans
  tab.pointer_up()
  expect cables(tab).sorted() == three_spans and tab.count(css(".span.closed")) == 0
  expect text(tab, "#cost") == "$1,014"
  tab.click("Undo")
  expect cables(tab) == laid and text(tab, "#cost") == "$1,300"
}

test "so does a drag that starts on a span" {
  tab = open_game()
  click_at(tab, [(80, 53), (13, 53), (64, 25)])
  drag(tab, (38, 39), (44, 53))
  expect cables(tab).sorted() == three_spans and tab.count(css(".span.closed")) == 0
  tab.click("Undo")
  expect text(tab, "#cost") == "$1,252"
}

test "a tip that's dropped on a span only moves, and so does a junction on its own branch" {
  tab = open_game()
  click_at(tab, [(80, 53), (13, 53), (64, 25)])
  drag(tab, (64, 25), (44, 53))
  expect cables(tab) == ["M8000 5300L1300 5311", "M4400 5300L1300 5311"]
  expect text(tab, "#cost") == "$980"

  tab.click("Clear")
  lay_a_row(tab)
  drag(tab, (30, 55), (80, 52))
  expect cables(tab).size == 4 and tab.count(css(".span.closed")) == 3
  expect text(tab, "#cost") == "$1,370"
}

test "a junction that's dropped on its own way to the shed joins there, and leaves a dead end" {
  tab = open_game()
  click_at(tab, [(40, 53), (55, 45), (70, 35), (90, 25)])
  laid = cables(tab)
  expect figures(tab) == (4, 844, 6)
  drag(tab, (70, 35), (28, 53))
  expect cables(tab) == [
    "M2789 5304L1300 5311",
    "M4000 5300L2789 5304",
    "M5500 4500L4000 5300",
    "M9000 2500L2789 5304",
  ]
  expect figures(tab) == (4, 1121, 7) and tab.count(css(".span.closed")) == 0
  tab.click("Undo")
  expect cables(tab) == laid
}
