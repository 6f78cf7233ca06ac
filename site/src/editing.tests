import json
import test_tabs { BrowserTab, css, wait }
import ./generator { generate }
import ./player {
  aim, ask, cables, click_at, drag, figures, harvest_at_once, is_selected_near, lay_whole_farm,
  load, map, open_game, places_of, price, selected_at, text, tighten,
}

with test_tabs

// These figures were worked out separately, from the positions of the plants.
test "clicks lay a line of spans, and a click on a junction starts a branch there" {
  tab = open_game()
  click_at(tab, [(40, 50), (65, 25), (40, 50), (70, 70)])
  expect cables(tab) == ["M4000 5000L1300 5311", "M6500 2500L4000 5000", "M7000 7000L4000 5000"]
  expect text(tab, "#reached") == "15 of 70"
  expect tab.count(css(".plant.reached")) == 15 and tab.count(css(".carry")) == 15
  expect text(tab, ".item span") == "98.6 m of cable | $986 | 0 ditch crossings | $0"
  expect text(tab, "#cost") == "$986"
}

test "a post that's aimed at a ditch goes on the bank, but one that was saved in it is closed" {
  tab = open_game("/?farm=2")
  ditch = generate(2).ditches[2]
  tab.point_at(css(map), F64(ditch.from.x), F64(ditch.from.y))
  tab.pointer_down()
  tab.pointer_up()
  expect cables(tab).size == 1 and tab.count(css(".span.closed")) == 0

  junctions = `{"at":{"x":1300,"y":2908},"next":0},{"at":` + json.encode(ditch.from) + `,"next":0}`
  load(tab, 2, junctions)
  expect tab.count(css(".span.closed")) == 1 and text(tab, ".tag") == "In the ditch"
  expect text(tab, ".hint").starts_with("A post can't stand in a ditch.")
}

test "a click on a span puts a junction there" {
  tab = open_game()
  click_at(tab, [(30, 50), (60, 50), (45, 51)])
  expect cables(tab) == ["M3000 5000L1300 5311", "M4500 5000L3000 5000", "M6000 5000L4500 5000"]
}

const no_room = "There's no room for a junction just there. Try farther along, or drag the span."

test "a click on a tightened span leaves the turns at its ends gentle" {
  set_time_limit(2m)
  tab = open_game()
  lay_whole_farm(tab)
  tighten(tab)
  expect figures(tab) == (8, 1980, 70)
  click_at(tab, [(66, 36)])
  expect figures(tab) == (9, 1980, 70) and tab.count(css(".span.closed")) == 0
  expect is_selected_near(tab, 66_35, 36_03)
  harvest_at_once(tab)
  expect text(tab, ".outcome h2") == "All 70 bunches packed"
}

test "a click on a span keeps a plant that's only just in reach" {
  set_time_limit(2m)
  tab = open_game()
  click_at(tab, [(101, 63)])
  tighten(tab)
  expect figures(tab) == (1, 862, 11)
  click_at(tab, [(80, 62)])
  expect figures(tab) == (2, 862, 11)
}

test "a click on a span keeps clear of a ditch that the span only just misses" {
  set_time_limit(2m)
  tab = open_game("/?farm=8")
  click_at(tab, [(50, 27), (72, 29), (113, 77)])
  tighten(tab)
  expect figures(tab) == (3, 1229, 42) and tab.count(css(".trestle")) == 1
  click_at(tab, [(89, 47)])
  expect figures(tab) == (4, 1229, 42) and tab.count(css(".trestle")) == 1
}

test "where there's no room, the page says so, and nothing changes" {
  tab = open_game()
  click_at(tab, [(40, 53), (46, 53), (80, 53)])
  laid = cables(tab)
  expect figures(tab) == (3, 670, 13)
  click_at(tab, [(43, 53)])
  expect figures(tab) == (3, 670, 13) and text(tab, ".message") == no_room
  expect cables(tab) == laid and tab.count(css(".span.closed")) == 0
  expect selected_at(tab) == (80_00, 53_00)
  tab.click("Undo")
  expect cables(tab) == laid[..2]
}

test "a finger and the keys are refused too, and each time the message shows for five seconds" {
  set_time_limit(2m)
  tab = open_game()
  tab.set_frame_rate(4)
  click_at(tab, [(40, 53), (46, 53)])
  laid = cables(tab)
  tab.finger_down(css(map), 4300.0, 5300.0)
  tab.finger_up()
  expect text(tab, ".message") == no_room and not tab.is_visible(css(".hint"))
  tab.press_in(css(map), "left")
  expect tab.count(css(".message")) == 0
  for _ in 0..2 {
    tab.press("enter")
    wait(4s)
    expect text(tab, ".message") == no_room
  }

  wait(1100ms)
  expect tab.is_visible(css(".hint")) and cables(tab) == laid
}

test "a refused click ends an offer for good, and leaves Redo" {
  set_time_limit(2m)
  tab = open_game()
  tab.set_frame_rate(4)
  click_at(tab, [(40, 53), (46, 53), (80, 53), (13, 53), (64, 25), (97, 10)])
  tab.click("Undo")
  laid = cables(tab)
  expect ask(tab).starts_with("Rejoin")
  click_at(tab, [(43, 53)])
  expect text(tab, ".message") == no_room and not tab.is_visible("Do it")
  wait(6s)
  tab.press("d")
  expect tab.count(css(".message")) == 0 and cables(tab) == laid and tab.is_enabled("Redo")
}

test "a span can be dragged from where a click is refused, though that makes faults" {
  tab = open_game()
  click_at(tab, [(40, 53), (46, 53)])
  drag(tab, (43, 53), (43, 51))
  expect cables(tab) == ["M4000 5300L1300 5311", "M4300 5100L4000 5300", "M4600 5300L4300 5100"]
  expect tab.count(css(".span.closed")) == 2 and tab.count(css(".message")) == 0
}

// Remove, Cut and Shift with an arrow act on the yellow junction or on none, whatever is going on.
type Command = key(Text) | button(Text)

const commands: List<Command> = [
  :key("backspace"), :key("delete"), :key("x"), :key("shift+up"), :button("Remove"), :button("Cut"),
]

// The mouse may be busy, so a button is pressed by the keyboard.
fn give(tab: BrowserTab, command: Command) {
  match command {
    :key(key) => tab.press_in(css(map), key)
    :button(label) => tab.press_in(label, "enter")
  }
}

// The tip is selected.
fn with_a_branch() -> BrowserTab {
  tab = open_game()
  tab.set_frame_rate(4)
  click_at(tab, [(40, 53), (70, 45), (100, 50)])
  tab
}

test "whatever is being dragged, they do nothing, and the drag goes on until Escape" {
  set_time_limit(3m)
  tab = with_a_branch()
  laid = cables(tab)

  // These are another junction, the selected one, a span, the shed and the ground.
  for (x, y) in [(40, 53), (100, 50), (55, 49), (13, 53), (110, 20)] {
    aim(tab, x, y)
    tab.pointer_down()
    aim(tab, 60, 70)
    dragged = cables(tab)
    for command in commands {
      give(tab, command)
      expect cables(tab) == dragged and selected_at(tab) == (60_00, 70_00)
    }

    aim(tab, 65, 75)
    expect selected_at(tab) == (65_00, 75_00)
    tab.press_in(css(map), "escape")
    tab.pointer_up()
    expect cables(tab) == laid
  }
}

test "nor do the buttons act while a finger drags" {
  tab = with_a_branch()
  tab.finger_down(css(map), 4000.0, 5300.0)
  tab.finger_move(css(map), 4000.0, 5800.0)
  for label in ["Remove", "Cut"] { tab.click(label) }
  tab.finger_move(css(map), 4000.0, 6000.0)
  tab.finger_up()
  expect cables(tab) == ["M4000 6000L1300 5311", "M7000 4500L4000 6000", "M10000 5000L7000 4500"]
}

type Doing = nothing | pressing | tightening | advising | harvesting

test "at any other time, they act on the yellow junction alone" {
  set_time_limit(3m)
  tab = with_a_branch()
  laid = cables(tab)
  for doing in Doing.all {
    for command in [Command.key("backspace"), :key("x"), :key("shift+up")] {
      match doing {
        :nothing => {}
        :pressing => {
          aim(tab, 40, 53)
          tab.pointer_down()
        }
        :tightening => tab.press("t")
        :advising => tab.press("a")
        :harvesting => tab.press("h")
      }

      wait(300ms)
      (before, yellow) = (places_of(tab, ".junction"), selected_at(tab))
      give(tab, command)
      after = places_of(tab, ".junction")
      expect before.filter(post => not after.has(post)) == [yellow]
      if doing == :pressing { tab.pointer_up() }
      while cables(tab) != laid { tab.press("ctrl+z") }
    }
  }
}

test "panning isn't a drag, so Backspace acts, and letting go then lays nothing" {
  tab = with_a_branch()
  expect price(tab, "#cost") == 885
  tab.click("Zoom in")
  aim(tab, 50, 30)
  tab.pointer_down()
  aim(tab, 60, 30)
  expect tab.attribute(css(map), "viewBox") == "2000 2250 6000 4500"
  tab.press("backspace")
  expect figures(tab) == (2, 580, 4)
  tab.pointer_up()
  expect figures(tab) == (2, 580, 4)
  for (key, cost) in [("ctrl+z", 885), ("ctrl+y", 580)] {
    tab.press(key)
    expect price(tab, "#cost") == cost
  }
}
