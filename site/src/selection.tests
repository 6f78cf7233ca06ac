// Remove, Cut and Shift with an arrow act on the yellow junction or on none, whatever is going on.
import test_tabs { BrowserTab, css, wait }
import ./player { aim, cables, click_at, figures, map, open_game, places_of, price, selected_at }

with test_tabs

type Command = key(Text) | button(Text)

const commands: List<Command> = [
  :key("backspace"), :key("delete"), :key("x"), :key("shift+up"), :button("Remove"), :button("Cut"),
]

// The mouse may be busy, so a button is pressed by the keyboard.
fn give(tab: BrowserTab, command: Command) {
  match command {
    :key(key) => tab.press_in(css(map), key)
    :button(label) => tab.press_in(label, "enter")
  }
}

// The tip is selected.
fn with_a_branch() -> BrowserTab {
  tab = open_game()
  tab.set_frame_rate(4)
  click_at(tab, [(40, 53), (70, 45), (100, 50)])
  tab
}

test "whatever is being dragged, they do nothing, and the drag goes on until Escape" {
  set_time_limit(3m)
  tab = with_a_branch()
  laid = cables(tab)

  // These are another junction, the selected one, a span, the shed and the ground.
  for (x, y) in [(40, 53), (100, 50), (55, 49), (13, 53), (110, 20)] {
    aim(tab, x, y)
    tab.pointer_down()
    aim(tab, 60, 70)
    dragged = cables(tab)
    for command in commands {
      give(tab, command)
      expect cables(tab) == dragged and selected_at(tab) == (60_00, 70_00)
    }

    aim(tab, 65, 75)
    expect selected_at(tab) == (65_00, 75_00)
    tab.press_in(css(map), "escape")
    tab.pointer_up()
    expect cables(tab) == laid
  }
}

test "nor do the buttons act while a finger drags" {
  tab = with_a_branch()
  tab.finger_down(css(map), 4000.0, 5300.0)
  tab.finger_move(css(map), 4000.0, 5800.0)
  for label in ["Remove", "Cut"] { tab.click(label) }
  tab.finger_move(css(map), 4000.0, 6000.0)
  tab.finger_up()
  expect cables(tab) == ["M4000 6000L1300 5311", "M7000 4500L4000 6000", "M10000 5000L7000 4500"]
}

type Doing = nothing | pressing | tightening | advising | harvesting

test "at any other time, they act on the yellow junction alone" {
  set_time_limit(3m)
  tab = with_a_branch()
  laid = cables(tab)
  for doing in Doing.all {
    for command in [Command.key("backspace"), :key("x"), :key("shift+up")] {
      match doing {
        :nothing => {}
        :pressing => {
          aim(tab, 40, 53)
          tab.pointer_down()
        }
        :tightening => tab.press("t")
        :advising => tab.press("a")
        :harvesting => tab.press("h")
      }

      wait(300ms)
      (before, yellow) = (places_of(tab, ".junction"), selected_at(tab))
      give(tab, command)
      after = places_of(tab, ".junction")
      expect before.filter(post => not after.has(post)) == [yellow]
      if doing == :pressing { tab.pointer_up() }
      while cables(tab) != laid { tab.press("ctrl+z") }
    }
  }
}

test "panning isn't a drag, so Backspace acts, and letting go then lays nothing" {
  tab = with_a_branch()
  expect price(tab, "#cost") == 885
  tab.click("Zoom in")
  aim(tab, 50, 30)
  tab.pointer_down()
  aim(tab, 60, 30)
  expect tab.attribute(css(map), "viewBox") == "2000 2250 6000 4500"
  tab.press("backspace")
  expect figures(tab) == (2, 580, 4)
  tab.pointer_up()
  expect figures(tab) == (2, 580, 4)
  for (key, cost) in [("ctrl+z", 885), ("ctrl+y", 580)] {
    tab.press(key)
    expect price(tab, "#cost") == cost
  }
}
