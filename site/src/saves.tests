import json
import test_tabs { BrowserTab, css, open_tab, wait }
import ./paths { segment }
import ./player {
  cables, click_at, go_to, harvest_at_once, lay_whole_farm, load, map, open_game, text,
}

with test_tabs

// The best price and the stars that are kept for the farm that's open.
fn earned(tab: BrowserTab) -> (Text, Text) {
  (text(tab, "#best"), tab.name_of(css(".current .stars")))
}

test "a harvest earns nothing on its way in, or if it's called off" {
  set_time_limit(2m)
  tab = open_game()
  tab.set_frame_rate(4)
  lay_whole_farm(tab)
  for way_out in ["escape", "ctrl+z", "reload"] {
    tab.click("Harvest")
    wait(3s)
    expect tab.is_visible("Skip") and text(tab, "#tally") != "0"
    expect earned(tab) == ("", "0 of 3 stars") and tab.count(css(".outcome .stars")) == 0
    if way_out == "reload" { tab.reload() } else { tab.press(way_out) }
    wait(10s)
    expect earned(tab) == ("", "0 of 3 stars")
    if way_out == "ctrl+z" { tab.click("Redo") }
  }

  harvest_at_once(tab)
  expect earned(tab) == ("Your best is $2,372", "1 of 3 stars")
}

test "leaving a farm in the middle of a harvest earns nothing on either farm" {
  set_time_limit(2m)
  tab = open_game()
  tab.set_frame_rate(4)
  lay_whole_farm(tab)
  tab.click("Harvest")
  wait(1s)
  go_to(tab, "2. El Arroyo")
  wait(12s)
  tab.click(css(".current"))
  expect tab.count(css(".tile")) == 8 and tab.count(css(".tile small, .tile .earned")) == 0
}

test "if two tabs harvest one farm, the cheaper is kept, though the dearer ends later" {
  set_time_limit(2m)
  (cheaper, dearer) = (open_game(), open_game())
  for tab in [cheaper, dearer] { tab.set_frame_rate(4) }
  lay_whole_farm(cheaper)
  for tab in [cheaper, dearer] { tab.click("Harvest") }
  wait(12s)
  for tab in [cheaper, dearer] { expect text(tab, ".outcome h2") == "All 70 bunches packed" }
  click_at(dearer, [(104, 22), (110, 10)])
  dearer.click("Harvest")
  wait(14s)
  expect text(dearer, ".outcome h2") == "All 70 bunches packed"
    and text(dearer, "#cost") == "$2,506"
  for tab in [cheaper, dearer] { expect text(tab, "#best") == "Your best is $2,372" }
}

// This is how a logbook has been saved from the start.
fn logbook_with(price: Int) -> Text {
  cableway =
    `{"junctions":[{"at":{"x":1300,"y":2908},"next":0},{"at":{"x":5000,"y":3000},"next":0}]}`
  best = `{"price":` + "{price}" + `,"cableway":` + cableway + "}"
  `{"last_farm":2,"entries":[{"number":2,"cableway":`
    + cableway
    + `,"best":`
    + best
    + `,"quote":1000}]}`
}

test "a logbook that was saved earlier brings back its farm, cableway, price and stars" {
  tab = open_game("/?farm=1")
  for (price, stars) in [(1020, 3), (1021, 2), (1100, 2), (1101, 1)] {
    tab.store(:local, "cableway", logbook_with(price))
    tab.visit("/")
    expect cables(tab) == ["M5000 3000L1300 2908"]
    expect earned(tab) == ("Your best is ${price.with_commas()}", "{stars} of 3 stars")
  }
}

test "one entry that can't be read sets the whole logbook aside" {
  tab = open_game()
  click_at(tab, [(40, 53)])
  expect text(tab, "#cost") == "$270"
  stored = tab.stored(:local, "cableway") else panic("the span has been saved")
  tab.store(:local, "cableway", stored.replace(`"entries":[`, `"entries":[{"number":10000},`))
  tab.reload()
  expect text(tab, "#farm") == "Farm 1: La Semilla" and cables(tab).is_empty()
  expect text(tab, "#cost") == "$0" and tab.is_disabled("Undo")
}

test "a tab that was left open doesn't erase what has since been laid in another" {
  set_time_limit(2m)
  (left_open, other) = (open_game(), open_game())
  click_at(other, [(30, 55), (50, 53), (85, 52)])
  laid = cables(other)
  other.close()
  click_at(left_open, [(40, 20)])
  left_open.click("Undo")
  left_open.reload()
  expect cables(left_open) == laid
}

test "an edit in another tab calls off a harvest and starts Undo afresh, unless it's to another farm" {
  set_time_limit(2m)
  (tab, same_farm, other_farm) = (open_game(), open_game(), open_game("/?farm=2"))
  click_at(tab, [(65, 25)])
  tab.click("Harvest")
  click_at(other_farm, [(50, 30)])
  expect tab.is_visible("Skip") and tab.is_enabled("Undo")
  click_at(same_farm, [(40, 70)])
  expect tab.is_visible("Harvest") and tab.is_disabled("Undo") and cables(tab).size == 2
}

table Move | keys: Str {
  lay      | "right right enter"
  nudge    | "shift+up"
  remove   | "delete"
  undo     | "ctrl+z"
  redo     | "ctrl+shift+z"
  tighten  | "t"
  harvest  | "h"
}

// A tab can only build on what it shows, so this leaves it no older cableway to save.
test "after any two moves in two tabs on one farm, a tab at rest shows the cableway that's saved" {
  set_time_limit(2m)
  (one, other) = (open_tab("/"), open_tab("/"))
  for first in Move.all {
    for second in Move.all {
      for (tab, move) in [(one, Move.lay), (one, first), (other, second)] {
        for key in move.keys.words() { tab.press_in(css(map), key) }
        wait(40ms)
        stored = json.decode<Logbook>(tab.stored(:local, "cableway") else "")
        saved = stored.entry(1).cableway else panic("the first move lays a span")
        for either in [one, other] {
          expect either.is_visible("Stop") or cables(either) == saved.lines().map(segment)
        }
      }

      if one.is_enabled("Clear") { one.click("Clear") }
    }
  }
}

test "what's undone or redone stays that way after a reload" {
  tab = open_game()
  click_at(tab, [(40, 50), (65, 25)])
  tab.click("Undo")
  tab.reload()
  expect cables(tab).size == 1
  click_at(tab, [(40, 70)])
  tab.click("Undo")
  tab.click("Redo")
  tab.reload()
  expect cables(tab).size == 2
}

test "a saved cableway that loops, leaves the farm or starts at the wrong shed isn't loaded" {
  tab = open_game()
  (home, away) = (`{"at":{"x":1300,"y":5311},"next":0}`, `{"at":{"x":4000,"y":5000},"next":0}`)
  looped = away.replace(`"next":0`, `"next":1`)
  leaking = home.replace(`"next":0`, `"next":7`)
  cases = [
    ("{home},{away}", 1),
    ("{home},{looped}", 0),
    ("{away},{home}", 0),
    ("{leaking},{away}", 0),
    ("{home},{away.replace("4000", "12000")}", 1),
    ("{home},{away.replace("4000", "12001")}", 0),
  ]
  for (junctions, spans) in cases {
    load(tab, 1, junctions)
    expect cables(tab).size == spans
  }
}

test "the cheapest full harvest is remembered, and can be laid again" {
  set_time_limit(2m)
  tab = open_game()
  tab.set_frame_rate(4)
  lay_whole_farm(tab)
  laid = cables(tab)
  tab.click("Harvest")
  wait(12s)
  expect text(tab, "#best") == "Your best is $2,372"

  // One of these costs more, and the other strands some plants.
  click_at(tab, [(110, 10)])
  for _ in 0..2 {
    harvest_at_once(tab)
    tab.click("Cut")
    tab.click("Cut")
  }

  tab.reload()
  tab.click("Lay it again")
  expect cables(tab) == laid
  harvest_at_once(tab)
  tab.click("Next farm")
  expect text(tab, "#farm") == "Farm 2: El Arroyo" and tab.count(css("#best")) == 0
  tab.click(css(".current"))
  expect text(tab, ".tile small") == "$2,372" and tab.count(css(".tile .earned")) == 1
}

test "two tabs on different farms don't erase each other's work" {
  (first, second) = (open_game(), open_game("/?farm=2"))
  click_at(first, [(40, 50)])
  click_at(second, [(50, 30)])
  click_at(first, [(65, 25)])
  first.reload()
  second.reload()
  expect cables(first).size == 2 and cables(second).size == 1
}

test "the plain address opens the farm that was last worked on or chosen, and not one only seen" {
  set_time_limit(2m)
  tab = open_game("/?farm=12")
  click_at(tab, [(40, 40)])
  laid = cables(tab)
  expect text(tab, "#cost") == "$271"
  tab.visit("/?farm=13")

  // The foreman saves his price meanwhile.
  wait(2s)
  expect tab.is_visible(css("#quote"))
  tab.visit("/")
  expect text(tab, "#farm").starts_with("Farm 12:") and cables(tab) == laid
  go_to(tab, "3. Las Palmas")
  tab.visit("/")
  expect text(tab, "#farm").starts_with("Farm 3:")
}

test "choosing a farm in the list counts even if a link has it open already" {
  tab = open_game("/?farm=2")
  go_to(tab, "2. El Arroyo")
  tab.visit("/")
  expect text(tab, "#farm") == "Farm 2: El Arroyo"
}

test "with tabs on two farms, the last edit decides, even an Undo, and neither tab changes farm" {
  set_time_limit(2m)
  (plain, linked) = (open_game(), open_game("/?farm=2"))
  click_at(plain, [(40, 50)])
  click_at(linked, [(50, 30)])

  // Selecting a junction changes no cable.
  click_at(plain, [(13, 53)])
  expect text(plain, "#farm") == "Farm 1: La Semilla"
  expect text(open_game(), "#farm") == "Farm 2: El Arroyo"
  plain.click("Undo")
  expect text(open_game(), "#farm") == "Farm 1: La Semilla"
  expect text(linked, "#farm") == "Farm 2: El Arroyo"
}
