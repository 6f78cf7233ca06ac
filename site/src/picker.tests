import test_tabs { css, wait }
import ./player { cables, click_at, go_to, harvest_at_once, lay_whole_farm, load, open_game, text }

with test_tabs

test "each farm keeps its own cableway, and Undo doesn't carry over" {
  tab = open_game()
  click_at(tab, [(40, 50)])
  go_to(tab, "2. El Arroyo")
  expect text(tab, "#farm") == "Farm 2: El Arroyo" and tab.address() == "/?farm=2"
  expect cables(tab).is_empty() and tab.is_disabled("Undo")
  click_at(tab, [(50, 30)])
  tab.visit("/")
  expect cables(tab) == ["M5000 3000L1300 2908"]
  go_to(tab, "1. La Semilla")
  expect cables(tab) == ["M4000 5000L1300 5311"]
}

test "choosing the farm that's open changes nothing, and a later farm is listed once it has cable" {
  tab = open_game("/?farm=27")
  click_at(tab, [(40, 50)])
  go_to(tab, "27. La Semilla")
  expect cables(tab).size == 1 and tab.is_enabled("Undo")
}

test "the plain address opens the farm that was last worked on or chosen, and not one only seen" {
  set_time_limit(2m)
  tab = open_game("/?farm=12")
  click_at(tab, [(40, 40)])
  laid = cables(tab)
  expect text(tab, "#cost") == "$271"
  tab.visit("/?farm=13")

  // The foreman saves his price meanwhile.
  wait(2s)
  expect tab.is_visible(css("#quote"))
  tab.visit("/")
  expect text(tab, "#farm").starts_with("Farm 12:") and cables(tab) == laid
  go_to(tab, "3. Las Palmas")
  tab.visit("/")
  expect text(tab, "#farm").starts_with("Farm 3:")
}

test "choosing a farm in the list counts even if a link has it open already" {
  tab = open_game("/?farm=2")
  go_to(tab, "2. El Arroyo")
  tab.visit("/")
  expect text(tab, "#farm") == "Farm 2: El Arroyo"
}

test "with tabs on two farms, the last edit decides, even an Undo, and neither tab changes farm" {
  set_time_limit(2m)
  (plain, linked) = (open_game(), open_game("/?farm=2"))
  click_at(plain, [(40, 50)])
  click_at(linked, [(50, 30)])

  // Selecting a junction changes no cable.
  click_at(plain, [(13, 53)])
  expect text(plain, "#farm") == "Farm 1: La Semilla"
  expect text(open_game(), "#farm") == "Farm 2: El Arroyo"
  plain.click("Undo")
  expect text(open_game(), "#farm") == "Farm 1: La Semilla"
  expect text(linked, "#farm") == "Farm 2: El Arroyo"
}

test "a span over a ditch is drawn with a trestle, and costs $150 more" {
  tab = open_game("/?farm=2")
  click_at(tab, [(93, 29)])
  expect text(tab, ".item span") == "80.0 m of cable | $800 | 1 ditch crossing | $150"
  expect text(tab, "#cost") == "$950" and tab.count(css(".trestle")) == 1
}

test "a farm can be opened by its number, but not by one that's out of range" {
  tab = open_game("/?farm=0")
  expect text(tab, "#farm") == "Farm 1: La Semilla"
  tab.click(css(".current"))
  tab.type("Or any farm up to 9999", "10000")
  expect tab.is_disabled("Go")
  tab.type("Or any farm up to 9999", "27")
  tab.click("Go")
  expect text(tab, "#farm") == "Farm 27: La Semilla" and tab.count(css("dialog")) == 0
}

test "the cheapest full harvest is remembered, and can be laid again" {
  set_time_limit(2m)
  tab = open_game()
  tab.set_frame_rate(4)
  lay_whole_farm(tab)
  laid = cables(tab)
  tab.click("Harvest")
  wait(12s)
  expect text(tab, "#best") == "Your best is $2,372"

  // One of these costs more, and the other strands some plants.
  click_at(tab, [(110, 10)])
  for _ in 0..2 {
    harvest_at_once(tab)
    tab.click("Cut")
    tab.click("Cut")
  }

  tab.reload()
  tab.click("Lay it again")
  expect cables(tab) == laid
  harvest_at_once(tab)
  tab.click("Next farm")
  expect text(tab, "#farm") == "Farm 2: El Arroyo" and tab.count(css("#best")) == 0
  tab.click(css(".current"))
  expect text(tab, ".tile small") == "$2,372" and tab.count(css(".tile .earned")) == 1
}

test "a saved cableway that loops, leaves the farm or starts at the wrong shed isn't loaded" {
  tab = open_game()
  (home, away) = (`{"at":{"x":1300,"y":5311},"next":0}`, `{"at":{"x":4000,"y":5000},"next":0}`)
  looped = away.replace(`"next":0`, `"next":1`)
  leaking = home.replace(`"next":0`, `"next":7`)
  cases = [
    ("{home},{away}", 1),
    ("{home},{looped}", 0),
    ("{away},{home}", 0),
    ("{leaking},{away}", 0),
    ("{home},{away.replace("4000", "12000")}", 1),
    ("{home},{away.replace("4000", "12001")}", 0),
  ]
  for (junctions, spans) in cases {
    load(tab, 1, junctions)
    expect cables(tab).size == spans
  }
}

test "two tabs on different farms don't erase each other's work" {
  (first, second) = (open_game(), open_game("/?farm=2"))
  click_at(first, [(40, 50)])
  click_at(second, [(50, 30)])
  click_at(first, [(65, 25)])
  first.reload()
  second.reload()
  expect cables(first).size == 2 and cables(second).size == 1
}

test "what's undone or redone stays that way after a reload" {
  tab = open_game()
  click_at(tab, [(40, 50), (65, 25)])
  tab.click("Undo")
  tab.reload()
  expect cables(tab).size == 1
  click_at(tab, [(40, 70)])
  tab.click("Undo")
  tab.click("Redo")
  tab.reload()
  expect cables(tab).size == 2
}
