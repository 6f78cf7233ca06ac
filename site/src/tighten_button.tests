import test_tabs { css, wait }
import ./generator { generate }
import ./player {
  cables, click_at, figures, go_to, harvest_at_once, is_selected_near, lay_a_row, lay_whole_farm,
  load, load_cableway, open_game, price, selected_at, text, tighten,
}
import ./samples { chain_in_centimeters }

with test_tabs

test "tightening lowers the cost as it goes, keeps every plant, and is one step to undo" {
  set_time_limit(2m)
  tab = open_game()
  expect tab.is_disabled("Tighten")
  lay_whole_farm(tab)
  (laid, before) = (cables(tab), price(tab, "#cost"))
  tab.click("Tighten")
  var cost = before
  for _ in 0..12 {
    wait(200ms)
    expect price(tab, "#cost") <= cost and text(tab, "#reached") == "70 of 70"
    cost = price(tab, "#cost")
  }

  expect cost < before - 300 and cables(tab).size == laid.size
  expect tab.has_text(css(".message"), "Tightening saved ${before - cost}.")
  tab.click("Undo")
  expect cables(tab) == laid
}

test "Stop keeps what has been saved so far" {
  tab = open_game()
  click_at(tab, [(40, 50), (65, 25)])
  tab.click("Tighten")
  wait(200ms)
  tab.click("Stop")
  stopped = cables(tab)
  wait(3s)
  expect cables(tab) == stopped and price(tab, "#cost") < 625
}

test "tightening a cableway that can't be bettered says so, and is no step to undo" {
  set_time_limit(2m)
  tab = open_game()
  junctions = `{"at":{"x":1300,"y":5311},"next":0},{"at":{"x":1700,"y":5311},"next":0}`
  load(tab, 1, junctions)
  tab.click("Tighten")
  wait(3s)
  expect tab.has_text(css(".message"), "Tightening found nothing to save.")
  expect cables(tab) == ["M1700 5311L1300 5311"] and tab.is_disabled("Undo")
}

test "on a farm with a ditch, tightening saves money and keeps the plants beyond the ditch" {
  set_time_limit(2m)
  tab = open_game("/?farm=2")
  click_at(tab, [(40, 20), (93, 29), (110, 70)])
  (before, in_reach) = (price(tab, "#cost"), tab.count(css(".plant.reached")))
  tab.click("Tighten")
  wait(3s)
  expect price(tab, "#cost") < before and tab.count(css(".trestle")) == 1
  expect in_reach > 0 and tab.count(css(".plant.reached")) >= in_reach
}

test "a plant that comes into reach during tightening isn't stranded again" {
  set_time_limit(2m)
  tab = open_game()
  click_at(tab, [(46, 13), (29, 77)])
  tab.click("Tighten")
  var in_reach = 0
  for _ in 0..25 {
    wait(100ms)
    expect tab.count(css(".plant.reached")) >= in_reach
    in_reach = tab.count(css(".plant.reached"))
  }

  expect in_reach > 0 and tab.is_visible("Tighten")
}

test "a bend that's pulled straight loses its junction, and it's all one step to undo" {
  set_time_limit(2m)
  tab = open_game()
  click_at(tab, [(45, 40), (80, 53)])
  laid = cables(tab)
  expect figures(tab) == (2, 719, 13)
  tighten(tab)
  expect text(tab, ".good .message") == "Tightening saved $74 and took out 1 spare junction."
  expect figures(tab) == (1, 645, 13) and is_selected_near(tab, 77_50, 53_00)

  cleared = cables(tab)
  tab.click("Undo")
  expect cables(tab) == laid and price(tab, "#cost") == 719
  expect selected_at(tab) == (80_00, 53_00)
  tab.click("Redo")
  expect cables(tab) == cleared
  tab.reload()
  expect cables(tab) == cleared
  tighten(tab)
  expect text(tab, ".message").starts_with("Tightening found nothing to save.")
}

test "a junction stays if its turn grows to 3 degrees as the others go" {
  set_time_limit(2m)
  tab = open_game()
  lay_a_row(tab)
  tighten(tab)
  expect text(tab, ".message") == "Tightening saved $127 and took out 2 spare junctions."
  expect figures(tab) == (2, 645, 13)
}

test "a tightening that's stopped or cut short takes none out, even near its end" {
  set_time_limit(2m)
  tab = open_game()
  lay_a_row(tab)
  for (time, button) in [(500ms, "Stop"), (1700ms, "Stop"), (1700ms, "Advise")] {
    tab.click("Tighten")
    wait(time)
    tab.click(button)
    wait(500ms)
    expect cables(tab).size == 4 and price(tab, "#cost") < 772
    tab.click("Undo")
  }
}

test "a selected junction that goes passes the selection toward the shed" {
  set_time_limit(2m)
  tab = open_game()
  lay_a_row(tab)
  click_at(tab, [(50, 53)])
  tighten(tab)
  expect tab.count(css(".dock.selected")) == 1
  tab.click("Undo")
  expect selected_at(tab) == (50_00, 53_00)
  click_at(tab, [(70, 52)])
  tighten(tab)
  expect is_selected_near(tab, 70_00, 53_00)
}

test "a junction goes even if nothing is saved, and Undo brings it back" {
  set_time_limit(2m)
  tab = open_game()
  click_at(tab, [(80, 53)])
  tighten(tab)
  click_at(tab, [(45, 53)])
  split = cables(tab)
  expect figures(tab) == (2, 645, 13)
  tighten(tab)
  expect text(tab, ".good .message") == "Tightening took out 1 spare junction."
  expect figures(tab) == (1, 645, 13)
  tab.click("Undo")
  expect cables(tab) == split
}

test "a span that's cleared over a ditch shows in another tab, and carries the harvest" {
  set_time_limit(2m)
  (tab, other) = (open_game("/?farm=2"), open_game("/?farm=2"))
  click_at(tab, [(50, 29), (94, 29)])
  expect price(tab, "#cost") == 960
  tighten(tab)
  expect text(tab, ".message") == "Tightening saved $26 and took out 1 spare junction."
  expect figures(tab) == (1, 934, 14) and tab.count(css(".trestle")) == 1
  expect cables(other) == cables(tab)
  harvest_at_once(tab)
  expect text(tab, ".outcome").starts_with("14 packed,")
}

test "where no junction is spare, the message gives just the saving" {
  set_time_limit(2m)
  tab = open_game()
  lay_whole_farm(tab)
  expect price(tab, "#cost") == 2372
  tighten(tab)
  expect text(tab, ".message") == "Tightening saved $392." and figures(tab) == (8, 1980, 70)
}

test "a spare junction that holds a plant in reach stays" {
  set_time_limit(2m)
  tab = open_game()
  click_at(tab, [(35, 45), (61, 37), (84, 45)])
  tighten(tab)
  expect text(tab, ".message") == "Tightening saved $40." and figures(tab) == (3, 710, 14)
}

test "a straight run loses all its junctions, though rounding puts some of the saving back" {
  set_time_limit(2m)
  tab = open_game()
  click_at(tab, List.filled_by(14, i => (19 + 6 * i, 50 - 3 * i)))
  expect cables(tab).size == 14 and price(tab, "#cost") == 939
  tighten(tab)
  expect text(tab, ".message") == "Tightening saved $12 and took out 13 spare junctions."
  expect figures(tab) == (1, 927, 23)
}

test "along a run that's nearly straight, only the junctions that hold a plant stay" {
  set_time_limit(2m)
  tab = open_game()
  click_at(tab, [(31, 58), (49, 62), (68, 67), (86, 71), (104, 76)])
  expect price(tab, "#cost") == 938
  tighten(tab)
  expect text(tab, ".message") == "Tightening saved $34 and took out 2 spare junctions."
  expect figures(tab) == (3, 904, 19)
}

test "a branch that's too sharp doesn't keep another from being pulled in" {
  set_time_limit(2m)
  sharp = chain_in_centimeters(generate(2), [(50_53, 17_21), (28_30, 3_61)])
  tab = open_game("/?farm=2")
  load_cableway(tab, 2, sharp)
  click_at(tab, [(13, 29), (20, 22)])
  expect figures(tab) == (3, 754, 5) and tab.count(css(".span.closed")) == 1
  tighten(tab)
  (spans, cost, plants) = figures(tab)
  expect spans == 3 and cost <= 711 and plants == 5

  // The new span's tip is still selected.
  (x, y) = selected_at(tab)
  expect (x - 13_00).pow(2) + (y - 29_08).pow(2) < 6_00.pow(2)
}

test "a second tightening may save more, and is a step to undo of its own" {
  set_time_limit(2m)
  tab = open_game("/?farm=4")
  click_at(tab, [(28, 32), (84, 40), (98, 68)])
  expect figures(tab) == (3, 1333, 20)
  tighten(tab)
  expect text(tab, ".message") == "Tightening saved $172." and figures(tab) == (3, 1161, 24)
  tighten(tab)
  expect text(tab, ".message") == "Tightening saved $224." and figures(tab) == (3, 937, 26)
  tab.click("Undo")
  expect figures(tab) == (3, 1161, 24)
}

test "a spare junction stays for ten cents of rounding if nothing was saved, but can be removed" {
  set_time_limit(2m)
  tab = open_game()
  click_at(tab, [(90, 27)])
  tighten(tab)
  expect figures(tab) == (1, 565, 13)
  click_at(tab, [(38, 39)])
  tighten(tab)
  expect text(tab, ".message").starts_with("Tightening found nothing to save.")
  expect figures(tab) == (2, 565, 13)
  tab.click("Remove")
  expect figures(tab) == (1, 565, 13)
}

test "an edit in the middle of tightening stops it, and isn't lost" {
  tab = open_game()
  click_at(tab, [(40, 50), (65, 25)])
  tab.click("Tighten")
  wait(200ms)
  click_at(tab, [(97, 10)])
  wait(3s)
  expect cables(tab).size == 3 and cables(tab)[2].starts_with("M9700 1000L")
}

test "Undo in the middle of tightening takes back just the tightening" {
  tab = open_game()
  click_at(tab, [(40, 50), (65, 25)])
  tab.click("Tighten")
  wait(200ms)
  tab.click("Undo")
  wait(3s)
  expect cables(tab) == ["M4000 5000L1300 5311", "M6500 2500L4000 5000"]
}

test "a harvest in the middle of tightening rides the cable as it has been tightened" {
  tab = open_game()
  click_at(tab, [(40, 50), (65, 25)])
  tab.click("Tighten")
  wait(200ms)
  tightened = cables(tab)
  tab.click("Harvest")
  expect cables(tab) == tightened and price(tab, "#cost") < 625
}

test "leaving a farm in the middle of tightening keeps the work on that farm" {
  tab = open_game()
  click_at(tab, [(40, 50), (65, 25)])
  tab.click("Tighten")
  go_to(tab, "2. El Arroyo")
  wait(200ms)
  expect cables(tab).is_empty()
  go_to(tab, "1. La Semilla")
  expect cables(tab).size == 2 and text(tab, "#cost") != "$625"
}
