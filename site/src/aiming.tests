import test_tabs { css }
import ./generator { generate }
import ./samples { chain }
import ./player { aim, click_at, load_cableway, open_game, text }

with test_tabs

test "before a click, the map shows its price and the plants that it would reach" {
  tab = open_game()
  click_at(tab, [(40, 50)])
  aim(tab, 65, 25)
  expect text(tab, ".tag") == "+$354" and tab.count(css(".gained")) == 13
  expect text(tab, "#cost") == "$272"

  tab.hover("Clear")
  expect tab.count(css(".ghost-cable")) == 0
}

test "it warns of a span that would be too sharp or too short" {
  tab = open_game()
  click_at(tab, [(30, 53), (65, 53)])
  aim(tab, 65, 25)
  expect text(tab, ".tag") == "Too sharp: 90°" and tab.count(css(".gained")) == 0
  aim(tab, 68, 53)
  expect text(tab, ".tag") == "Under 4 m"
}

test "the fan opens away from the shed" {
  tab = open_game()
  expect tab.count(css(".fan")) == 0
  click_at(tab, [(30, 53), (50, 73)])
  expect tab.attribute(css(".fan"), "transform") == "translate(5000 7300) rotate(45)"
}

test "a span that would hang from a closed one promises no plants" {
  tab = open_game()
  click_at(tab, [(30, 53), (65, 53), (65, 43)])
  aim(tab, 65, 25)
  expect tab.count(css(".ghost-cable.bad")) == 1 and tab.count(css(".gained")) == 0
}

test "the price of a span includes the ditch that it would cross" {
  tab = open_game("/?farm=2")
  aim(tab, 93, 29)
  expect text(tab, ".tag") == "+$950"
}

test "a turn that's only just too sharp doesn't read as 60°" {
  tab = open_game()
  click_at(tab, [(30, 53), (65, 53)])
  aim(tab, 80, 27)
  expect text(tab, ".tag") == "Too sharp: 61°"
  aim(tab, 80, 28)
  expect text(tab, ".tag") == "+$292"
}

test "a saved span of no length is under 4 m, and the one beyond it isn't called too sharp" {
  tab = open_game()
  load_cableway(tab, 1, chain(generate(1), [(30, 55), (70, 52), (70, 52), (90, 52)]))
  expect text(tab, ".tag") == "Under 4 m" and tab.count(css(".span.closed")) == 2

  // Removing the last junction selects the upper of the two that are in one place.
  click_at(tab, [(90, 52)])
  tab.click("Remove")
  aim(tab, 90, 52)
  expect text(tab, ".tag") == "Under 4 m | +$200" and tab.count(css(".ghost-cable.bad")) == 1
}
