import test_tabs
import ./player { cables, click_at, go_to, open_game, text }

with test_tabs

test "selecting a junction is no step to undo" {
  tab = open_game()
  click_at(tab, [(40, 50), (65, 25), (40, 50)])
  tab.click("Undo")
  expect cables(tab) == ["M4000 5000L1300 5311"]
}

test "Remove, Cut and Clear can each be undone and redone" {
  tab = open_game()
  click_at(tab, [(30, 50), (50, 45), (65, 25), (50, 45)])
  laid = cables(tab)
  tab.click("Remove")
  expect cables(tab) == ["M3000 5000L1300 5311", "M6500 2500L3000 5000"]
  tab.click("Undo")
  tab.click("Cut")
  expect cables(tab) == ["M3000 5000L1300 5311"]
  tab.click("Clear")
  expect cables(tab).is_empty()
  tab.click("Undo")
  tab.click("Undo")
  expect cables(tab) == laid
  tab.click("Redo")
  expect cables(tab) == ["M3000 5000L1300 5311"]
}

test "each farm keeps its own cableway, and Undo doesn't carry over" {
  tab = open_game()
  click_at(tab, [(40, 50)])
  go_to(tab, "2. El Arroyo")
  expect text(tab, "#farm") == "Farm 2: El Arroyo" and tab.address() == "/?farm=2"
  expect cables(tab).is_empty() and tab.is_disabled("Undo")
  click_at(tab, [(50, 30)])
  tab.visit("/")
  expect cables(tab) == ["M5000 3000L1300 2908"]
  go_to(tab, "1. La Semilla")
  expect cables(tab) == ["M4000 5000L1300 5311"]
}
