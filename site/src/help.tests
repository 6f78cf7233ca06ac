import test_tabs { css, open_tab }
import ./player { cables, click_at, open_game }

with test_tabs

test "while the help is open, the shortcuts leave the cable alone" {
  tab = open_game()
  click_at(tab, [(30, 53)])
  tab.click("How to play")
  expect tab.has_text(
    css("dialog"),
    "Cable is $10 a meter. Each stretch of a span that's over a ditch is $150 more",
  )
  tab.press("x")
  tab.press("escape")
  expect cables(tab).size == 1 and tab.count(css("dialog")) == 0
}

test "the help explains advice and dropping on a span, and lists the keys for advice" {
  tab = open_tab("/")
  tab.click("How to play")
  for words in ["Advise asks the foreman", "is crossed out", "Drop a junction on another span"] {
    expect tab.has_text(css("dialog"), words)
  }

  expect tab.has_text(css(".shortcuts"), "Do what's advised")
}

test "the help explains spare junctions" {
  tab = open_tab("/")
  tab.click("How to play")
  for words in ["takes out spare junctions", "less than 3°", "One stays if"] {
    expect tab.has_text(css("dialog"), words)
  }
}

test "the help explains a click on a span, the keys during a drag, and what Tighten leaves" {
  tab = open_tab("/")
  tab.click("How to play")
  for words in ["there's no room", "During a drag", "a red span longer", "add a crossing"] {
    expect tab.has_text(css("dialog"), words)
  }
}

test "the help says that a junction only moves on its own span or one that's farther out" {
  tab = open_tab("/")
  tab.click("How to play")
  expect tab.has_text(
    css("dialog"),
    "It only moves if it has none, or if that span is its own or farther out on its branch.",
  )
}
