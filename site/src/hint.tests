import test_tabs { BrowserTab, css, wait }
import ./player { ask, click_at, lay_a_row, lay_a_vee, open_game, price, text, tighten }

with test_tabs

fn covers_nothing(tab: BrowserTab) -> Bool {
  others =
    tab.bounding_boxes(css("h1, .masthead button, .stage, .panel button, .ledger, .targets, .best"))
  tab.bounding_boxes(css(".message")).all(box => not others.any(other => box.overlaps(other)))
}

test "after three tightenings only the third's message shows, and it covers nothing" {
  set_time_limit(2m)
  tab = open_game()
  lay_a_row(tab)
  for _ in 0..2 { tighten(tab) }
  before = price(tab, "#cost")
  tighten(tab)
  expect price(tab, "#cost") == before and before < 772
  expect tab.count(css(".message")) == 1
  expect text(tab, ".message").starts_with("Tightening found nothing to save. Try Advise")
  for (width, height) in [(1800, 932), (390, 844)] {
    tab.resize(width, height)
    box = tab.bounding_box(css(".message"))
    expect covers_nothing(tab) and box.y >= 0.0 and box.y + box.height <= F64(height)
  }
}

test "in a window of any shape, neither message covers anything" {
  set_time_limit(2m)
  tab = open_game()
  lay_a_row(tab)
  for (presses, words) in [(1, "Tightening saved"), (2, "Tightening found nothing")] {
    for _ in 0..presses { tighten(tab) }
    for width in [320, 560, 561, 821, 1800] {
      for height in [256, 640, 932] {
        tab.resize(width, height)
        expect covers_nothing(tab)
        expect tab.count(css(".message")) == 1 and text(tab, ".message").starts_with(words)
      }
    }
  }
}

test "the message gives way to the hint after five seconds, and no button moves" {
  set_time_limit(2m)
  tab = open_game()
  lay_a_row(tab)
  tab.resize(390, 844)
  tighten(tab)
  buttons = tab.bounding_boxes(css(".panel button"))
  wait(4s)
  expect text(tab, ".message")
    == "Tightening saved ${772 - price(tab, "#cost")} and took out 2 spare junctions."
  expect not tab.is_visible(css(".hint"))
  wait(1s)
  expect tab.count(css(".message")) == 0 and tab.is_visible(css(".hint"))
  expect tab.bounding_boxes(css(".panel button")) == buttons
}

test "the message goes as soon as the cable changes, in this tab or another" {
  set_time_limit(2m)
  (tab, other) = (open_game(), open_game())
  lay_a_row(tab)
  for (editor, button) in [(tab, "Undo"), (other, "Clear")] {
    tighten(tab)
    expect tab.count(css(".message")) == 1
    editor.click(button)
    expect tab.count(css(".message")) == 0
  }
}

test "in a window of any shape, an offer comes into view and covers nothing" {
  set_time_limit(2m)
  lay_a_vee(open_game())
  for (width, height) in [(320, 256), (360, 640), (390, 844), (844, 390), (1280, 540)] {
    // A new tab starts at the top of the page.
    tab = open_game()
    tab.resize(width, height)
    expect ask(tab).starts_with("Rejoin") and covers_nothing(tab)
    expect not tab.overflows_horizontally(css("html"))
    others = tab.bounding_boxes(css(".stage, .actions, .tools, .ledger, .targets, .current"))
    boxes = tab.bounding_boxes(css(".message, .choices button"))
    expect boxes.size == 3
    for box in boxes {
      expect box.y >= 0.0 and box.y + box.height <= F64(height)
      expect not others.any(other => box.overlaps(other))
    }

    expect height < 390 or tab.bounding_box(css(".map")).y >= 0.0
  }
}

test "on a phone, a finger can ask, and leave the advice or take it" {
  tab = open_game()
  lay_a_vee(tab)
  tab.resize(360, 640)
  for (choice, cost) in [("Leave it", 1252), ("Do it", 960)] {
    tab.tap("Advise")
    wait(100ms)
    expect tab.bounding_box(choice).height >= 40.0
    tab.tap(choice)
    expect price(tab, "#cost") == cost and tab.is_visible(css(".hint"))
  }
}

test "the hint follows the cableway, and only open spans light the ground" {
  tab = open_game()
  expect tab.has_text(css(".hint"), "Click the field")
  click_at(tab, [(40, 50), (65, 25)])
  expect text(tab, ".hint").starts_with("57 plants to go.")
  click_at(tab, [(40, 10)])
  expect tab.has_text(css(".hint"), "a turn of over 60°") and tab.count(css(".reach path")) == 2
}
