// Asking the foreman, and taking or leaving what he says.
import test_tabs { BrowserTab, css, role, wait }
import ./generator { generate }
import ./samples { fan }
import ./player {
  ask, cables, click_at, drag, go_to, harvest_at_once, lay_a_vee, lay_whole_farm, load_cableway,
  map, open_game, price, selected_at, text,
}

with test_tabs

fn saving_of_rejoin(words: Str) -> Int {
  words.strip_prefix("Rejoin this branch to save $")?.to_int() else panic("it isn't a rejoin")
}

test "on a bare farm there's nothing to ask about" {
  tab = open_game()
  expect tab.is_disabled("Advise")
  for key in ["a", "d"] { tab.press_in(css(map), key) }
  wait(100ms)
  expect tab.count(css(".message")) == 0 and tab.is_disabled("Undo")
}

test "a branch that reaches nothing is cut, but only on Do it, and as one step to undo" {
  tab = open_game()
  click_at(tab, [(80, 53), (13, 53), (20, 30), (30, 15)])
  (laid, saved) = (cables(tab), tab.stored(:local, "cableway"))
  expect ask(tab) == "Cut this branch to save $422"
  expect tab.is_visible("The foreman is pacing out his own plan…")
  expect text(tab, "#cost") == "$1,092" and text(tab, "#reached") == "13 of 70"
  expect cables(tab) == laid and tab.stored(:local, "cableway") == saved

  tab.click("Do it")
  expect cables(tab) == laid[..1] and tab.count(css(".dock.selected")) == 1
  expect text(tab, "#cost") == "$670" and text(tab, "#reached") == "13 of 70"
  expect cables(open_game()) == laid[..1]
  expect ask(tab) == "No single change saves money." and not tab.is_visible("Do it")
  tab.click("Undo")
  expect cables(tab) == laid and text(tab, "#cost") == "$1,092" and tab.count(css(".message")) == 0

  _ = ask(tab)
  tab.reload()
  expect cables(tab) == laid and tab.count(css(".message")) == 0
}

test "a needless bend is removed, and a closed span is cut" {
  tab = open_game()
  click_at(tab, [(45, 40), (80, 53)])
  expect text(tab, "#cost") == "$719" and ask(tab) == "Remove this junction to save $49"
  tab.click("Do it")
  expect cables(tab) == ["M8000 5300L1300 5311"] and text(tab, "#cost") == "$670"
  expect selected_at(tab) == (80_00, 53_00)

  click_at(tab, [(64, 25)])
  expect text(tab, "#cost") == "$992" and tab.count(css(".span.closed")) == 1
  expect ask(tab) == "Cut this branch to save $322"
  tab.click("Do it")
  expect text(tab, "#cost") == "$670"
}

test "where a cut would strand plants, a span is rejoined at a new junction" {
  tab = open_game()
  lay_a_vee(tab)
  saving = saving_of_rejoin(ask(tab))
  expect 286 <= saving <= 299 and text(tab, "#cost") == "$1,252"
  tab.click("Do it")

  // That's within 3 m of (48, 34).
  expect cables(tab) == ["M4724 3424L1300 5311", "M6400 2500L4724 3424", "M8000 5300L4724 3424"]
  expect tab.count(css(".span.closed")) == 0 and text(tab, "#reached") == "26 of 70"
  expect price(tab, "#cost") == 1252 - saving and selected_at(tab) == (64_00, 25_00)
}

test "a rejoin saves a crossing, and takes out the junction that it left" {
  tab = open_game("/?farm=2")
  click_at(tab, [(50, 29), (94, 29), (13, 29), (72, 11)])
  (laid, in_reach) = (cables(tab), text(tab, "#reached"))
  expect text(tab, "#cost") == "$1,727" and tab.count(css(".trestle")) == 2
  expect ask(tab) == "Rejoin this branch to save $676"
  tab.click("Do it")
  expect cables(tab) == ["M7200 1100L1300 2908", "M9400 2900L7200 1100"]
  expect text(tab, "#cost") == "$1,051" and tab.count(css(".trestle")) == 1
  expect text(tab, "#reached") == in_reach and in_reach.starts_with("25 of")
  tab.click("Undo")
  expect cables(tab) == laid and text(tab, "#cost") == "$1,727"
}

test "after advice on a whole farm, the harvest packs every bunch at the new price" {
  tab = open_game()
  lay_whole_farm(tab)
  saving = saving_of_rejoin(ask(tab))
  expect 183 <= saving <= 196
  tab.click("Do it")
  harvest_at_once(tab)
  expect text(tab, ".outcome h2") == "All 70 bunches packed"
  expect text(tab, "#best") == "Your best is ${(2372 - saving).with_commas()}"
}

test "it can be asked for and taken by keys alone" {
  tab = open_game()
  lay_a_vee(tab)
  tab.press_in(css(map), "a")
  wait(100ms)
  tab.press("d")
  expect text(tab, "#cost") == "$960"
  tab.press("ctrl+z")
  tab.press("a")
  wait(100ms)
  tab.press_in("Do it", "enter")
  expect text(tab, "#cost") == "$960"

  // The button has gone, and the keys still work.
  tab.press("ctrl+z")
  expect text(tab, "#cost") == "$1,252"
}

const vee_offer = "Rejoin this branch to save $292"

fn is_standing(tab: BrowserTab) -> Bool {
  text(tab, ".message") == vee_offer and tab.is_visible("Do it") and tab.count(css(".laid")) == 1
}

fn has_ended(tab: BrowserTab) -> Bool {
  tab.count(css(".message, .marks")) == 0 and not tab.is_visible("Do it")
}

test "zooming and Peek leave an offer standing, Escape ends it, and it's the same when asked again" {
  set_time_limit(2m)
  tab = open_game()
  lay_a_vee(tab)
  _ = ask(tab)
  wait(6s)
  for button in ["Zoom in", "Peek"] { tab.click(button) }
  expect is_standing(tab) and tab.count(css(".tracing")) == 1
  tab.press("escape")
  expect has_ended(tab) and text(tab, "#cost") == "$1,252"

  // The button's tooltip is up by now, and mustn't take the key.
  _ = ask(tab)
  wait(1s)
  expect is_standing(tab)
  tab.press("escape")
  expect has_ended(tab)
}

test "while a tooltip shows, the first Escape only closes that" {
  tab = open_game()
  lay_a_vee(tab)
  tab.press("a")
  tab.hover("Advise")
  wait(2s)
  expect is_standing(tab) and tab.is_visible(role(:tooltip))
  tab.press("escape")
  expect is_standing(tab) and not tab.is_visible(role(:tooltip))
  tab.press("escape")
  expect has_ended(tab) and text(tab, "#cost") == "$1,252"
}

test "a pinch, a pan, aiming and selecting a junction leave an offer standing" {
  tab = open_game()
  lay_a_vee(tab)
  _ = ask(tab)
  click_at(tab, [(80, 53)])
  tab.finger_down(css(map), 5000.0, 7000.0)
  tab.finger_move(css(map), 4800.0, 7000.0)
  tab.finger_down(css(map), 7000.0, 7000.0, finger: 2)
  tab.finger_move(css(map), 9000.0, 7000.0, finger: 2)
  tab.finger_up(finger: 2)
  tab.finger_up()
  expect tab.is_enabled("Zoom out")
  drag(tab, (50, 65), (55, 65))
  tab.press_in(css(map), "left")
  expect is_standing(tab)
  tab.click("Do it")
  expect text(tab, "#cost") == "$960" and selected_at(tab) == (80_00, 53_00)
}

type Ending = button(Text) | key(Text) | click | drag

const endings: List<Ending> = [
  :button("Leave it"), :key("escape"), :click, :drag, :key("shift+left"), :button("Remove"),
  :button("Cut"), :button("Clear"), :button("Undo"), :button("Redo"), :button("Tighten"),
  :button("Harvest"),
]

test "an offer, or the search for one, ends with each of these, and can't be taken after" {
  set_time_limit(3m)
  tab = open_game()
  tab.set_frame_rate(4)
  for is_answered in [true, false] {
    for ending in endings {
      // This leaves something to undo and to redo.
      lay_a_vee(tab)
      tab.click("Cut")
      tab.click("Undo")
      tab.click("Advise")
      if is_answered { wait(10ms) }
      expect text(tab, ".message")
        == if is_answered { vee_offer } else { "The foreman is looking it over…" }
      match ending {
        :button(label) => tab.click(label)
        :key(key) => tab.press_in(css(map), key)
        :click => click_at(tab, [(97, 10)])
        :drag => drag(tab, (64, 25), (64, 20))
      }

      wait(10ms)
      left = cables(tab)
      tab.press("d")
      expect has_ended(tab) and cables(tab) == left
      if tab.is_enabled("Clear") { tab.click("Clear") }
    }
  }
}

test "a change of farm ends it, and it doesn't come back" {
  tab = open_game()
  lay_a_vee(tab)
  _ = ask(tab)
  for name in ["2. El Arroyo", "1. La Semilla"] {
    go_to(tab, name)
    expect has_ended(tab)
  }
}

test "another tab's edit ends it, but not one to another farm" {
  (tab, other, elsewhere) = (open_game(), open_game(), open_game("/?farm=2"))
  lay_a_vee(tab)
  _ = ask(tab)
  click_at(elsewhere, [(20, 30)])
  expect ask(other) == vee_offer and is_standing(tab)
  click_at(other, [(20, 30)])
  expect cables(tab).has("M2000 3000L1300 5311") and has_ended(tab)

  // Both tabs have the same advice, and it's taken only once.
  expect ask(tab) == ask(other)
  other.click("Do it")
  tab.press("d")
  expect has_ended(tab) and cables(tab) == cables(other) and tab.is_disabled("Undo")
}

test "asking calls off a harvest, and no best is kept" {
  set_time_limit(2m)
  tab = open_game()
  tab.set_frame_rate(4)
  lay_whole_farm(tab)
  tab.click("Harvest")
  wait(1s)
  expect tab.is_visible("Skip") and ask(tab).starts_with("Rejoin")
  wait(1m)
  expect tab.is_visible("Do it") and tab.count(css(".outcome, #best")) == 0
}

test "asking stops a tightening, and the advice is for the cable as it was left" {
  tab = open_game()
  lay_a_vee(tab)
  tab.click("Tighten")
  wait(300ms)
  tightened = price(tab, "#cost")
  saving = saving_of_rejoin(ask(tab))
  wait(500ms)
  expect tab.is_visible("Tighten") and price(tab, "#cost") == tightened and tightened < 1252
  tab.click("Do it")
  expect price(tab, "#cost") == tightened - saving
  for cost in [tightened, 1252] {
    tab.click("Undo")
    expect price(tab, "#cost") == cost
  }
}

test "a hard cableway of 30 spans gets its answer within half a second of waiting" {
  set_time_limit(2m)
  tab = open_game("/?farm=20")
  load_cableway(tab, 20, fan(generate(20), 30))
  before = price(tab, "#cost")
  tab.click("Advise")
  wait(500ms)
  saving =
    text(tab, ".message").cut('$').1?.replace(",", "").to_int() else panic("there's no offer")
  tab.click("Do it")
  expect price(tab, "#cost") == before - saving
}

test "on a cableway of 300 spans, the page answers while he thinks" {
  set_time_limit(2m)
  tab = open_game("/?farm=20")
  load_cableway(tab, 20, fan(generate(20), 300))
  expect ask(tab) == "The foreman is looking it over…"
  tab.click("Zoom in")
  expect tab.is_enabled("Zoom out") and text(tab, ".message") == "The foreman is looking it over…"
  tab.click("Leave it")
  expect has_ended(tab)
}
