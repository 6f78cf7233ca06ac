import json
import test_tabs { BrowserTab, css, wait }
import ./cableway { Cableway }
import ./generator { generate }
import ./logbook { Best, Entry }
import ./paths { segment }
import ./player { aim, attributes, cables, click_at, load_cableway, open_game, text }
import ./samples { chain_in_centimeters }

with test_tabs

// The bill's length, crossings and cost, and how many trestles the map has.
fn shown_bill(tab: BrowserTab) -> (Text, Int) {
  (text(tab, ".item span:first-child, #cost"), tab.count(css(".trestle")))
}

fn bill_for(tab: BrowserTab, clicks: [(Int, Int)]) -> (Text, Int) {
  if tab.is_enabled("Clear") { tab.click("Clear") }
  click_at(tab, clicks)
  shown_bill(tab)
}

// Where the map shows that a plant's bunch is hung, in centimeters, or none if it's stranded.
fn hook_for(tab: BrowserTab, plant: Str) -> Text? {
  expect tab.count(css(".plant[transform='translate({plant})']")) == 1
  for carry in attributes(tab, ".carry", "d") {
    if carry.strip_prefix("M{plant}L") is some(hook) { return hook }
  }

  none
}

test "a span that lies over a ditch pays, though it never reaches the far bank" {
  set_time_limit(2m)
  tab = open_game("/?farm=2")
  click_at(tab, [(55, 5), (61, 7)])
  aim(tab, 67, 35)
  expect text(tab, ".tag") == "+$436"
  expect bill_for(tab, [(55, 5), (61, 7), (67, 35)])
    == ("83.4 m of cable | 1 ditch crossing | $984", 1)
  expect bill_for(tab, [(80, 29)]) == ("67.0 m of cable | 1 ditch crossing | $820", 1)
}

test "a span pays for the end of a ditch if it's over it, and for each ditch that it's over" {
  set_time_limit(2m)
  tab = open_game("/?farm=8")
  expect bill_for(tab, [(45, 22)]) == ("48.0 m of cable | 1 ditch crossing | $630", 1)
  expect bill_for(tab, [(44, 26)]) == ("44.4 m of cable | 0 ditch crossings | $444", 0)
  expect bill_for(tab, [(24, 27), (70, 15)]) == ("80.3 m of cable | 2 ditch crossings | $1,103", 2)
}

// On farm 2. Its last span grazes the middle of the ditch at a bend.
fn grazing_cableway() -> Cableway {
  chain_in_centimeters(generate(2), [(52_00, 4_00), (59_00, 5_00), (62_56, 10_06), (67_37, 38_67)])
}

test "a saved span that grazes a ditch opens as it was laid, pays, and serves only its own bank" {
  tab = open_game("/?farm=2")
  load_cableway(tab, 2, grazing_cableway())
  expect cables(tab) == grazing_cableway().lines().map(segment)
  expect tab.count(css(".span.closed")) == 0
  expect shown_bill(tab) == ("88.6 m of cable | 1 ditch crossing | $1,036", 1)
  expect hook_for(tab, "6957 1433") is none
}

test "a best keeps its price and its cableway, even if that would now cost more" {
  set_time_limit(2m)
  tab = open_game("/?farm=2")
  entry = Entry { number: 2, best: Best { price: 886, cableway: grazing_cableway() } }
  tab.store(:local, "cableway", `{"entries":[` + json.encode(entry) + "]}")
  tab.reload()
  wait(2s)
  tab.click("Lay it again")
  expect cables(tab) == grazing_cableway().lines().map(segment)
  expect text(tab, "#cost") == "$1,036" and text(tab, "#best") == "Your best is $886"
}

test "a plant is stranded if its carry would go through the end of a ditch" {
  tab = open_game("/?farm=8")
  expect bill_for(tab, [(31, 38)]) == ("26.8 m of cable | 0 ditch crossings | $268", 0)
  expect hook_for(tab, "3550 3158") is none
}

test "if the nearest stop is above a ditch, the bunch is hung on the bank" {
  tab = open_game("/?farm=2")
  click_at(tab, [(80, 50)])
  expect hook_for(tab, "6753 5421") == "6779 4619"
}

test "a span over a ditch is drawn with a trestle, and costs $150 more" {
  tab = open_game("/?farm=2")
  click_at(tab, [(93, 29)])
  expect text(tab, ".item span") == "80.0 m of cable | $800 | 1 ditch crossing | $150"
  expect text(tab, "#cost") == "$950" and tab.count(css(".trestle")) == 1
}
