// What a player does and sees, for the page's tests. Positions are in meters, and the first farm's
// shed is at (13, 53.11).
import json
import test_tabs { BrowserTab, css, open_blank_tab, wait }
import ./cableway { Cableway }

pub const map = ".map"

// At this size the map is 1200 pixels wide, so a pixel is exactly a tenth of a meter.
pub fn open_game(address: Str = "/") -> BrowserTab {
  tab = open_blank_tab()
  tab.resize(1800, 932)
  tab.visit(address)
  tab
}

pub fn aim(tab: BrowserTab, x: Int, y: Int) { tab.point_at(css(map), F64(x * 100), F64(y * 100)) }

pub fn click_at(tab: BrowserTab, places: [(Int, Int)]) {
  for (x, y) in places {
    aim(tab, x, y)
    tab.pointer_down()
    tab.pointer_up()
  }
}

pub fn drag(tab: BrowserTab, from: (Int, Int), to: (Int, Int)) {
  aim(tab, from.0, from.1)
  tab.pointer_down()
  aim(tab, to.0, to.1)
  tab.pointer_up()
}

pub fn text(tab: BrowserTab, selector: Str) -> Text { tab.texts(css(selector)).join(" | ") }

// An attribute of each shape that has this class, or of a part of it.
pub fn attributes(tab: BrowserTab, class: Str, name: Str, part: Str = "") -> List<Text> {
  List.filled_by(tab.count(css(class)), i => {
    tab.attribute(css("{class}:nth-child({i + 1} of {class}) {part}"), name) else "missing"
  })
}

// The path of each span that's drawn, from its upper end to its lower, in centimeters.
pub fn cables(tab: BrowserTab) -> List<Text> { attributes(tab, ".span", "d", part: ".cable") }

// Where each shape that has this class stands, in centimeters.
pub fn places_of(tab: BrowserTab, class: Str) -> List<(Int, Int)> {
  attributes(tab, class, "transform").map(transform => {
    words = transform.cut(')').0.replace("translate(", "").words().list()
    [x, y] = words.filter_map(word => word.to_int()) else panic("it isn't a place")
    (x, y)
  })
}

pub fn selected_at(tab: BrowserTab) -> (Int, Int) {
  [place] = places_of(tab, ".junction.selected") else panic("just one should be selected")
  place
}

pub fn price(tab: BrowserTab, selector: Str) -> Int {
  text(tab, selector).replace("$", "").replace(",", "").to_int() else panic("it isn't a price")
}

// The count of spans, the price and the plants in reach.
pub fn figures(tab: BrowserTab) -> (Int, Int, Int) {
  (cables(tab).size, price(tab, "#cost"), tab.count(css(".plant.reached")))
}

// Whether the selected junction is within a meter, each way, of a place that's in centimeters.
pub fn is_selected_near(tab: BrowserTab, x: Int, y: Int) -> Bool {
  (across, down) = selected_at(tab)
  (across - x).abs() <= 100 and (down - y).abs() <= 100
}

// Four spans in a row on the first farm, for $772.
pub fn lay_a_row(tab: BrowserTab) { click_at(tab, [(30, 55), (50, 53), (70, 52), (90, 52)]) }

// Two spans from the shed of the first farm, for $1,252, that would be cheaper as a fork.
pub fn lay_a_vee(tab: BrowserTab) { click_at(tab, [(80, 53), (13, 53), (64, 25)]) }

pub fn tighten(tab: BrowserTab) {
  tab.click("Tighten")
  wait(2100ms)
  expect tab.is_visible("Tighten")
}

pub fn harvest_at_once(tab: BrowserTab) {
  tab.click("Harvest")
  tab.click("Skip")
}

// Chooses a farm in the list.
pub fn go_to(tab: BrowserTab, name: Str) {
  tab.click(css(".current"))
  tab.click(css(".tile", showing: name))
}

// Asks the foreman, and returns what he says.
pub fn ask(tab: BrowserTab) -> Text {
  tab.click("Advise")
  wait(100ms)
  text(tab, ".message")
}

// A cableway that reaches all of the first farm, with plenty of slack.
pub fn lay_whole_farm(tab: BrowserTab) {
  click_at(tab, [
    (30, 55), (50, 53), (85, 52), (108, 77), (30, 55), (52, 73), (50, 53), (65, 25), (97, 10),
  ])
  click_at(tab, [(85, 52), (104, 22)])
}

// Comes back to a farm for which these junctions were saved.
pub fn load(tab: BrowserTab, number: Int, junctions: Str) {
  entry = `{"number":` + "{number}" + `,"cableway":{"junctions":[` + junctions + "]}}"
  tab.store(:local, "cableway", `{"entries":[` + entry + "]}")
  tab.reload()
}

pub fn load_cableway(tab: BrowserTab, number: Int, cableway: Cableway) {
  load(tab, number, cableway.junctions.map(junction => json.encode(junction)).join(","))
}
