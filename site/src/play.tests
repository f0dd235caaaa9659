// Helpers for page tests. A new player gets valley 1 of the first season, and the tests' clock
// says that it's 2027. These are the valley's layers, as age:thickness. A bar is a crust, r, b and
// v are rose, black and violet ash, and the star is the sled.
//
// West  0:15 1:12 2:8 3:12 4:15 | 7:3r 8:6 9:9 10:6 11:12 12:5 13:9 14:2 15:8b 16:14 17:12 18:14
//       19:3 20:15 21:6 | 23:11 24:3 25:5v 26:15 27:5 28:9 29:2 30:11 31:6 32:9 33:11
// East  0:14 1:12 2:9 3:12 4:15 5:3 6:9 7:3r 8:6 9:8 10:5 11:11 12:5 | 16:15 17:12 18:14 19:2
//       20:14 21:5 22:8 23:12 24:3 25:6v 26:15 27:5 28:9* 29:3 30:11 31:5 32:9 33:11
//
// The surface core has West's ages 0 to 11, and the sled core has East's 18 to 29.
import json
import test_tabs { BrowserTab, TestColor, css, open_blank_tab, open_tab, wait }
import ./pointers { Point, Pointer, move_to, put_down }
import ./rules/expedition { Expedition }
import ./rules/level { Level }
import ./rules/logbook { Logbook }

pub fn open_game() -> BrowserTab {
  tab = open_tab("/")
  tab.set_frame_rate(4)
  tab
}

pub fn open_touch_screen(width: Int, height: Int) -> BrowserTab {
  tab = open_blank_tab()
  tab.add_touch_screen()
  tab.resize(width, height)
  tab.visit("/")
  tab.set_frame_rate(4)
  tab
}

const save_key = "expedition"

pub fn save_of(expedition: Expedition) -> Text { json.encode(Logbook.of(expedition)) }
pub fn save_in(tab: BrowserTab) -> Text? { tab.stored(:local, save_key) }

// The tab takes a save up by a reload, or else as another tab's move, which spares its switch.
pub fn load_save(tab: BrowserTab, save: Str, is_from_another_tab: Bool = false) {
  tab.store(:local, save_key, save, is_heard: is_from_another_tab)
  if is_from_another_tab { wait(1s) } else { tab.reload() }
}

pub const raft_switch = "Move linked cores together"

pub fn handle(core: Str) -> Text { css("[role=slider][aria-label='{core}']") }

// What matches a CSS selector among a core's caption and controls.
pub fn in_lane(core: Str, selector: Str) -> Text { css(".lane[aria-label^='{core},'] {selector}") }

pub fn selected(tab: BrowserTab) -> Text { tab.texts(css(".selected .caption b")).join(", ") }

// The years that a core lies under, such as "2027 to 2018".
pub fn years_of(tab: BrowserTab, core: Str) -> Text {
  text = tab.attribute(handle(core), "aria-valuetext") else panic("{core} has no years")
  text.cut(',').0
}

pub fn score_of(tab: BrowserTab, core: Str) -> Text { tab.texts(in_lane(core, ".score")).join("") }

pub fn gap_of(tab: BrowserTab, core: Str) -> Text { tab.texts(in_lane(core, "output")).join(", ") }

// Slides a core with the keys. Column 0 is this year.
pub fn slide_to_column(tab: BrowserTab, core: Str, column: Int) {
  tab.press_in(handle(core), "Home")
  for _ in 0..column / 5 { tab.press("shift+right") }
  for _ in 0..column % 5 { tab.press("right") }
}

// The year of a core's top stripe.
pub fn year_of(tab: BrowserTab, core: Str) -> Int {
  years_of(tab, core).cut(' ').0.to_int() else panic("{core} has no year")
}

// Takes hold of a core by its middle, and pulls it to each of these years without letting go.
pub fn pull_to_years(tab: BrowserTab, core: Str, years: [Int], pointer: Pointer = :mouse) {
  if pointer == :mouse { tab.hover(handle(core)) }
  held = tab.bounding_box(handle(core))
  middle = Point { x: held.x + held.width / 2.0, y: held.y + held.height / 2.0 }
  from = year_of(tab, core)
  put_down(tab, pointer, middle)
  for year in years {
    move_to(tab, pointer, Point { ..middle, x: middle.x + bench_x(tab, F64(from - year)) })
  }
}

pub fn drag_to_year(tab: BrowserTab, core: Str, year: Int) {
  pull_to_years(tab, core, [year])
  tab.pointer_up()
}

// How far across the bench a point in a column is, where 0.5 is the first column's middle.
pub fn bench_x(tab: BrowserTab, column: F64) -> F64 {
  level = Level.all.first_where(level => tab.has_text(css(".valley-name"), level.title))
    else panic("no level is named")
  tab.bounding_box(css("#bench")).width * column / F64(level.years)
}

// How far down the bench the middle of a core's lane is.
pub fn lane_y(tab: BrowserTab, core: Str) -> F64 {
  lane = tab.bounding_box(in_lane(core, ""))
  lane.y + lane.height / 2.0 - tab.bounding_box(css("#bench")).y
}

// Where a pointer has to be for a column of a core's lane, or for some pixels below that.
pub fn point_in_lane(tab: BrowserTab, core: Str, column: F64, below: F64 = 0.0) -> Point {
  bench = tab.bounding_box(css("#bench"))
  Point { x: bench.x + bench_x(tab, column), y: bench.y + lane_y(tab, core) + below }
}

// The color that the bench has once it has come to rest.
pub fn bench_color(tab: BrowserTab, column: F64, y: F64) -> TestColor {
  wait(1500ms)
  tab.color_at(css("#bench"), bench_x(tab, column), y)
}

// The color of the bridge's bars on the chart.
pub const bar_green = TestColor { r: 44, g: 127, b: 117, a: 255 }

pub fn is_snow(color: TestColor) -> Bool { color.r > 200 and color.g > 200 and color.b > 200 }

// `top` is in decimeters.
pub fn drill(tab: BrowserTab, side: Str, top: Int) {
  tab.click(side)
  tab.type("Depth", "{top}")
  tab.click(css(".drill"))
}

// What the coach says of the bridge.
pub fn progress_of(tab: BrowserTab) -> Text { tab.texts(css(".coach h2")).join("") }

pub fn bridge_of(tab: BrowserTab) -> Text {
  tab.name_of(css("#bench")).replace("The bench, with a bridge of ", "")
}

// Bridges the first valley with three cores, which is par.
pub fn build_bridge(tab: BrowserTab) {
  drill(tab, "East", 0)
  for _ in 0..2 { tab.click("Widen gap 1 of Surface core") }
  drill(tab, "West", 65)
  slide_to_column(tab, "Core 2", 8)
  drill(tab, "West", 120)
  slide_to_column(tab, "Core 3", 16)
  slide_to_column(tab, "Sled core", 18)
}

// Core 1 has West's ages 14 to 21, a crust, and then 23 to 25. Its lane is above the sled core's.
pub fn with_core_1_at(year: Int) -> BrowserTab {
  tab = open_game()
  drill(tab, "West", 110)
  drag_to_year(tab, "Core 1", year)
  tab
}

// The years of Core 1 and the sled core.
pub fn pair(tab: BrowserTab) -> (Int, Int) { (year_of(tab, "Core 1"), year_of(tab, "Sled core")) }

pub fn rafts(tab: BrowserTab) -> List<Text> { tab.texts(css(".raft")) }

// A core's score against the selected one.
pub fn loose_score_of(tab: BrowserTab, core: Str) -> Text {
  tab.texts(in_lane(core, ".loose-score")).join("")
}

// Core 1, Core 3 and the sled core are a raft, four years from where they belong.
pub fn with_raft_of_three() -> BrowserTab {
  tab = with_core_1_at(2009)
  tab.click("Widen gap 1 of Core 1")
  drill(tab, "East", 0)
  expect progress_of(tab) == "The bridge reaches back to 2017."
  drill(tab, "West", 55)
  expect year_of(tab, "Core 3") == 2016 and rafts(tab) == List.filled(3, "raft of 3")
  tab
}

// Ten cores from all through a valley of deep ice, beside the two opening ones.
pub fn fill_bench(tab: BrowserTab) {
  set_out(tab, "Deep ice", 77)
  for n in 1..=10 {
    drill(tab, if n % 2 == 0 { "West" } else { "East" }, n * 35)
  }
}

pub fn name_year(tab: BrowserTab, year: Int) {
  tab.type("The sled's year", "{year}")
  tab.click("Date the sled")
}

pub fn set_out(tab: BrowserTab, level: Str, number: Int) {
  tab.click("New expedition")
  tab.click(level)
  tab.type("Valley", "{number}")
  tab.click("Set out")
}
