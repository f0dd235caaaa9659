import test_tabs { BrowserTab, css, wait }
import ./play { bridge_of, drill, handle, open_game, score_of, slide_to_column, years_of }

with test_tabs

// The place on the screen of a point in the picture, which is 400 wide. West Glacier is 273 deep,
// and runs from y = 132 to 452.
fn on_screen(tab: BrowserTab, x: F64, depth: F64) -> (F64, F64) {
  zoom = tab.bounding_box(css("#valley")).width / 400.0
  (x * zoom, (132.0 + depth * 320.0 / 273.0) * zoom)
}

fn point_at(tab: BrowserTab, x: F64, depth: F64) {
  (across, down) = on_screen(tab, x, depth)
  tab.point_at(css("#valley"), across, down)
}

fn color_at(tab: BrowserTab, x: F64, depth: F64) -> (Int, Int, Int) {
  wait(1s)
  (across, down) = on_screen(tab, x, depth)
  color = tab.color_at(css("#valley"), across, down)
  (color.r, color.g, color.b)
}

test "the radar gives each glacier's depth and ash, and finds the sled" {
  expect open_game().name_of(css("#valley"))
    == "West Glacier is 27.3 m deep, with ash at 6.3 m, 11.8 m, 20.2 m. "
      + "East Glacier is 27.1 m deep, with ash at 7.5 m, 20 m, and the sled at 22.3 m."
}

test "pressing on the ice aims the drill, and spends nothing" {
  tab = open_game()
  point_at(tab, 90.0, 120.0)
  expect tab.texts(css(".drill")) == ["Drill East 0–10 m"]
  tab.pointer_down()
  point_at(tab, 300.0, 270.0)
  expect tab.texts(css(".drill")) == ["Drill East 17–27 m"]
  point_at(tab, 90.0, 125.0)
  tab.pointer_up()
  expect tab.texts(css(".drill")) == ["Drill West 7.5–17.5 m"] and tab.value("Depth") == "75"
  expect tab.is_visible("7 cores left · par 3")
}

test "a new core is laid past the bridge, in order of depth, and ties where it matches" {
  tab = open_game()
  drill(tab, "East", 10)
  expect tab.texts(css(".caption b")) == ["Surface core", "Core 1", "Sled core"]
  expect tab.is_focused(handle("Core 1")) and years_of(tab, "Core 1") == "2022 to 2012"
  expect bridge_of(tab) == "5 years" and tab.is_visible("6 cores left · par 3")
  expect tab.count(css(".pips .full")) == 6

  slide_to_column(tab, "Core 1", 1)
  expect bridge_of(tab) == "12 years" and score_of(tab, "Core 1") == "4 of 4 match"
  expect score_of(tab, "Surface core") == "5 of 9 match"
  tab.click("Widen gap 1 of Surface core")
  tab.click("Widen gap 1 of Surface core")
  expect score_of(tab, "Surface core") == "9 of 9 match"

  slide_to_column(tab, "Core 1", 2)
  expect bridge_of(tab) == "5 years"
}

test "a core is drawn in its hole, and turns green when it ties" {
  tab = open_game()
  drill(tab, "East", 10)
  expect color_at(tab, 321.0, 55.0) == (242, 249, 255)
  slide_to_column(tab, "Core 1", 1)
  expect color_at(tab, 321.0, 55.0) == (94, 234, 180)
  expect color_at(tab, 321.0, 120.0) != (94, 234, 180)
}

test "the glaciers show their layers only once the year is named" {
  tab = open_game()
  (red, green, _) = color_at(tab, 50.0, 115.0)
  expect red > 60 and green > 120

  // West Glacier has black ash from 114 to 122.
  play.name_year(tab, 2000)
  tab.click("Name 2000")
  (_, sooty_green, _) = color_at(tab, 50.0, 116.0)
  expect sooty_green < 70
}

test "a double click drills once" {
  tab = open_game()
  tab.double_click(css(".drill"))
  expect tab.is_disabled("Press on the ice to aim again") and tab.is_visible("6 cores left · par 3")
}

test "the drill stops when the cores run out" {
  tab = open_game()
  for n in 1..=7 { drill(tab, "West", n * 20) }
  expect tab.is_disabled("No cores left") and tab.is_visible("0 cores left · par 3")
  expect tab.count(css(".lane")) == 9
}
