// What the bench shows. The first valley's layers are in play.tests.
import test_tabs { TestColor, css }
import ./play {
  bench_color, handle, is_snow, lane_y, open_game, progress_of, slide_to_column, years_of,
}

with test_tabs

const flag_red = TestColor { r: 229, g: 56, b: 59, a: 255 }

fn is_bar(color: TestColor) -> Bool { color == play.bar_green }

test "the bench opens with a surface core and the sled's" {
  tab = open_game()
  expect tab.texts(css(".caption > :first-child"))
    == ["Surface core West 0–10 m", "Sled core East 13.5–23.5 m"]
  expect years_of(tab, "Surface core") == "2027 to 2018"
  expect years_of(tab, "Sled core") == "2005 to 1994"
  expect tab.name_of(css("#bench")) == "The bench, with a bridge of 5 years"
}

test "a welcome fills the empty bench until the first core arrives" {
  tab = open_game()
  expect tab.is_visible(css(".welcome"))
  play.drill(tab, "East", 0)
  expect not tab.is_visible(css(".welcome"))
}

test "the lanes are 50 pixels apart, with the deepest core's lowest" {
  tab = open_game()
  expect (lane_y(tab, "Surface core"), lane_y(tab, "Sled core")) == (144.0, 194.0)
  play.drill(tab, "West", 110)
  expect (lane_y(tab, "Core 1"), lane_y(tab, "Sled core")) == (194.0, 244.0)
}

test "a stripe is as wide as its snowfall was deep, and ash has its color" {
  tab = open_game()

  // The sled core begins with 14 and then 2, and its eighth stripe is violet.
  lane = lane_y(tab, "Sled core")
  expect is_snow(bench_color(tab, 22.2, lane)) and is_snow(bench_color(tab, 23.5, lane))
  expect not is_snow(bench_color(tab, 23.3, lane))
  violet = bench_color(tab, 29.1, lane)
  expect violet.b > 200 and violet.r > violet.g + 30
}

test "the chart has a bar for each year of the bridge, and none past the crust" {
  tab = open_game()

  // The bars stand on y = 110, and a snowfall of 15 is 64 high.
  expect is_bar(bench_color(tab, 0.5, 48.0)) and not is_bar(bench_color(tab, 0.5, 44.0))
  expect is_bar(bench_color(tab, 2.5, 78.0)) and not is_bar(bench_color(tab, 2.5, 74.0))
  expect is_bar(bench_color(tab, 4.5, 105.0)) and not is_bar(bench_color(tab, 5.5, 105.0))
}

test "the selected core's snowfalls are charted as a line" {
  tab = open_game()

  // The sled core begins with 14 and then 2, and the surface core has 8 in its third column.
  expect is_snow(bench_color(tab, 22.5, 50.0)) and is_snow(bench_color(tab, 23.5, 101.0))
  expect not is_snow(bench_color(tab, 2.5, 76.0))
  tab.focus(handle("Surface core"))
  expect is_snow(bench_color(tab, 2.5, 76.0)) and not is_snow(bench_color(tab, 22.5, 50.0))
}

test "the flag stands over the sled, and follows it" {
  tab = open_game()
  expect bench_color(tab, 32.5, 1.0) == flag_red
  slide_to_column(tab, "Sled core", 5)
  expect bench_color(tab, 15.5, 1.0) == flag_red and bench_color(tab, 32.5, 1.0) != flag_red
}

test "when another core brings the sled to the bridge, the flag stands over that one" {
  tab = open_game()

  // Core 5 has East's ages 19 to 29 and is tied. The sled core still lies at the bench's end.
  saved = `{"level":"novice","number":1,"this_year":2027,"drilled":[{"side":"east","top":0},`
    + `{"side":"west","top":65},{"side":"west","top":120},{"side":"east","top":90},`
    + `{"side":"east","top":140}],"starts":[0,7,22,0,8,16,23,10,16,19]}`
  play.load_save(tab, saved)
  expect progress_of(tab) == "The bridge reaches the sled."
  expect bench_color(tab, 28.5, 1.0) == flag_red and bench_color(tab, 32.5, 1.0) != flag_red
}

test "a match is lit green, and a clash red" {
  tab = open_game()
  slide_to_column(tab, "Sled core", 0)
  matching = bench_color(tab, 0.5, 30.0)
  clashing = bench_color(tab, 1.5, 30.0)
  expect matching.g > matching.r + 50 and clashing.r > clashing.g + 50
}
