// Links and rafts on the page. The first valley's layers are in play.tests.
import test_tabs { BrowserTab, TestColor, css }
import ./play { drag_to, drill, open_game }

with test_tabs

// Core 1 has West's ages 14 to 21, a crust, and then 23 to 25. Its lane is above the sled core's.
fn with_core_1_at(year: Int) -> BrowserTab {
  tab = open_game()
  drill(tab, "West", 110)
  drag_to(tab, "Core 1", year)
  tab
}

// Whether a link's dashes run along the top of a lane, from this column.
fn is_outlined(tab: BrowserTab, lane: Int, column: F64) -> Bool {
  y = 128.0 + 50.0 * F64(lane)
  [0.2, 0.35, 0.5].any(part => play.bench_color(tab, column + part, y) == link_blue)
}

const link_blue = TestColor { r: 77, g: 166, b: 255, a: 255 }

test "linked pieces have their own outline, which the legend names" {
  tab = with_core_1_at(2010)
  expect not is_outlined(tab, 1, 19.0) and not is_outlined(tab, 2, 31.0)
  drag_to(tab, "Core 1", 2009)
  expect is_outlined(tab, 1, 19.0) and is_outlined(tab, 2, 31.0)

  // Neither Core 1's lower piece nor the green one is linked.
  expect not is_outlined(tab, 1, 27.0) and not is_outlined(tab, 0, 2.0)
  expect tab.texts(css(".legend li:has(.linked)")) == ["Linked to another loose piece"]
}
