// The page on a phone, or in any window that's too small to show all of it.
import random
import test_tabs { BoundingBox, BrowserTab, css, role, wait }
import ./play { drill, handle, open_game, open_touch_screen, year_of, years_of }
import ./pointers { lift }
import ./rules/core { Spot }
import ./rules/expedition { Expedition }
import ./words

with test_tabs

test "the page fits a phone" {
  tab = open_game()
  tab.resize(390, 800)
  expect not tab.overflows_horizontally(css("html"))
}

test "the deepest bench fits a laptop without scrolling sideways" {
  tab = open_game()
  tab.resize(1280, 800)
  play.set_out(tab, "Deep ice", 77)
  expect not tab.overflows_horizontally(css(".bench-scroller"))
}

test "on a phone, the instructions open at their heading" {
  tab = open_game()
  tab.resize(390, 800)
  tab.click("How to play")
  expect tab.bounding_box(css("dialog h2")).y > tab.bounding_box(role(:dialog)).y
}

test "Undo sits by the switch, on a phone too" {
  tab = open_game()
  width = each(390, 1280)
  tab.resize(width, 800)
  switch = tab.bounding_box(css(".raft-switch"))
  button = tab.bounding_box("Undo")
  expect button.y < switch.y + switch.height / 2.0 < button.y + button.height
  expect 0.0 < button.x - switch.x - switch.width < 20.0 and button.x + button.width < F64(width)
  expect not tab.overflows_horizontally(css(".raft-switch"))
}

// Whether every caption's words lie inside the part of the bench that's scrolled into sight.
fn are_captions_in_sight(tab: BrowserTab) -> Bool {
  frame = tab.bounding_box(css(".bench-scroller"))
  boxes = tab.bounding_boxes(css(".caption .line > *"))
  expect boxes.size >= 4
  boxes.all(box => frame.x <= box.x and box.x + box.width <= frame.x + frame.width)
}

test "no caption is cut off on a phone or in a small window, wherever a raft lies" {
  set_time_limit(2m)
  tab = open_game()
  tab.resize(each(390, 1024), 800)
  drill(tab, "West", 110)
  play.slide_to_column(tab, "Core 1", 18)
  expect tab.texts(css(".loose-score")) == ["4 of 7 match Core 1"]
  for key in ["left", "shift+left", "shift+left", "Home", "End"] {
    tab.press(key)
    wait(1s)
    expect are_captions_in_sight(tab)
  }
}

test "the ruler and the chart stay in sight while the deepest of many cores is moved" {
  set_time_limit(2m)
  tab = open_game()
  tab.resize(1366, 768)
  play.fill_bench(tab)
  deepest = tab.texts(css(".caption b"))[11]
  tab.scroll_by(css("#head"), 0.0, 2000.0)
  tab.press_in(handle(deepest), "left")
  head = tab.bounding_box(css("#head"))
  core = tab.bounding_box(handle(deepest))
  expect tab.bounding_box(css("#bench")).y < 0.0
  expect head.y == 0.0 and head.height < core.y and core.y + core.height <= 768.0

  // It has the picture's first bar, which stands on y = 110.
  expect tab.color_at(css("#head"), 7.0, 108.0) == play.bar_green
}

fn bottom_of(box: BoundingBox) -> F64 { box.y + box.height }

// The boxes of a core and of its − and +.
fn parts_of(tab: BrowserTab, core: Str) -> List<BoundingBox> {
  tab.bounding_boxes(play.in_lane(core, ":is(.handle, .gap button)"))
}

// Brings the bench to the top of the window, and then scrolls it just far enough to show a core.
fn scroll_to(tab: BrowserTab, core: Str) {
  frame = css(".bench-scroller")
  tab.scroll_by(frame, 0.0, -5000.0)
  tab.scroll_by(css("html"), 0.0, tab.bounding_box(frame).y.floor())
  box = tab.bounding_box(handle(core))
  window = tab.bounding_box(frame)
  tab.scroll_by(frame, box.x + box.width / 2.0 - window.x - window.width / 2.0, 0.0)
  tab.scroll_by(frame, 0.0, max(0.0, box.y - window.y - 170.0))
}

// Whether all of a core and its buttons show, below the whole height of the ruler and the chart.
fn is_seen_with_chart(tab: BrowserTab, core: Str, window_height: Int) -> Bool {
  frame = tab.bounding_box(css(".bench-scroller"))
  head = tab.bounding_box(css("#head"))
  bottom = min(bottom_of(frame), F64(window_height))
  head.y >= max(0.0, frame.y) and parts_of(tab, core).all(part => {
    frame.x <= part.x
      and part.x + part.width <= frame.x + frame.width
      and bottom_of(head) <= part.y
      and bottom_of(part) <= bottom
  })
}

test "on a phone held sideways, each core can be seen together with the chart" {
  set_time_limit(3m)
  (level, width, height) = each(
    ("Deep ice", 800, 360),
    ("Deep ice", 667, 375),
    ("Deep ice", 568, 320),
    ("First season", 640, 360),
    ("Deep ice", 844, 390),
    ("Deep ice", 390, 664),
  )

  tab = open_touch_screen(width, height)
  play.set_out(tab, level, 1)
  drill(tab, "East", 60)
  drill(tab, "West", 110)
  for core in ["Surface core", "Core 1", "Core 2", "Sled core"] {
    scroll_to(tab, core)
    expect is_seen_with_chart(tab, core, height)
  }
}

// Deep ice with every gap wide open. Core 1 is then 27 years long, and no core in any valley is
// longer. There are also enough lanes to overflow any frame.
fn with_longest_core() -> Expedition {
  var game = Expedition(:expert, 2924, 2027)
  for top in [155, 40, 100, 200, 245] { expect game.drill(Spot { side: :west, top }) }
  for piece in 0..game.bench.pieces.size {
    for _ in 0..3 {
      expect game.arrange(game.bench.with_part_making_way(piece, 1, :lower) else continue)
    }
  }

  expect game.bench.end_of(2) - game.bench.start_of(2) == 27
  game
}

test "in any window from 360 by 320 up, any core can be brought under the chart and slid there" {
  set_time_limit(5m)
  var rng = random.new(1)
  drawn = List.filled_by(4, _ => (360 + rng.below(900), 320 + rng.below(300)))
  windows = [(360, 320), (360, 800), (1400, 320)] + drawn
  (width, height) = windows[each(0..windows.size)]
  game = with_longest_core()
  tab = open_touch_screen(width, height)
  play.load_save(tab, play.save_of(game))
  for core in List.filled_by(game.bench.spots.size, n => words.core_name(n)) {
    scroll_to(tab, core)
    expect is_seen_with_chart(tab, core, height)
  }

  scroll_to(tab, "Sled core")
  year = play.year_of(tab, "Sled core")
  play.pull_to_years(tab, "Sled core", [year + 2], pointer: :finger)
  lift(tab, :finger)
  expect play.year_of(tab, "Sled core") == year + 2 and is_seen_with_chart(tab, "Sled core", height)
}

// Whether all of the sled core is in the part of the bench that's scrolled into sight.
fn is_sled_core_in_sight(tab: BrowserTab) -> Bool {
  core = tab.bounding_box(handle("Sled core"))
  window = tab.bounding_box(css(".bench-scroller"))
  window.x <= core.x and core.x + core.width <= window.x + window.width
}

test "a bench that's too wide for its window scrolls after a core that the keys slide" {
  tab = open_game()
  tab.resize(900, 700)
  play.set_out(tab, "Deep ice", 77)
  expect not is_sled_core_in_sight(tab)
  tab.focus(handle("Sled core"))
  for key in ["Home", "End"] + List.filled(7, "shift+left") + ["left", "right"] {
    tab.press(key)
    expect is_sled_core_in_sight(tab)
  }
}

test "sliding a core with the keys doesn't scroll the page down to it" {
  tab = open_game()
  tab.resize(1280, 300)
  tab.focus(handle("Sled core"))
  tab.scroll_by(css("#bench"), 0.0, -1000.0)
  tab.press("left")
  expect years_of(tab, "Sled core") == "2006 to 1995"
  expect tab.bounding_box(handle("Sled core")).y > 300.0
}

test "a narrow bench scrolls to the core that Undo puts back" {
  tab = open_game()
  tab.resize(390, 800)
  tab.press_in(handle("Sled core"), "Home")
  tab.click("Undo")
  core = tab.bounding_box(handle("Sled core"))
  expect year_of(tab, "Sled core") == 2005 and core.x + core.width <= 390.0
}

test "on a phone, a sign points to the sled while it's off to the side, and scrolls to it" {
  set_time_limit(2m)
  tab = open_game()
  tab.resize(390, 800)
  wait(1s)
  tab.click("Sled 1995? →")
  wait(1s)
  core = tab.bounding_box(handle("Sled core"))
  expect core.x + core.width <= 390.0 and tab.count(css(".sled-sign button")) == 0

  play.set_out(tab, "Deep ice", 77)
  tab.press_in(handle("Sled core"), "Home")
  tab.scroll_by(css(".bench-scroller"), 1000.0, 0.0)
  wait(1s)
  expect tab.texts(css(".sled-sign")) == ["← Sled 2017?"]
}

// The flag itself is painted, but the sign has the same words.
test "the flag keeps its question mark over a raft, and loses it at the answer" {
  set_time_limit(2m)
  tab = open_game()
  tab.resize(390, 800)
  drill(tab, "West", 110)
  play.slide_to_column(tab, "Core 1", 18)
  tab.scroll_by(css(".bench-scroller"), -1000.0, 0.0)
  wait(1s)
  expect tab.count(css(".raft")) == 2 and tab.texts(css(".sled-sign")) == ["Sled 1995? →"]
  play.set_out(tab, "First season", 1)
  play.name_year(tab, 2002)
  tab.click("Name 2002")
  expect tab.texts(css(".sled-sign")) == ["Sled 1999 →"]
}

test "the sign still points to the sled after the phone has been turned and turned back" {
  tab = open_game()
  tab.resize(390, 800)
  wait(1s)
  tab.click("Sled 1995? →")
  for (width, height) in [(800, 390), (390, 800)] {
    wait(1s)
    expect tab.count(css(".sled-sign button")) == 0
    tab.resize(width, height)
  }

  wait(1s)
  core = tab.bounding_box(handle("Sled core"))
  expect (core.x + core.width > 390.0) == (tab.count(css(".sled-sign button")) == 1)
  expect tab.browser_messages().is_empty()
}
