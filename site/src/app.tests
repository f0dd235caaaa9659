import test_tabs { BrowserTab, css, role, wait }
import ./play { open_game }

with test_tabs

test "the page fits a phone" {
  tab = open_game()
  tab.resize(390, 800)
  expect not tab.overflows_horizontally(css("html"))
}

test "the deepest bench fits a laptop without scrolling sideways" {
  tab = open_game()
  tab.resize(1280, 800)
  play.set_out(tab, "Deep ice", 77)
  expect not tab.overflows_horizontally(css(".bench-scroller"))
}

test "a welcome fills the empty bench until the first core arrives" {
  tab = open_game()
  expect tab.is_visible(css(".welcome"))
  play.drill(tab, "East", 0)
  expect not tab.is_visible(css(".welcome"))
}

test "the instructions open and close" {
  tab = open_game()
  tab.click("How to play")
  expect tab.has_text(role(:dialog), "Mind the crusts.")
  expect tab.has_text(role(:dialog), "Make rafts.")
  expect tab.has_text(role(:dialog), "Undo, or Ctrl+Z")
  tab.click("Got it")
  expect tab.count(role(:dialog)) == 0
}

test "on a phone, the instructions open at their heading" {
  tab = open_game()
  tab.resize(390, 800)
  tab.click("How to play")
  expect tab.bounding_box(css("dialog h2")).y > tab.bounding_box(role(:dialog)).y
}

test "pressing things at random breaks nothing" {
  set_time_limit(3m)
  open_game().run_random_steps(120)
}

test "the ruler and the chart stay in sight while the deepest of many cores is moved" {
  set_time_limit(2m)
  tab = open_game()
  tab.resize(1366, 768)
  play.fill_bench(tab)
  deepest = tab.texts(css(".caption b"))[11]
  tab.scroll_by(css("#head"), 0.0, 2000.0)
  tab.press_in(play.handle(deepest), "left")
  head = tab.bounding_box(css("#head"))
  core = tab.bounding_box(play.handle(deepest))
  expect tab.bounding_box(css("#bench")).y < 0.0
  expect head.y == 0.0 and head.height < core.y and core.y + core.height <= 768.0

  // It has the picture's first bar, which stands on y = 110.
  expect tab.color_at(css("#head"), 7.0, 108.0) == play.bar_green
}

// Whether every caption's words lie inside the part of the bench that's scrolled into sight.
fn are_captions_in_sight(tab: BrowserTab) -> Bool {
  frame = tab.bounding_box(css(".bench-scroller"))
  boxes = tab.bounding_boxes(css(".caption .line > *"))
  expect boxes.size >= 4
  boxes.all(box => frame.x <= box.x and box.x + box.width <= frame.x + frame.width)
}

test "no caption is cut off on a phone or in a small window, wherever a raft lies" {
  set_time_limit(2m)
  tab = open_game()
  tab.resize(each(390, 1024), 800)
  play.drill(tab, "West", 110)
  play.slide_to_column(tab, "Core 1", 18)
  expect tab.texts(css(".loose-score")) == ["4 of 7 match Core 1"]
  for key in ["left", "shift+left", "shift+left", "Home", "End"] {
    tab.press(key)
    wait(1s)
    expect are_captions_in_sight(tab)
  }
}

test "on a phone, a sign points to the sled while it's off to the side, and scrolls to it" {
  set_time_limit(2m)
  tab = open_game()
  tab.resize(390, 800)
  wait(1s)
  tab.click("Sled 1995? →")
  wait(1s)
  core = tab.bounding_box(play.handle("Sled core"))
  expect core.x + core.width <= 390.0 and tab.count(css(".sled-sign button")) == 0

  play.set_out(tab, "Deep ice", 77)
  tab.press_in(play.handle("Sled core"), "Home")
  tab.scroll_by(css(".bench-scroller"), 1000.0, 0.0)
  wait(1s)
  expect tab.texts(css(".sled-sign")) == ["← Sled 2017?"]
}

// The flag itself is painted, but the sign has the same words.
test "the flag keeps its question mark over a raft, and loses it at the answer" {
  set_time_limit(2m)
  tab = open_game()
  tab.resize(390, 800)
  play.drill(tab, "West", 110)
  play.slide_to_column(tab, "Core 1", 18)
  tab.scroll_by(css(".bench-scroller"), -1000.0, 0.0)
  wait(1s)
  expect tab.count(css(".raft")) == 2 and tab.texts(css(".sled-sign")) == ["Sled 1995? →"]
  play.set_out(tab, "First season", 1)
  play.name_year(tab, 2002)
  tab.click("Name 2002")
  expect tab.texts(css(".sled-sign")) == ["Sled 1999 →"]
}

test "the sign still points to the sled after the phone has been turned and turned back" {
  tab = open_game()
  tab.resize(390, 800)
  wait(1s)
  tab.click("Sled 1995? →")
  for (width, height) in [(800, 390), (390, 800)] {
    wait(1s)
    expect tab.count(css(".sled-sign button")) == 0
    tab.resize(width, height)
  }

  wait(1s)
  core = tab.bounding_box(play.handle("Sled core"))
  expect (core.x + core.width > 390.0) == (tab.count(css(".sled-sign button")) == 1)
  expect tab.browser_messages().is_empty()
}
