// What can be seen together in a small window.
import random
import test_tabs { BoundingBox, BrowserTab, css }
import ./play { drill, handle, open_touch_screen }
import ./pointers { lift }
import ./rules/core { Spot }
import ./rules/expedition { Expedition }
import ./words

with test_tabs

fn bottom_of(box: BoundingBox) -> F64 { box.y + box.height }

// The boxes of a core and of its − and +.
fn parts_of(tab: BrowserTab, core: Str) -> List<BoundingBox> {
  tab.bounding_boxes(play.in_lane(core, ":is(.handle, .gap button)"))
}

// Brings the bench to the top of the window, and then scrolls it just far enough to show a core.
fn scroll_to(tab: BrowserTab, core: Str) {
  frame = css(".bench-scroller")
  tab.scroll_by(frame, 0.0, -5000.0)
  tab.scroll_by(css("html"), 0.0, tab.bounding_box(frame).y.floor())
  box = tab.bounding_box(handle(core))
  window = tab.bounding_box(frame)
  tab.scroll_by(frame, box.x + box.width / 2.0 - window.x - window.width / 2.0, 0.0)
  tab.scroll_by(frame, 0.0, max(0.0, box.y - window.y - 170.0))
}

// Whether all of a core and its buttons show, below the whole height of the ruler and the chart.
fn is_seen_with_chart(tab: BrowserTab, core: Str, window_height: Int) -> Bool {
  frame = tab.bounding_box(css(".bench-scroller"))
  head = tab.bounding_box(css("#head"))
  bottom = min(bottom_of(frame), F64(window_height))
  head.y >= max(0.0, frame.y) and parts_of(tab, core).all(part => {
    frame.x <= part.x
      and part.x + part.width <= frame.x + frame.width
      and bottom_of(head) <= part.y
      and bottom_of(part) <= bottom
  })
}

test "on a phone held sideways, each core can be seen together with the chart" {
  set_time_limit(3m)
  (level, width, height) = each(
    ("Deep ice", 800, 360),
    ("Deep ice", 667, 375),
    ("Deep ice", 568, 320),
    ("First season", 640, 360),
    ("Deep ice", 844, 390),
    ("Deep ice", 390, 664),
  )

  tab = open_touch_screen(width, height)
  play.set_out(tab, level, 1)
  drill(tab, "East", 60)
  drill(tab, "West", 110)
  for core in ["Surface core", "Core 1", "Core 2", "Sled core"] {
    scroll_to(tab, core)
    expect is_seen_with_chart(tab, core, height)
  }
}

// Deep ice with every gap wide open. Core 1 is then 27 years long, and no core in any valley is
// longer. There are also enough lanes to overflow any frame.
fn with_longest_core() -> Expedition {
  var game = Expedition(:expert, 2924, 2027)
  for top in [155, 40, 100, 200, 245] { expect game.drill(Spot { side: :west, top }) }
  for piece in 0..game.bench.pieces.size {
    for _ in 0..3 {
      expect game.arrange(game.bench.with_gap_changed(piece, 1, :lower) else continue)
    }
  }

  expect game.bench.end_of(2) - game.bench.start_of(2) == 27
  game
}

test "in any window from 360 by 320 up, any core can be brought under the chart and slid there" {
  set_time_limit(5m)
  var rng = random.new(1)
  drawn = List.filled_by(4, _ => (360 + rng.below(900), 320 + rng.below(300)))
  windows = [(360, 320), (360, 800), (1400, 320)] + drawn
  (width, height) = windows[each(0..windows.size)]
  game = with_longest_core()
  tab = open_touch_screen(width, height)
  play.load_save(tab, play.save_of(game))
  for core in List.filled_by(game.bench.spots.size, n => words.core_name(n)) {
    scroll_to(tab, core)
    expect is_seen_with_chart(tab, core, height)
  }

  scroll_to(tab, "Sled core")
  year = play.year_of(tab, "Sled core")
  play.pull_to_years(tab, "Sled core", [year + 2], pointer: :finger)
  lift(tab, :finger)
  expect play.year_of(tab, "Sled core") == year + 2 and is_seen_with_chart(tab, "Sled core", height)
}
