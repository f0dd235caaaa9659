// Presses of − and +. The first valley's layers are in play.tests.
import test_tabs { BrowserTab, css, wait }
import ./play { drill, gap_of, handle, open_game, open_touch_screen, pair, year_of }

with test_tabs

const plus = "Widen gap 1 of Core 1"
const minus = "Narrow gap 1 of Core 1"

type Pointer = mouse | finger

// A place in the window, which stays where it is whatever moves under it.
data Point { x: F64, y: F64 }

// Scrolls to a button and lets the bench come to rest. `across` is 0.5 for the button's middle.
fn point_on(tab: BrowserTab, button: Str, across: F64 = 0.5) -> Point {
  tab.focus(button)
  wait(1s)
  box = tab.bounding_box(button)
  Point { x: box.x + box.width * across, y: box.y + box.height / 2.0 }
}

fn put_down(tab: BrowserTab, pointer: Pointer, point: Point) {
  bench = tab.bounding_box(css(".bench"))
  (x, y) = (point.x - bench.x, point.y - bench.y)
  if pointer == :finger { return tab.finger_down(css(".bench"), x, y) }
  tab.point_at(css(".bench"), x, y)
  tab.pointer_down()
}

fn lift(tab: BrowserTab, pointer: Pointer) {
  if pointer == :finger { tab.finger_up() } else { tab.pointer_up() }
}

fn press(tab: BrowserTab, pointer: Pointer, point: Point) {
  put_down(tab, pointer, point)
  lift(tab, pointer)
}

test "four taps on + give 1, 2, 3 and 3, whether they're aimed or all on one spot" {
  set_time_limit(2m)
  (width, height, column) = each((390, 844, 21), (820, 1180, 22))
  is_aimed = each(true, false)
  tab = open_touch_screen(width, height)
  drill(tab, "West", 110)
  play.slide_to(tab, "Core 1", column)
  first = point_on(tab, plus)
  for gap in ["1", "2", "3", "3"] {
    press(tab, :finger, if is_aimed { point_on(tab, plus) } else { first })
    wait(1s)
    expect gap_of(tab, "Core 1") == gap
  }

  expect pair(tab) == (2007, 2005)
}

test "a tap on − narrows a gap that two taps on + have opened" {
  set_time_limit(2m)
  (width, height) = each((390, 844), (820, 1180))
  tab = open_touch_screen(width, height)
  drill(tab, "East", 0)
  drill(tab, "West", 15)
  play.slide_to(tab, "Core 2", 3)
  for (verb, gap) in [("Widen", "1"), ("Widen", "2"), ("Narrow", "1")] {
    press(tab, :finger, point_on(tab, "{verb} gap 1 of Core 2"))
    expect gap_of(tab, "Core 2") == gap
  }

  expect year_of(tab, "Core 2") == 2026
}

test "a mouse that's held still on − closes the gap, and then does nothing" {
  set_time_limit(2m)
  tab = open_game()
  (width, height) = each((1024, 768), (1280, 800))
  tab.resize(width, height)
  drill(tab, "West", 135)
  tab.press_in(handle("Core 1"), "End")
  for _ in 0..3 { tab.click(plus) }
  expect pair(tab) == (2007, 2006)
  point = point_on(tab, minus)
  for gap in ["2", "1", "0", "0"] {
    press(tab, :mouse, point)
    expect gap_of(tab, "Core 1") == gap
  }

  expect pair(tab) == (2006, 2005)
  tab.click("Undo")
  expect gap_of(tab, "Core 1") == "1"
}
