// Sliding a core, by the keys and by a drag. The first valley's layers are in play.tests.
import random
import test_tabs { css }
import ../play {
  bench_color, handle, is_snow, lane_y, open_game, point_in_lane, pull_to_years, score_of,
  slide_to_column, year_of, years_of,
}
import ../pointers { Pointer, lift, move_to, press, put_down }

with test_tabs

test "the keys slide a core, and its score follows" {
  tab = open_game()
  expect score_of(tab, "Sled core") == "off the bridge"
  slide_to_column(tab, "Sled core", 0)
  expect score_of(tab, "Sled core") == "1 of 5 match"
  tab.press("left")
  expect years_of(tab, "Sled core") == "2027 to 2016"
  tab.press("right")
  expect score_of(tab, "Sled core") == "0 of 4 match"
  tab.press("shift+right")
  expect years_of(tab, "Sled core") == "2021 to 2010"
  tab.press("End")
  expect years_of(tab, "Sled core") == "2005 to 1994"
}

test "the surface core doesn't slide" {
  tab = open_game()
  tab.press_in(handle("Surface core"), "right")
  expect years_of(tab, "Surface core") == "2027 to 2018"
  expect score_of(tab, "Surface core") == "fixed at the surface"
}

test "a core is dragged to the nearest year, and stays when it's let go" {
  tab = open_game()
  put_down(tab, :mouse, point_in_lane(tab, "Sled core", 25.5))
  move_to(tab, :mouse, point_in_lane(tab, "Sled core", 18.9, below: 60.0))
  lift(tab, :mouse)
  move_to(tab, :mouse, point_in_lane(tab, "Sled core", 20.0))
  expect years_of(tab, "Sled core") == "2012 to 2001"
  lane = lane_y(tab, "Sled core")
  expect is_snow(bench_color(tab, 15.2, lane)) and not is_snow(bench_color(tab, 30.5, lane))
}

test "Escape calls off a drag" {
  tab = open_game()
  pull_to_years(tab, "Sled core", [2011])
  move_to(tab, :mouse, point_in_lane(tab, "Sled core", 22.0, below: 60.0))
  expect years_of(tab, "Sled core") == "2011 to 2000"
  tab.press("escape")
  move_to(tab, :mouse, point_in_lane(tab, "Sled core", 24.0))
  tab.pointer_up()
  expect years_of(tab, "Sled core") == "2005 to 1994"
}

test "a touch that's interrupted puts the core back" {
  tab = open_game()
  pull_to_years(tab, "Sled core", [2010], pointer: :finger)
  expect years_of(tab, "Sled core") == "2010 to 1999"
  tab.cancel_touch()
  expect years_of(tab, "Sled core") == "2005 to 1994"
}

test "a held core keeps its year when the bench is scrolled under it" {
  tab = open_game()
  tab.resize(500, 900)
  play.set_out(tab, "Deep ice", 1)
  expect play.year_of(tab, "Sled core") == 1979
  pull_to_years(tab, "Sled core", [1981])
  before = tab.bounding_box(css(".bench")).x
  tab.scroll_by(css(".bench-scroller"), -200.0, 0.0)
  expect tab.bounding_box(css(".bench")).x == before + 200.0
  tab.pointer_up()
  expect play.year_of(tab, "Sled core") == 1981
  tab.click("Undo")
  expect play.year_of(tab, "Sled core") == 1979
}

test "a second finger's tap on a held core doesn't end the drag" {
  tab = play.open_touch_screen(820, 1180)
  tab.focus(handle("Sled core"))
  put_down(tab, :finger, point_in_lane(tab, "Sled core", 25.5))
  move_to(tab, :finger, point_in_lane(tab, "Sled core", 20.5))
  press(tab, :second_finger, point_in_lane(tab, "Sled core", 26.5))
  move_to(tab, :finger, point_in_lane(tab, "Sled core", 16.5))
  expect year_of(tab, "Sled core") == 2014 and tab.is_disabled("Undo")
  lift(tab, :finger)
  tab.click("Undo")
  expect year_of(tab, "Sled core") == 2005 and tab.is_disabled("Undo")
}

// The pointer that holds the core, and the columns that it and the core had at its press.
data Holder { pointer: Pointer, pressed_at: Int, start: Int }

test "however a mouse and two fingers take turns on a core, a drag is its first pointer's alone" {
  set_time_limit(3m)
  var rng = random.new(each(1, 2, 3))
  tab = open_game()

  // The sled core is 12 columns long.
  var down = Set<Pointer>()
  var holder: Holder? = none
  var start = 22, earlier = List<Int>()
  for step in 0..43 {
    is_ending = step >= 40
    pointer = Pointer.all[if is_ending { step - 40 } else { rng.below(3) }]
    if not down.has(pointer) {
      if is_ending { continue }
      column = start + rng.below(12)
      put_down(tab, pointer, point_in_lane(tab, "Sled core", F64(column) + 0.5))
      down.add(pointer)
      if holder is none { holder = Holder { pointer, pressed_at: column, start } }
    } else if is_ending or rng.below(2) == 0 {
      lift(tab, pointer)
      _ = down.swap_remove(pointer)
      if holder is some(held) and held.pointer == pointer {
        if start != held.start { earlier.push(held.start) }
        holder = none
      }
    } else {
      column = rng.below(34)
      move_to(tab, pointer, point_in_lane(tab, "Sled core", F64(column) + 0.5))
      if holder is some(held) and held.pointer == pointer {
        start = (held.start + column - held.pressed_at).clamp(0, 22)
      }
    }

    expect year_of(tab, "Sled core") == 2027 - start
    expect tab.is_enabled("Undo") == (holder is none and not earlier.is_empty())
  }

  expect not earlier.is_empty()
  for column in reverse earlier {
    tab.click("Undo")
    expect year_of(tab, "Sled core") == 2027 - column
  }

  expect tab.is_disabled("Undo")
}

test "a drag that's let go under a dialog still ends" {
  tab = open_game()
  pull_to_years(tab, "Sled core", [2015])
  tab.press_in("How to play", "enter")
  tab.hover("Got it")
  tab.pointer_up()
  tab.press("escape")
  tab.click("Undo")
  expect year_of(tab, "Sled core") == 2005
}

test "so does one whose pointer is lost without being let go" {
  tab = open_game()
  pull_to_years(tab, "Sled core", [2015])
  tab.fire_event(handle("Sled core"), "lostpointercapture")
  tab.press("ctrl+z")
  expect year_of(tab, "Sled core") == 2005
}
