// − and + on the page. The first valley's layers are in play.tests.
import random { Rng }
import test_tabs { BrowserTab, css, wait }
import ../play {
  bench_color, drill, gap_of, handle, is_snow, lane_y, loose_score_of, open_game, open_touch_screen,
  pair, score_of, slide_to_column, with_core_1_at, year_of, years_of,
}
import ../pointers { Point, Pointer, lift, move_to, point_on, press, put_down }
import ../rules/expedition { Expedition }
import ../rules/gaps
import ../rules/level { Level }
import ../words

with test_tabs

const plus = "Widen gap 1 of Core 1"
const minus = "Narrow gap 1 of Core 1"

test "a gap opens by up to three years, and closes again" {
  tab = open_game()
  for _ in 0..4 { tab.press_in("Widen gap 1 of Surface core", "enter") }
  expect tab.texts(css("output")) == ["3"] and years_of(tab, "Surface core") == "2027 to 2015"
  lane = lane_y(tab, "Surface core")
  expect not is_snow(bench_color(tab, 7.5, lane)) and is_snow(bench_color(tab, 12.5, lane))
  tab.click("Narrow gap 1 of Surface core")
  expect tab.texts(css("output")) == ["2"] and years_of(tab, "Surface core") == "2027 to 2016"
}

test "a gap above a tied piece moves the top of the core, and keeps the tie" {
  set_time_limit(2m)
  tab = open_game()
  play.build_bridge(tab)

  // This core has ages 10 to 12, a crust, and then ages 16 to 22.
  play.drill(tab, "East", 90)
  slide_to_column(tab, "Core 4", 13)
  expect years_of(tab, "Core 4") == "2014 to 2005"
  for _ in 0..3 { tab.click("Widen gap 1 of Core 4") }
  expect years_of(tab, "Core 4") == "2017 to 2005" and score_of(tab, "Core 4") == "10 of 10 match"
}

test "+ is disabled when the lower part is at the bench's end and the upper part is green" {
  tab = open_game()

  // This save is from before there were rafts. Everything is tied but the sled core's lower piece.
  saved = `{"level":"novice","number":9,"this_year":2027,"drilled":[{"side":"east","top":25},`
    + `{"side":"west","top":65},{"side":"west","top":110}],"starts":[0,8,21,25,3,9,15]}`
  play.load_save(tab, saved)
  button = "Widen gap 1 of Sled core"
  for _ in 0..2 {
    expect tab.attribute(button, "aria-disabled") == "false"
    tab.click(button)
  }

  expect tab.attribute(button, "aria-disabled") == "true"
  tab.press_in(button, "enter")
  expect play.years_of(tab, "Sled core") == "2006 to 1994"
}

test "+ carries a core that hangs on the lower part, but not one that hangs on both" {
  tab = with_core_1_at(2008)
  tab.press("shift+left")
  expect pair(tab) == (2013, 2010)
  tab.click("Widen gap 1 of Core 1")
  expect play.years_of(tab, "Core 1") == "2013 to 2002" and pair(tab) == (2013, 2009)
  expect loose_score_of(tab, "Sled core") == "7 of 7 match Core 1"
  tab.click("Widen gap 1 of Core 1")
  expect play.years_of(tab, "Core 1") == "2013 to 2001" and pair(tab) == (2013, 2009)
  expect loose_score_of(tab, "Sled core") == "4 of 7 match Core 1"
  tab.click("Narrow gap 1 of Core 1")
  expect play.years_of(tab, "Core 1") == "2013 to 2002" and pair(tab) == (2013, 2009)
  expect loose_score_of(tab, "Sled core") == "7 of 7 match Core 1"
}

test "when a hanging core has no room to be carried, the other part makes way" {
  tab = with_core_1_at(2008)
  expect loose_score_of(tab, "Sled core") == "3 of 8 match Core 1"
  tab.hover("Widen gap 1 of Core 1")
  button = tab.bounding_box("Widen gap 1 of Core 1")
  tab.pointer_down()
  tab.pointer_up()
  expect pair(tab) == (2009, 2005) and loose_score_of(tab, "Sled core") == "7 of 7 match Core 1"
  expect tab.bounding_box("Widen gap 1 of Core 1") == button
}

test "the gap buttons of a core at the bench's end stay under the pointer" {
  tab = open_game()
  play.set_out(tab, "First season", 440)
  tab.hover("Widen gap 1 of Sled core")
  for _ in 0..3 {
    tab.pointer_down()
    tab.pointer_up()
  }

  expect years_of(tab, "Sled core") == "2008 to 1994"
  for _ in 0..3 { tab.click("Narrow gap 1 of Sled core") }
  expect years_of(tab, "Sled core") == "2005 to 1994"
}

test "four taps on + give 1, 2, 3 and 3, whether they're aimed or all on one spot" {
  set_time_limit(2m)
  (width, height, column) = each((390, 844, 21), (820, 1180, 22))
  is_aimed = each(true, false)
  tab = open_touch_screen(width, height)
  drill(tab, "West", 110)
  play.slide_to_column(tab, "Core 1", column)
  first = point_on(tab, plus)
  for gap in ["1", "2", "3", "3"] {
    press(tab, :finger, if is_aimed { point_on(tab, plus) } else { first })
    wait(1s)
    expect gap_of(tab, "Core 1") == gap
  }

  expect pair(tab) == (2007, 2005)
}

test "a tap on − narrows a gap that two taps on + have opened" {
  set_time_limit(2m)
  (width, height) = each((390, 844), (820, 1180))
  tab = open_touch_screen(width, height)
  drill(tab, "East", 0)
  drill(tab, "West", 15)
  play.slide_to_column(tab, "Core 2", 3)
  for (verb, gap) in [("Widen", "1"), ("Widen", "2"), ("Narrow", "1")] {
    press(tab, :finger, point_on(tab, "{verb} gap 1 of Core 2"))
    expect gap_of(tab, "Core 2") == gap
  }

  expect year_of(tab, "Core 2") == 2026
}

test "a mouse that's held still on − closes the gap, and then does nothing" {
  set_time_limit(2m)
  tab = open_game()
  (width, height) = each((1024, 768), (1280, 800))
  tab.resize(width, height)
  drill(tab, "West", 135)
  tab.press_in(handle("Core 1"), "End")
  for _ in 0..3 { tab.click(plus) }
  expect pair(tab) == (2007, 2006)
  point = point_on(tab, minus)
  for gap in ["2", "1", "0", "0"] {
    press(tab, :mouse, point)
    expect gap_of(tab, "Core 1") == gap
  }

  expect pair(tab) == (2006, 2005)
  tab.click("Undo")
  expect gap_of(tab, "Core 1") == "1"
}

fn pressed(take expedition: Expedition, piece: Int, years: Int) -> Expedition {
  if gaps.with_gap_changed(expedition.bench, expedition.bridge(), piece, years, true)
      is some(starts) {
    expect expedition.arrange(starts)
  }

  expedition
}

// A game with some stray cores and gaps, in which each core lies near an end of the bench.
fn muddled(edit rng: Rng) -> Expedition {
  var expedition = Expedition(Level.all[rng.below(3)], 1 + rng.below(9999), 2027)
  for _ in 0..3 {
    spots = expedition.surveys().flat_map(survey => survey.spots())
    _ = expedition.drill(spots[rng.below(spots.size)])
  }

  for _ in 0..20 {
    expedition = pressed(expedition, rng.below(expedition.bench.pieces.size), 1)
  }

  for core in 0..expedition.bench.spots.size {
    room =
      expedition.bench.columns - expedition.bench.end_of(core) + expedition.bench.start_of(core)
    column = [0, 1, room - 2, room - 1, room][rng.below(5)]
    expect expedition.arrange(expedition.bench.with_core_at(core, column))
  }

  expedition
}

// A game and a piece, where pressing a button again and again moves first one part of the core and
// then the other. Most gaps have a side that stays still, and those are easy.
fn awkward_gap(years: Int, edit rng: Rng) -> (Expedition, Int) {
  loop {
    expedition = muddled(edit rng)
    piece = 1 + rng.below(expedition.bench.pieces.size - 1)
    var after = copy expedition
    for _ in 0..3 { after = pressed(after, piece, years) }
    if [piece - 1, piece].all(i => after.bench.starts()[i] != expedition.bench.starts()[i]) {
      return (expedition, piece)
    }
  }
}

// Whether every − and + is wholly on the bench, and clear of the others.
fn are_buttons_in_reach(tab: BrowserTab) -> Bool {
  bench = tab.bounding_box(css(".bench"))
  buttons = tab.bounding_boxes(css(".gap button"))
  buttons.all(button => bench.x <= button.x and button.x + button.width <= bench.x + bench.width)
    and buttons.all(button => buttons.count(other => other.overlaps(button)) == 1)
}

test "at any gap, presses on one spot each do what its button said, and leave the rest in reach" {
  set_time_limit(5m)
  (pointer, width, height) = each(
    (Pointer.finger, 360, 740),
    (Pointer.finger, 820, 1180),
    (Pointer.mouse, 1024, 768),
    (Pointer.mouse, 1440, 900),
  )

  tab = if pointer == :finger { open_touch_screen(width, height) } else { open_game() }
  tab.resize(width, height)
  var rng = random.new(width)
  for first in [-1, 1, -1, 1] {
    (start, piece) = awkward_gap(first, edit rng)
    var expedition = start
    play.load_save(tab, play.save_of(expedition))
    core = expedition.bench.pieces[piece].core
    name = "gap {piece - expedition.bench.top_piece(core)} of {words.core_name(core)}"
    for years in [first, -first] {
      button = if years > 0 { "Widen {name}" } else { "Narrow {name}" }
      point = point_on(tab, button, across: 0.1 + 0.8 * rng.float())
      for _ in 0..4 {
        gap = expedition.bench.gap_above(piece) else panic("it's a top piece")
        expected = if tab.is_disabled(button) { gap } else { gap + years }
        press(tab, pointer, point)
        wait([0ms, 1s][rng.below(2)])
        expedition = pressed(expedition, piece, years)
        expect tab.texts(css("[aria-label='Years in {name}']")) == ["{expected}"]
        expect play.save_in(tab) == play.save_of(expedition)
        expect are_buttons_in_reach(tab)
      }
    }
  }
}

test "a press does what its button said as it began, whatever moves before it ends" {
  set_time_limit(3m)
  pointer = each(Pointer.mouse, Pointer.finger)
  tab = open_game()
  drill(tab, "West", 110)
  tab.click(plus)
  for key in ["left", "right", "shift+right", "ctrl+z"] {
    for (button, gap) in [(plus, "2"), (minus, "1")] {
      tab.press_in(handle("Core 1"), "right")
      put_down(tab, pointer, point_on(tab, button))
      tab.press_in(handle("Core 1"), key)
      lift(tab, pointer)
      expect gap_of(tab, "Core 1") == gap
      play.slide_to_column(tab, "Core 1", 5)
    }
  }
}

test "a press that slides away is called off, and one that began disabled does nothing" {
  pointer = each(Pointer.mouse, Pointer.finger)
  tab = open_game()
  drill(tab, "West", 110)
  put_down(tab, pointer, point_on(tab, minus))
  tab.press_in(plus, "enter")
  lift(tab, pointer)
  expect gap_of(tab, "Core 1") == "1"

  point = point_on(tab, plus)
  put_down(tab, pointer, point)
  move_to(tab, pointer, Point { ..point, y: point.y + 52.0 })
  lift(tab, pointer)
  expect gap_of(tab, "Core 1") == "1"
}

test "a press of a disabled button still selects its core" {
  tab = open_game()
  press(tab, each(Pointer.mouse, Pointer.finger), point_on(tab, "Narrow gap 1 of Surface core"))
  expect play.selected(tab) == "Surface core"
  expect gap_of(tab, "Surface core") == "0" and tab.is_disabled("Undo")
}

test "the right mouse button doesn't press +, and Ctrl+Left doesn't slide a core" {
  tab = open_game()
  tab.right_click("Widen gap 1 of Surface core")
  tab.press_in(handle("Sled core"), "ctrl+left")
  expect gap_of(tab, "Surface core") == "0" and year_of(tab, "Sled core") == 2005
  expect tab.is_disabled("Undo")
}

// How far the middle of Core 1's buttons is from the line after a year on the ruler.
fn buttons_from_line_after(tab: BrowserTab, year: Int) -> F64 {
  buttons = tab.bounding_box(play.in_lane("Core 1", ".gap"))
  line = play.point_in_lane(tab, "Core 1", F64(2027 - year + 1))
  (buttons.x + buttons.width / 2.0 - line.x).abs()
}

test "the buttons stay where they were first pressed, until a reload puts them under the crust" {
  tab = open_game()
  tab.resize(1366, 900)
  drill(tab, "West", 135)
  tab.press_in(handle("Core 1"), "End")
  for _ in 0..3 { tab.click(plus) }
  for _ in 0..3 { tab.click(minus) }
  expect pair(tab) == (2006, 2005) and gap_of(tab, "Core 1") == "0"
  expect buttons_from_line_after(tab, 2000) < 1.0
  tab.reload()
  expect pair(tab) == (2006, 2005) and gap_of(tab, "Core 1") == "0"
  expect buttons_from_line_after(tab, 2002) < 1.0
}

test "the buttons stay through Undo of their own presses, and rejoin the crust when the core slides" {
  tab = open_game()
  drill(tab, "West", 135)
  tab.press_in(handle("Core 1"), "End")
  for _ in 0..3 { tab.click(plus) }
  pinned = tab.bounding_box(minus)
  for _ in 0..3 { tab.click(minus) }
  tab.press("ctrl+z")
  expect tab.bounding_box(minus) == pinned

  // The core's upper piece has five stripes.
  tab.press_in(handle("Core 1"), "Home")
  expect buttons_from_line_after(tab, 2023) < 1.0
}

test "the buttons stay under a finger when a press changes how many lines the hint takes" {
  set_time_limit(2m)
  tab = open_touch_screen(each(320, 346), 740)
  drill(tab, "East", 0)

  // At the page's very end, the browser would make up for a lost line itself.
  tab.scroll_by(css("#head"), 0.0, -100.0)
  button = "Widen gap 1 of Surface core"
  point = point_on(tab, button)
  var heights = List<F64>()
  for gap in ["1", "2", "3"] {
    press(tab, :finger, point)
    wait(1s)
    expect gap_of(tab, "Surface core") == gap
    expect (point_on(tab, button).y - point.y).abs() <= 1.0
    heights.push(tab.bounding_box(css(".coach")).height)
  }

  expect heights.min() != heights.max()
}
