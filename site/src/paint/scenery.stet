// The polar night above the glaciers, and the rock around them. None of it is a clue.
import browser
import random
import ../terrain { height, surface, width }
import ./colors
import ./pen { Box, Pen, dot, fade, fill_box, line, polygon }

pub fn draw_backdrop(pen: Pen, seconds: F64) {
  pen.fill_style = fade(pen, 0.0, surface, ["#050b1c", "#0d2547", "#2b5478"])
  pen.fill_rect(0, 0, width, surface)
  draw_stars(pen, seconds)
  draw_aurora(pen, seconds)
  draw_mountains(pen)
  draw_rock(pen)
}

fn draw_stars(pen: Pen, seconds: F64) {
  var rng = random.new(1)
  for _ in 0..45 {
    (x, y, phase) = (rng.float() * width, rng.float() * 100.0, rng.float() * 7.0)
    dot(pen, x, y, 0.65 + 0.3 * (seconds * 1.3 + phase).sin(), "#dcecffcc")
  }
}

// Each curtain is a row of thin rays that hang along a slow wave.
fn draw_aurora(pen: Pen, seconds: F64) {
  pen.save()
  pen.global_composite_operation = :lighter
  pen.fill_style =
    fade(pen, -46.0, 0.0, ["#7a4cff00", "#7a4cff22", "#2fd9a455", "#5effb888", "#5effb800"])
  for curtain in [0.0, 2.3] {
    for ray in 0..100 {
      x = F64(ray) * 4.0
      y = 56.0
        + 7.0 * curtain
        + 15.0 * (x / 64.0 + seconds * 0.2 + curtain).sin()
        + 4.0 * (x / 19.0 - seconds * 0.4).sin()
      pen.global_alpha =
        0.4 + 0.3 * (x / 47.0 + seconds * 0.5 + 2.0 * curtain).sin() + 0.06 * (x + seconds).sin()
      pen.translate(x, y)
      pen.fill_rect(0, -46, 4, 46)
      pen.translate(-x, -y)
    }
  }

  pen.restore()
}

// Writes a shape compactly, as x, y, x, y and so on.
fn shape(pen: Pen, numbers: [Int], color: Str) {
  polygon(
    pen,
    List.filled_by(numbers.size / 2, i => (F64(numbers[2 * i]), F64(numbers[2 * i + 1]))),
    color,
  )
}

fn draw_mountains(pen: Pen) {
  shape(
    pen,
    [
      0, 133, 0, 98, 34, 84, 70, 108, 104, 92, 150, 116, 262, 110, 296, 88, 330, 106, 368, 80, 400,
      100, 400, 133,
    ],
    "#1a3556",
  )
  shape(pen, [34, 84, 46, 92, 36, 91, 30, 96, 20, 90], "#6f93b8")
  shape(pen, [368, 80, 384, 90, 372, 88, 364, 94, 355, 89], "#6f93b8")
  shape(pen, [296, 88, 309, 95, 298, 94, 293, 98, 286, 94], "#6f93b8")

  // The ridge that divides the two glaciers.
  shape(pen, [150, 133, 176, 92, 184, 96, 202, 56, 220, 88, 228, 84, 254, 133], "#2a3d57")
  shape(pen, [202, 56, 220, 88, 228, 84, 254, 133, 208, 133, 198, 98], "#1c2b42")
  shape(pen, [202, 56, 199, 88, 194, 82, 186, 92], colors.snow)
  shape(pen, [202, 56, 218, 84, 210, 79, 206, 90, 199, 88], "#a9c6e4")
}

fn draw_rock(pen: Pen) {
  pen.fill_style = fade(pen, surface, height, ["#1f2f47", "#151f31", "#0e1522"])
  pen.fill_rect(0, surface, width, height - surface)
  var rng = random.new(2)
  for _ in 0..70 {
    (x, y) = (rng.float() * width, surface + 12.0 + rng.float() * (height - surface))
    line(pen, [(x, y), (x + 5.0 + 9.0 * rng.float(), y - 4.0)], "#9cc8ff10", 1.5)
  }
}

pub fn draw_tent(pen: Pen, x: F64) {
  dot(pen, x, surface - 6.0, 17.0, "#ffb34718")
  polygon(pen, [(x - 13.0, surface), (x, surface - 17.0), (x + 13.0, surface)], "#f08a3c")
  polygon(pen, [(x - 4.0, surface), (x, surface - 11.0), (x + 4.0, surface)], "#ffe9a8")
}

pub fn draw_rig(pen: Pen, x: F64) {
  top = surface - 36.0
  line(pen, [(x - 11.0, surface), (x, top), (x + 11.0, surface)], colors.crust, 2.0)
  line(
    pen,
    [
      (x - 8.0, surface - 9.0),
      (x + 5.0, surface - 19.0),
      (x - 5.0, surface - 19.0),
      (x + 8.0, surface - 9.0),
    ],
    colors.crust,
    1.0,
  )
  fill_box(pen, Box { x: x - 3.0, y: top - 3.0, width: 6.0, height: 6.0 }, colors.snow)
  polygon(pen, [(x, top - 13.0), (x + 11.0, top - 9.5), (x, top - 6.0)], colors.sled)
  line(pen, [(x, top - 13.0), (x, top)], colors.snow, 1.0)
}

pub fn draw_snowfall(pen: Pen, seconds: F64) {
  var rng = random.new(3)
  for _ in 0..36 {
    (across, down, size) = (rng.float(), rng.float(), rng.float())
    fallen = down + seconds * (0.05 + 0.07 * size)
    x = across * width + 7.0 * (seconds * 0.7 + down * 20.0).sin()
    dot(pen, x, (fallen - fallen.floor()) * surface, 0.6 + 0.8 * size, "#ffffff99")
  }
}
