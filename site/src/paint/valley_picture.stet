// A slice through the valley, with what the radar and the drill have shown of each glacier.
import browser
import ../rules/bench { Bench }
import ../rules/bridge { Bridge }
import ../rules/core { Piece, Spot, meters }
import ../rules/glacier { Layer }
import ../rules/survey { Survey }
import ../rules/valley { Valley }
import ../terrain { DepthScale, reach, surface }
import ../words
import ./colors
import ./ice
import ./pen { Box, Pen, fade, fill_box, label, line, stroke, trace_rounded }
import ./scenery

const hole_width = 12.0

pub data ValleyPicture {
  surveys: List<Survey>,
  scale: DepthScale,
  bench: Bench,
  bridge: Bridge,
  selected: Int,
  // Where the drill is, if there's more drilling to do.
  aim: Spot?,
  this_year: Int,
  // Every layer is shown once the expedition is over.
  truth: Valley?,
}

// `drilled` is how much of the newest core has been cut, from 0 to 1.
pub fn ValleyPicture.draw(self, pen: Pen, seconds: F64, drilled: F64) {
  scenery.draw_backdrop(pen, seconds)
  scenery.draw_tent(pen, 24.0)
  for survey in @surveys { @draw_glacier(pen, survey) }
  @draw_depths(pen)
  for core in 0..@bench.spots.size {
    @draw_core(pen, core, if core == @bench.spots.size - 1 { drilled } else { 1.0 })
  }

  for survey in @surveys {
    if @truth is some(valley) {
      @draw_lost_years(pen, valley.glacier(survey.side).layers, terrain.middle_of(survey.side))
    }

    sled = survey.sled else continue
    ice.draw_sled(
      pen,
      terrain.middle_of(survey.side),
      @scale.y_of(sled.top + sled.thickness / 2),
      1.15,
    )
  }

  if @aim is some(aim) { @draw_aim(pen, aim) }
  scenery.draw_snowfall(pen, seconds)
}

fn ValleyPicture.trace_glacier(self, pen: Pen, survey: Survey) {
  (x, bed) = (terrain.middle_of(survey.side), @scale.y_of(survey.depth))
  pen.begin_path()
  pen.move_to(x - reach - 12.0, surface)
  pen.bezier_curve_to(
    x - reach + 8.0,
    surface + 30.0,
    x - reach + 2.0,
    bed - 90.0,
    x - reach + 16.0,
    bed - 18.0,
  )
  pen.quadratic_curve_to(x - reach + 20.0, bed, x - reach + 40.0, bed)
  pen.line_to(x + reach - 40.0, bed)
  pen.quadratic_curve_to(x + reach - 20.0, bed, x + reach - 16.0, bed - 18.0)
  pen.bezier_curve_to(
    x + reach - 2.0,
    bed - 90.0,
    x + reach - 8.0,
    surface + 30.0,
    x + reach + 12.0,
    surface,
  )
  pen.close_path()
}

fn ValleyPicture.draw_glacier(self, pen: Pen, survey: Survey) {
  x = terrain.middle_of(survey.side)
  pen.save()
  @trace_glacier(pen, survey)
  pen.fill_style =
    fade(pen, surface, terrain.height, ["#b9def5", "#6db1dd", "#3f83bb", "#265b94", "#193f72"])
  pen.fill()
  pen.clip()

  if @truth is some(valley) {
    @draw_layers(pen, valley.glacier(survey.side).layers, x)
  } else {
    @draw_radar(pen, survey, x)
  }

  pen.restore()
  line(pen, [(x - reach - 10.0, surface), (x + reach + 10.0, surface)], colors.snow, 3.0)
  label(pen, "{survey.side.title} Glacier", x, @scale.y_of(survey.depth) + 10.0, colors.faint_text)
}

// Radar shows where ash lies, but not which ash it is.
fn ValleyPicture.draw_radar(self, pen: Pen, survey: Survey, x: F64) {
  pen.set_line_dash([5.0, 5.0])
  for depth in survey.ash_depths {
    y = @scale.y_of(depth)
    line(pen, [(x - reach, y), (x + reach, y)], "#14202ebb", 1.5)
  }
}

fn ValleyPicture.draw_layers(self, pen: Pen, layers: [Layer], x: F64) {
  for Layer { age, stripe } in layers {
    band = Box { ..@span(x, stripe.top, stripe.bottom()), x: x - 2.0 * reach, width: 4.0 * reach }
    if stripe.ash is some(ash) {
      fill_box(pen, band, "{colors.of_ash(ash)}cc")
    } else if age % 2 == 0 {
      fill_box(pen, band, "#ffffff55")
    }

    if stripe.is_under_crust {
      line(pen, [(band.x, band.y), (band.right(), band.y)], colors.crust, 2.0)
    }
  }
}

// A tag on each crust says which years it took.
fn ValleyPicture.draw_lost_years(self, pen: Pen, layers: [Layer], x: F64) {
  for i in 1..layers.size {
    tag = words.lost_between(@this_year - layers[i].age, @this_year - layers[i - 1].age)
      else continue
    y = @scale.y_of(layers[i].stripe.top)
    trace_rounded(pen, Box { x: x - 40.0, y: y - 7.0, width: 80.0, height: 14.0 }, 7.0)
    pen.fill_style = "#07111fee"
    pen.fill()
    label(pen, tag, x, y + 0.5, colors.crust, size: 10)
  }
}

fn ValleyPicture.draw_depths(self, pen: Pen) {
  x = terrain.width / 2.0
  for depth in 50..=@scale.deepest by 50 {
    y = @scale.y_of(depth)
    label(pen, "{meters(depth)} m", x, y, colors.faint_text, size: 10)
    for way in [-1.0, 1.0] {
      line(pen, [(x + way * 18.0, y), (x + way * 22.0, y)], colors.faint_text, 1.0)
    }
  }
}

fn ValleyPicture.span(self, x: F64, top: Int, bottom: Int) -> Box {
  y = @scale.y_of(top)
  Box { x: x - hole_width / 2.0, y, width: hole_width, height: @scale.y_of(bottom) - y }
}

fn ValleyPicture.draw_core(self, pen: Pen, core: Int, drilled: F64) {
  spot = @bench.spots[core]
  x = terrain.hole_x(@bench.spots, spot)
  hole = @span(x, spot.top, spot.bottom())
  pen.save()
  pen.begin_path()
  pen.rect(
    x - hole_width,
    surface - 3.0,
    2.0 * hole_width,
    (hole.bottom() + 6.0 - surface) * drilled,
  )
  pen.clip()
  line(pen, [(x, surface), (x, hole.y)], "#0a2a4a44", 1.5)
  fill_box(pen, hole, "#0a2a4a")
  for i, placed in @bench.pieces {
    if placed.core == core { @draw_piece(pen, placed.piece, x, @bridge.is_tied[i]) }
  }

  if core == @selected {
    trace_rounded(
      pen,
      Box { x: hole.x - 2.5, y: hole.y - 2.5, width: hole.width + 5.0, height: hole.height + 5.0 },
      3.0,
    )
    stroke(pen, "#ffffff", 1.0)
  }

  pen.restore()
}

fn ValleyPicture.draw_piece(self, pen: Pen, piece: Piece, x: F64, is_tied: Bool) {
  for stripe in piece.stripes {
    band = @span(x, stripe.top, stripe.bottom())
    plain = if is_tied { colors.bridge } else { colors.snow }
    color = if stripe.ash is some(ash) { colors.of_ash(ash) } else { plain }
    fill_box(
      pen,
      Box { x: band.x + 1.5, y: band.y + 0.5, width: band.width - 3.0, height: band.height - 1.0 },
      color,
    )
  }

  if piece.stripes[0].is_under_crust {
    y = @scale.y_of(piece.top())
    line(pen, [(x - 7.0, y), (x + 7.0, y)], "#0a1626", 4.5)
    line(pen, [(x - 7.0, y), (x + 7.0, y)], colors.crust, 2.5)
  }
}

// The rig, and an outline of the core that it would take.
fn ValleyPicture.draw_aim(self, pen: Pen, aim: Spot) {
  x = terrain.hole_x(@bench.spots, aim)
  scenery.draw_rig(pen, x)
  if @bench.spots.has(aim) { return }

  barrel = @span(x, aim.top, aim.bottom())
  line(pen, [(x, surface - 34.0), (x, barrel.y)], colors.crust, 1.2)
  fill_box(pen, barrel, "#0a162666")
  trace_rounded(pen, barrel, 2.0)
  stroke(pen, colors.crust, 2.0)

  // These carry the barrel's depths across to the other glacier.
  pen.set_line_dash([1.0, 4.0])
  for y in [barrel.y, barrel.bottom()] {
    line(pen, [(0.0, y), (terrain.width, y)], "{colors.crust}bb", 1.0)
  }

  pen.set_line_dash(List<F64>())
}
