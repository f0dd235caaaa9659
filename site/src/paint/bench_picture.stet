// The bench: a ruler of years, a chart of snowfall, and the cores in their lanes.
import browser
import ../rules/bench { Bench }
import ../rules/bridge { Bridge, Comparison }
import ../rules/core { Piece }
import ../rules/flag { Flag }
import ../rules/links
import ../workbench/geometry { Geometry, chart_height, ruler_height, tube_height }
import ./colors
import ./ice
import ./motion { Motion }
import ./pen { Box, Pen, dot, fill_box, line, polygon }
import ./ruler { Ruler }

const chart_bottom = ruler_height + chart_height

pub data Picture {
  geometry: Geometry,
  bridge: Bridge,
  flag: Flag,
  selected: Int,
  this_year: Int,
  width: F64,
}

fn Picture.bench(self) -> read Bench { @geometry.bench }
fn Picture.column_width(self) -> F64 { @width / F64(@bench().columns) }
fn Picture.left_of(self, column: Int) -> F64 { F64(column) * @column_width() }
fn Picture.middle_of(self, column: Int) -> F64 { @left_of(column) + @column_width() / 2.0 }

pub fn Picture.draw(self, pen: Pen, motion: Motion) {
  @draw_grid(pen)
  @draw_comparisons(pen)
  @draw_ruler(pen)
  @draw_bridge_chart(pen, motion.bridge_length)
  @draw_loose_chart(pen)
  for i, placed in @bench().pieces {
    box = @box_of(i, motion)
    if i > 0 and @bench().pieces[i - 1].core == placed.core {
      @draw_gap(pen, @box_of(i - 1, motion), box)
    }
  }

  for i, placed in @bench().pieces {
    box = @box_of(i, motion)
    if placed.core == @selected { @draw_snowfall_line(pen, placed.piece, box.x) }
    ice.draw_piece(
      pen,
      placed.piece,
      box,
      @bridge.is_tied[i],
      is_selected: placed.core == @selected,
    )
    if links.is_linked(@bench(), @bridge, i) { ice.draw_link_outline(pen, box) }
  }

  @draw_loose_marks(pen)
}

fn Picture.box_of(self, piece: Int, motion: Motion) -> Box {
  Box {
    x: motion.places[piece].column * @column_width(),
    y: motion.places[piece].y,
    width: F64(@bench().pieces[piece].piece.size()) * @column_width(),
    height: tube_height,
  }
}

// A dashed outline stands for the years that melted away.
fn Picture.draw_gap(self, pen: Pen, upper: Box, lower: Box) {
  width = lower.x - upper.right()
  if width < 4.0 { return }
  gap = Box { x: upper.right(), y: upper.y + 4.0, width, height: upper.height - 8.0 }
  fill_box(pen, gap, "{colors.crust}18")
  pen.set_line_dash([2.0, 4.0])
  for y in [gap.y, gap.bottom()] { line(pen, [(gap.x, y), (gap.right(), y)], colors.crust, 1.0) }
  pen.set_line_dash(List<F64>())
}

// A beam of color joins each stripe of the selected core to the bar that it's compared with.
fn Picture.draw_comparisons(self, pen: Pen) {
  bottom = @geometry.top_of(@selected)
  for Comparison { column, is_match } in @bridge.compare(@bench(), @selected) {
    color = if is_match { colors.bridge } else { colors.clash }
    beam = Box {
      x: @left_of(column) + 1.0,
      y: ruler_height,
      width: @column_width() - 2.0,
      height: bottom - ruler_height,
    }

    fill_box(pen, beam, "{color}22")
    draw_mark(pen, beam.middle_x(), chart_bottom + 10.0, is_match, color)
  }
}

// A tick or a cross on each loose stripe of another core that's compared with the selected one.
fn Picture.draw_loose_marks(self, pen: Pen) {
  for core in 0..@bench().spots.size {
    y = @geometry.top_of(core) + 3.0
    for Comparison { column, is_match } in links.compare_loose(@bench(), @bridge, core, @selected) {
      color = if is_match { colors.snow } else { colors.clash }
      dot(pen, @middle_of(column), y, 6.0, colors.night)
      draw_mark(pen, @middle_of(column), y, is_match, color)
    }
  }
}

fn draw_mark(pen: Pen, x: F64, y: F64, is_match: Bool, color: Str) {
  if is_match {
    line(pen, [(x - 3.5, y), (x - 1.0, y + 3.0), (x + 3.5, y - 3.0)], color, 2.0)
  } else {
    line(pen, [(x - 3.0, y - 3.0), (x + 3.0, y + 3.0)], color, 2.0)
    line(pen, [(x - 3.0, y + 3.0), (x + 3.0, y - 3.0)], color, 2.0)
  }
}

fn Picture.draw_ruler(self, pen: Pen) {
  ruler = Ruler {
    this_year: @this_year,
    columns: @bench().columns,
    column_width: @column_width(),
    bridge_length: @bridge.length,
    flag: @flag,
  }

  ruler.draw(pen, @geometry.top_of(@flag.core))
}

fn Picture.draw_grid(self, pen: Pen) {
  height = @geometry.height()
  for column in 0..@bench().columns by 2 {
    strip = Box { x: @left_of(column), y: ruler_height, width: @column_width(), height }
    fill_box(pen, strip, "#9cc8ff08")
  }

  line(pen, [(0.0, chart_bottom), (@width, chart_bottom)], "#9cc8ff30", 1.0)
  line(pen, [(0.0, chart_bottom), (@left_of(@bridge.length), chart_bottom)], colors.bridge, 2.0)
}

fn chart_y(share: F64) -> F64 { chart_bottom - share * (chart_height - 20.0) }

// A bar for each year of the bridge, with a little volcano over those that have ash.
fn Picture.draw_bridge_chart(self, pen: Pen, grown_length: F64) {
  for column in 0..@bridge.length {
    stripe = @bridge.stripe_at(@bench().pieces, column) else continue
    top = chart_y(ice.share(stripe) * (grown_length - F64(column)).clamp(0.0, 1.0))
    bar = Box {
      x: @left_of(column) + 1.5,
      y: top,
      width: @column_width() - 3.0,
      height: chart_bottom - top,
    }

    fill_box(pen, bar, "#2c7f75")
    if stripe.ash is some(ash) {
      draw_volcano(pen, bar.middle_x(), top - 5.0, colors.of_ash(ash))
    }
  }
}

// A bar for each of those loose stripes. It's narrow and clear, since the bridge or a third core
// may have one in the same column.
fn Picture.draw_loose_chart(self, pen: Pen) {
  for core in 0..@bench().spots.size {
    for Comparison { column, .. } in links.compare_loose(@bench(), @bridge, core, @selected) {
      stripe =
        links.loose_stripe(@bench(), @bridge, core, column) else panic("it was just compared")
      top = chart_y(ice.share(stripe))
      width = @column_width() * 0.6
      bar = Box { x: @middle_of(column) - width / 2.0, y: top, width, height: chart_bottom - top }
      fill_box(pen, bar, "{colors.link}50")
      fill_box(pen, Box { ..bar, height: 2.0 }, colors.link)
      if stripe.ash is some(ash) {
        draw_volcano(pen, bar.middle_x(), top - 5.0, colors.of_ash(ash))
      }
    }
  }
}

fn draw_volcano(pen: Pen, x: F64, y: F64, color: Str) {
  outline = [(x - 6.0, y), (x - 1.5, y - 9.0), (x + 1.5, y - 9.0), (x + 6.0, y), (x - 6.0, y)]
  polygon(pen, outline, color)
  line(pen, outline, "#ffffffaa", 1.0)
}

// A piece's snowfalls, as a line to fit over the bars.
fn Picture.draw_snowfall_line(self, pen: Pen, piece: Piece, left: F64) {
  points =
    List.filled_by(piece.size(), i => (left + @middle_of(i), chart_y(ice.share(piece.stripes[i]))))
  line(pen, points, colors.snow, 1.5)
  for i, (x, y) in points {
    dot(pen, x, y, 2.5, colors.snow)
    if piece.stripes[i].ash is some(ash) { draw_volcano(pen, x, y - 5.0, colors.of_ash(ash)) }
  }
}
