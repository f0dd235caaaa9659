// The bench: a ruler of years, a chart of snowfall, and the cores in their lanes.
import browser
import ../lanes { chart_height, ruler_height, tube_height }
import ../rules/bench { Bench }
import ../rules/bridge { Bridge }
import ./colors
import ./ice
import ./pen { Box, Pen, dot, fill_box, label, line, polygon }

const chart_bottom = ruler_height + chart_height

pub data Picture { bench: Bench, bridge: Bridge, selected: Int, this_year: Int, width: F64 }

fn Picture.column_width(self) -> F64 { @width / F64(@bench.columns) }
fn Picture.left_of(self, column: Int) -> F64 { F64(column) * @column_width() }
fn Picture.middle_of(self, column: Int) -> F64 { @left_of(column) + @column_width() / 2.0 }

pub fn Picture.draw(self, pen: Pen) {
  @draw_ruler(pen)
  @draw_bridge_chart(pen)
  @draw_selected_line(pen)
  for i, placed in @bench.pieces {
    box = Box {
      x: @left_of(placed.start),
      y: lanes.top_of(@bench, placed.core),
      width: F64(placed.piece.size()) * @column_width(),
      height: tube_height,
    }
    ice.draw_piece(pen, placed.piece, box, @bridge.is_tied[i])
  }
}

fn Picture.draw_ruler(self, pen: Pen) {
  height = lanes.height(@bench)
  for column in 0..@bench.columns {
    year = @this_year - column
    strip = Box { x: @left_of(column), y: ruler_height, width: @column_width(), height }
    if column % 2 == 0 { fill_box(pen, strip, "#9cc8ff08") }

    color = if column < @bridge.length { colors.bridge } else { colors.faint_text }
    x = strip.middle_x()
    is_labeled = column == 0 or (year % 5 == 0 and 2 < column < @bench.columns - 1)
    line(pen, [(x, ruler_height - if is_labeled { 8.0 } else { 3.0 }), (x, ruler_height)], color, 1.0)
    if is_labeled { label(pen, "{year}", max(x, 16.0), 9.0, color) }
  }

  line(pen, [(0.0, chart_bottom), (@width, chart_bottom)], "#9cc8ff30", 1.0)
  line(pen, [(0.0, chart_bottom), (@left_of(@bridge.length), chart_bottom)], colors.bridge, 2.0)
}

fn chart_y(share: F64) -> F64 { chart_bottom - share * (chart_height - 20.0) }

// A bar for each year of the bridge, with a little volcano over those that have ash.
fn Picture.draw_bridge_chart(self, pen: Pen) {
  for column in 0..@bridge.length {
    stripe = @bridge.stripe_at(@bench.pieces, column) else continue
    top = chart_y(ice.share(stripe))
    bar = Box { x: @left_of(column) + 1.5, y: top, width: @column_width() - 3.0, height: chart_bottom - top }
    fill_box(pen, bar, "#2c7f75")
    if stripe.ash is some(ash) { draw_volcano(pen, bar.middle_x(), top - 5.0, colors.of_ash(ash)) }
  }
}

fn draw_volcano(pen: Pen, x: F64, y: F64, color: Str) {
  outline = [(x - 6.0, y), (x - 1.5, y - 9.0), (x + 1.5, y - 9.0), (x + 6.0, y), (x - 6.0, y)]
  polygon(pen, outline, color)
  line(pen, outline, "#ffffffaa", 1.0)
}

// The selected core's snowfalls, as a line to fit over the bars.
fn Picture.draw_selected_line(self, pen: Pen) {
  for placed in @bench.pieces {
    if placed.core != @selected { continue }
    points = List.filled_by(placed.piece.size(), i => (@middle_of(placed.start + i), chart_y(ice.share(placed.piece.stripes[i]))))
    line(pen, points, colors.snow, 1.5)
    for i, (x, y) in points {
      dot(pen, x, y, 2.5, colors.snow)
      if placed.piece.stripes[i].ash is some(ash) { draw_volcano(pen, x, y - 5.0, colors.of_ash(ash)) }
    }
  }
}
