// The years along the top of the bench, and the flag over the sled.
import browser
import ../rules/flag { Flag }
import ../words
import ../workbench/geometry { ruler_height }
import ./colors
import ./pen { Box, Pen, label, line, trace_rounded }

// Labels need this many pixels between their middles.
const label_room = 42.0

pub data Ruler { this_year: Int, columns: Int, column_width: F64, bridge_length: Int, flag: Flag }

fn Ruler.middle_of(self, column: Int) -> F64 { (F64(column) + 0.5) * @column_width }

fn Ruler.is_crowding(self, column: Int, other: Int) -> Bool {
  F64((column - other).abs()) * @column_width < label_room
}

// This year is labeled, and so is every fifth one that has room.
fn Ruler.label_of(self, column: Int) -> Text? {
  year = @this_year - column
  if @is_crowding(column, @flag.column) { return none }
  if column == 0 { return "{year}" }
  if year % 5 != 0 or @is_crowding(column, 0) or column == @columns - 1 { return none }
  "{year}"
}

fn Ruler.flag_text(self) -> Text { words.flag(@flag, @this_year) }

// The flag's pole goes down to `sled_y`.
pub fn Ruler.draw(self, pen: Pen, sled_y: F64) {
  for column in 0..@columns {
    x = @middle_of(column)
    color = if column < @bridge_length { colors.bridge } else { colors.faint_text }
    tick = if @label_of(column) is none { 3.0 } else { 8.0 }
    line(pen, [(x, ruler_height - tick), (x, ruler_height)], color, 1.0)
    if @label_of(column) is some(text) { label(pen, text, max(x, 16.0), 9.0, color) }
  }

  @draw_flag(pen, sled_y)
}

fn Ruler.draw_flag(self, pen: Pen, sled_y: F64) {
  x = @middle_of(@flag.column)
  pen.set_line_dash([3.0, 4.0])
  line(pen, [(x, 18.0), (x, sled_y)], colors.sled, 1.5)
  pen.set_line_dash(List<F64>())

  left = (x - 24.0).clamp(0.0, F64(@columns) * @column_width - 48.0)
  trace_rounded(pen, Box { x: left, y: 0.0, width: 48.0, height: 18.0 }, 5.0)
  pen.fill_style = colors.sled
  pen.fill()
  label(pen, @flag_text(), left + 24.0, 9.5, "#ffffff", size: 12)
}
