// A piece of core lying on its side, and the things that are found in one.
import browser
import ../rules/core { Piece }
import ../rules/stripe { Stripe }
import ./colors
import ./pen { Box, Pen, dot, fade, fill_box, line, stroke, trace_rounded }

// A stripe's thickness, from 0 to 1.
pub fn share(stripe: Stripe) -> F64 { F64(stripe.thickness) / 15.0 }

pub fn draw_piece(pen: Pen, piece: Piece, box: Box, is_tied: Bool, is_selected: Bool = false) {
  if is_selected { draw_glow(pen, box) }
  cell_width = box.width / F64(piece.size())
  pen.save()
  trace_rounded(pen, box, 5.0)
  pen.clip()
  fill_box(pen, box, colors.old_ice)
  for i, stripe in piece.stripes {
    draw_stripe(pen, stripe, Box { ..box, x: box.x + F64(i) * cell_width, width: cell_width })
  }

  // Light on top and shade below make it look round.
  pen.fill_style = fade(pen, box.y, box.bottom(), [
    "#ffffff10", "#ffffff38", "#ffffff00", "#04162a18", "#04162a70",
  ])
  pen.fill_rect(box.x, box.y, box.width, box.height)
  pen.restore()

  trace_rounded(pen, box, 5.0)
  if is_tied { stroke(pen, colors.bridge, 2.0) } else { stroke(pen, "#7fa6c866", 1.0) }
  for i, stripe in piece.stripes {
    if stripe.has_sled {
      draw_sled(pen, box.x + (F64(i) + 0.5) * cell_width, box.middle_y(), 1.0)
    }
  }

  if piece.stripes[0].is_under_crust { draw_crust(pen, box.x, box.y, box.bottom()) }
}

// It's dashed, and stands clear of the ice, so that its color isn't all that tells it from a tie.
pub fn draw_link_outline(pen: Pen, box: Box) {
  around = Box { x: box.x - 1.0, y: box.y - 2.0, width: box.width + 2.0, height: box.height + 4.0 }
  pen.set_line_dash([6.0, 5.0])
  trace_rounded(pen, around, 7.0)
  stroke(pen, colors.link, 2.0)
  pen.set_line_dash(List<F64>())
}

fn draw_glow(pen: Pen, box: Box) {
  pen.save()
  pen.shadow_color = "#bfe3ff"
  pen.shadow_blur = 14
  trace_rounded(pen, box, 5.0)
  pen.fill_style = colors.old_ice
  pen.fill()
  pen.restore()
}

// Every year gets the same room, and a deeper snowfall fills more of it.
fn draw_stripe(pen: Pen, stripe: Stripe, cell: Box) {
  width = (cell.width - 3.0) * share(stripe)
  band = Box { ..cell, x: cell.middle_x() - width / 2.0, width }
  if stripe.ash is some(ash) {
    fill_box(pen, cell, colors.of_ash(ash))
    fill_box(pen, Box { ..band, y: band.y + 7.0, height: band.height - 14.0 }, colors.snow)
  } else {
    fill_box(pen, band, colors.snow)
  }
}

fn draw_crust(pen: Pen, x: F64, top: F64, bottom: F64) {
  zigzag = List.filled_by(
    7,
    i => (x + if i % 2 == 0 { -1.5 } else { 1.5 }, top + (bottom - top) * F64(i) / 6.0),
  )
  line(pen, zigzag, "#0a1626", 5.0)
  line(pen, zigzag, colors.crust, 2.5)
}

// A red badge with a sled on it.
pub fn draw_sled(pen: Pen, x: F64, y: F64, scale: F64) {
  pen.save()
  pen.translate(x, y)
  pen.scale(scale, scale)
  dot(pen, 0.0, 0.0, 10.0, colors.snow)
  dot(pen, 0.0, 0.0, 9.0, colors.sled)
  line(pen, [(-6.0, 3.5), (3.5, 3.5), (5.8, 2.0), (6.2, -1.0)], colors.snow, 1.3)
  line(pen, [(-5.5, -4.5), (-4.0, -0.5), (3.5, -0.5)], colors.snow, 1.6)
  line(pen, [(-3.5, -0.5), (-3.5, 3.5)], colors.snow, 1.1)
  line(pen, [(1.5, -0.5), (1.5, 3.5)], colors.snow, 1.1)
  pen.restore()
}
