// What a helpful colleague would suggest, going only by what's on the bench and the radar.
import ./bench { Bench, Placed }
import ./bridge { Bridge, ties }
import ./core { Spot, depth_step }
import ./stripe { Stripe, telling_run }
import ./summers { Side }
import ./survey { Survey }

// How far above the best guess to start in the other glacier, in case it has lost years there.
const margin = 25

pub type Advice =
  | name_the_year
  // A piece could join the bridge at this column, by sliding its core or by changing a gap.
  | slide(piece: Int, column: Int)
  | change_gap(piece: Int, column: Int)
  // A piece could join it, but its core's gaps make that too long to slide there.
  | close_gaps(piece: Int)
  // The bridge ends in `from`, and a core at this spot should carry it on.
  | drill(from: Side, spot: Spot)

pub fn advise(bench: Bench, bridge: Bridge, surveys: [Survey]) -> Advice {
  if bridge.sled_column is not none { return :name_the_year }

  for piece, placed in bench.pieces {
    if bridge.is_tied[piece] { continue }
    column = useful_column(bench, bridge, placed) else continue
    is_core_tied =
      bridge.is_tied[bench.top_piece(placed.core)..bench.bottom_piece(placed.core) + 1].has(true)
    if is_core_tied { return :change_gap(piece, column) }
    return if can_slide_to(bench, placed, column) {
      :slide(piece, column)
    } else {
      :close_gaps(piece)
    }
  }

  where_to_drill(bench, bridge, surveys)
}

fn can_slide_to(bench: Bench, placed: Placed, column: Int) -> Bool {
  by = column - placed.start
  bench.start_of(placed.core) + by >= 0 and bench.end_of(placed.core) + by <= bench.columns
}

fn tied_pieces(bench: Bench, bridge: Bridge) -> List<Int> {
  List.filled_by(bench.pieces.size, i => i).filter(i => bridge.is_tied[i])
}

// A column at which a loose piece would tie, if it would then reach the bridge's end or the sled.
fn useful_column(bench: Bench, bridge: Bridge, loose: Placed) -> Int? {
  tied = tied_pieces(bench, bridge)
  has_sled = loose.sled_column() is not none
  var moved = copy loose
  for column in 0..bridge.length {
    moved.start = column
    if not has_sled and moved.end() < bridge.length { continue }
    if tied.any(i => ties(bench.pieces[i], moved)) { return column }
  }

  none
}

// The next core should begin a few years before the bridge's end. If that's at a crust, the years
// after it may only be in the other glacier.
fn where_to_drill(bench: Bench, bridge: Bridge, surveys: [Survey]) -> Advice {
  ends = tied_pieces(bench, bridge).filter(i => bench.pieces[i].end() == bridge.length)
  at_crust = ends.first_where(i => i != bench.bottom_piece(bench.pieces[i].core))
  from = bench.spots[bench.pieces[at_crust else ends[0]].core].side
  side = if at_crust is none { from } else { from.other() }
  survey = surveys[Int(side)]
  depth = guess_depth(bench, bridge, side, max(0, bridge.length - telling_run))
  var spot = survey.spot_near(depth / depth_step * depth_step)

  // If that has been tried, more years had melted than was allowed for.
  while spot.top > 0 and bench.spots.has(spot) { spot = survey.spot_near(spot.top - margin) }
  :drill(from, spot)
}

// How deep a column's year lies in one glacier. It's worked out from the nearest newer year that
// the bridge has from there, and the snow that fell between the two.
fn guess_depth(bench: Bench, bridge: Bridge, side: Side, column: Int) -> Int {
  var snow = 0
  for newer in reverse 0..=column {
    if newer < column {
      snow += bridge.stripe_at(bench.pieces, newer)?.thickness else 0
    }

    known = stripe_from(bench, bridge, side, newer) else continue
    return if newer == column { known.top } else { max(known.top, known.top + snow - margin) }
  }

  max(0, snow - margin)
}

fn stripe_from(bench: Bench, bridge: Bridge, side: Side, column: Int) -> Stripe? {
  for i in tied_pieces(bench, bridge) {
    placed = bench.pieces[i]
    if bench.spots[placed.core].side == side and placed.covers(column) {
      return placed.stripe_in(column)
    }
  }

  none
}
