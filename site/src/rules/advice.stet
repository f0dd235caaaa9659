// What a helpful colleague would suggest, going only by what's on the bench and the radar.
import ./bench { Bench, Placed }
import ./bridge { Bridge, ties }
import ./core { Spot, depth_step }
import ./gaps
import ./rafts { has_green, is_adrift, raftmates }
import ./stripe { Stripe, telling_run }
import ./summers { Side }
import ./survey { Survey }

// How far above the best guess to start in the other glacier, in case it has lost years there.
const margin = 25

pub type Advice =
  | name_the_year
  // A piece could join the bridge at this column, by sliding its core or by changing a gap.
  | slide(piece: Int, column: Int)
  | change_gap(piece: Int, column: Int)
  // A piece could join it, but its core's gaps make that too long to slide there.
  | close_gaps(piece: Int)
  // A piece could join it, but the cores that it would carry leave it no room.
  | switch_off(piece: Int)
  // Sliding a core to this column would put it in one raft with another.
  | make_raft(core: Int, other: Int, column: Int)
  // It would too, but with the switch off it would leave the raft that it's in.
  | switch_on(core: Int, other: Int)
  // The bridge ends in `from`, and a core at this spot should carry it on.
  | drill(from: Side, spot: Spot)

// `moves_together` is the switch.
pub fn advise(bench: Bench, bridge: Bridge, surveys: [Survey], moves_together: Bool) -> Advice {
  if bridge.sled_column is not none { return :name_the_year }

  for piece, placed in bench.pieces {
    if bridge.is_tied[piece] { continue }
    column = useful_column(bench, bridge, placed) else continue
    return how_to_join(bench, bridge, piece, column, moves_together)
  }

  raft_to_make(bench, bridge, moves_together) else where_to_drill(bench, bridge, surveys)
}

// The move that would bring a piece to a column, unless carried cores would block it.
fn how_to_join(
  bench: Bench,
  bridge: Bridge,
  piece: Int,
  column: Int,
  moves_together: Bool,
) -> Advice {
  core = bench.pieces[piece].core

  // A slide would pull a core's green piece out of the bridge, so it takes − and +.
  if has_green(bench, bridge, bench.whole(core)) {
    is_blocked = moves_together and not can_join_by_gaps(bench, bridge, piece)
    return if is_blocked { :switch_off(piece) } else { :change_gap(piece, column) }
  }

  // If even the core alone would stop short, its gaps make it too long.
  if slid(bench, piece, column, []) is none {
    is_blocked = presses(bench, bridge, core, -1, moves_together).is_empty()
    return if is_blocked { :switch_off(piece) } else { :close_gaps(piece) }
  }

  is_blocked = moves_together and slid(bench, piece, column, raftmates(bench, bridge, core)) is none
  if is_blocked { :switch_off(piece) } else { :slide(piece, column) }
}

// The starts after a slide that brings a piece to a column, or none if the slide would stop short.
fn slid(bench: Bench, piece: Int, column: Int, carried: [Int]) -> List<Int>? {
  placed = bench.pieces[piece]
  top = bench.start_of(placed.core) + column - placed.start
  starts = bench.with_core_at(placed.core, top, carried: carried)
  if starts[piece] == column { starts } else { none }
}

// The layouts that one press of − or + on a core can give.
fn presses(
  bench: Bench,
  bridge: Bridge,
  core: Int,
  years: Int,
  moves_together: Bool,
) -> List<List<Int>> {
  var layouts = List<List<Int>>()
  for piece in bench.top_piece(core) + 1..=bench.bottom_piece(core) {
    layouts.push(gaps.with_gap_changed(bench, bridge, piece, years, moves_together) else continue)
  }

  layouts
}

// A copy of the bench on which to try out a move. The bench offered it, so a refusal is a bug.
fn trial_bench(bench: Bench, starts: [Int]) -> Bench {
  var trial = copy bench
  if not trial.arrange(starts) { panic("the bench refused a move that it offered") }
  trial
}

// Whether − and + can tie a piece with the switch on. A core may pick up others as its gaps change,
// so the presses have to be tried. One way to each layout of its own pieces is enough.
fn can_join_by_gaps(bench: Bench, before: Bridge, piece: Int) -> Bool {
  core = bench.pieces[piece].core
  (from, to) = (bench.top_piece(core), bench.bottom_piece(core) + 1)
  var layouts: List<List<Int>> = [bench.starts()], tried = 0
  while tried < layouts.size {
    trial = trial_bench(bench, layouts[tried])
    bridge = Bridge.of(trial.pieces)
    if bridge.is_tied[piece] and bridge.length >= before.length { return true }
    for starts in [1, -1].flat_map(years => presses(trial, bridge, core, years, true)) {
      if not layouts.any(seen => seen[from..to] == starts[from..to]) { layouts.push(starts) }
    }

    tried += 1
  }

  false
}

// A slide that only joins cores, and never parts them, so following these hints comes to an end.
// The newest core is tried first.
fn raft_to_make(bench: Bench, bridge: Bridge, moves_together: Bool) -> Advice? {
  var with_switch: Advice? = none
  for core in reverse 0..bench.spots.size {
    if not is_adrift(bench, bridge, core) { continue }
    mates = raftmates(bench, bridge, core)
    for other in 0..bench.spots.size {
      if other == core or mates.has(other) or not is_adrift(bench, bridge, other) { continue }
      column = meeting_column(bench, core, mates, other) else continue
      if moves_together or mates.is_empty() { return :make_raft(core, other, column) }
      if with_switch is none { with_switch = :switch_on(core, other) }
    }
  }

  with_switch
}

// A column to which a core can slide, with those that it carries, to be in one raft with another.
fn meeting_column(bench: Bench, core: Int, carried: [Int], other: Int) -> Int? {
  for piece in bench.top_piece(core)..=bench.bottom_piece(core) {
    var moved = copy bench.pieces[piece]
    for target in bench.pieces[bench.top_piece(other)..bench.bottom_piece(other) + 1] {
      for column in target.start - moved.piece.size() + 1..target.end() {
        moved.start = column
        if not ties(moved, target) { continue }

        // There's no raft if the slide would turn one of them green.
        trial = trial_bench(bench, slid(bench, piece, column, carried) else continue)
        if raftmates(trial, Bridge.of(trial.pieces), core).has(other) {
          return trial.start_of(core)
        }
      }
    }
  }

  none
}

fn tied_pieces(bench: Bench, bridge: Bridge) -> List<Int> {
  List.filled_by(bench.pieces.size, i => i).filter(i => bridge.is_tied[i])
}

// A column at which a loose piece would tie, if it would then reach the bridge's end or the sled.
fn useful_column(bench: Bench, bridge: Bridge, loose: Placed) -> Int? {
  tied = tied_pieces(bench, bridge)
  has_sled = loose.sled_column() is not none
  var moved = copy loose
  for column in 0..bridge.length {
    moved.start = column
    if not has_sled and moved.end() < bridge.length { continue }
    if tied.any(i => ties(bench.pieces[i], moved)) { return column }
  }

  none
}

// The next core should begin a few years before the bridge's end. If that's at a crust, the years
// after it may only be in the other glacier.
fn where_to_drill(bench: Bench, bridge: Bridge, surveys: [Survey]) -> Advice {
  ends = tied_pieces(bench, bridge).filter(i => bench.pieces[i].end() == bridge.length)
  at_crust = ends.first_where(i => i != bench.bottom_piece(bench.pieces[i].core))
  from = bench.spots[bench.pieces[at_crust else ends[0]].core].side
  side = if at_crust is none { from } else { from.other() }
  survey = surveys[Int(side)]
  depth = guess_depth(bench, bridge, side, max(0, bridge.length - telling_run))
  var spot = survey.spot_near(depth / depth_step * depth_step)

  // If that has been tried, more years had melted than was allowed for.
  while spot.top > 0 and bench.spots.has(spot) { spot = survey.spot_near(spot.top - margin) }
  :drill(from, spot)
}

// How deep a column's year lies in one glacier. It's worked out from the nearest newer year that
// the bridge has from there, and the snow that fell between the two.
fn guess_depth(bench: Bench, bridge: Bridge, side: Side, column: Int) -> Int {
  var snow = 0
  for newer in reverse 0..=column {
    if newer < column {
      snow += bridge.stripe_at(bench.pieces, newer)?.thickness else 0
    }

    known = stripe_from(bench, bridge, side, newer) else continue
    return if newer == column { known.top } else { max(known.top, known.top + snow - margin) }
  }

  max(0, snow - margin)
}

fn stripe_from(bench: Bench, bridge: Bridge, side: Side, column: Int) -> Stripe? {
  for i in tied_pieces(bench, bridge) {
    placed = bench.pieces[i]
    if bench.spots[placed.core].side == side and placed.covers(column) {
      return placed.stripe_in(column)
    }
  }

  none
}
