// Where things go on the bench, in CSS pixels. The canvas and the controls above it both use this.
import ../rules/bench { Bench }

pub const ruler_height = 26.0
pub const chart_height = 84.0

// The ruler, the chart and the marks under it, which stay in sight as the lanes scroll.
pub const head_height = ruler_height + chart_height + 15.0
pub const lane_height = 50.0
pub const tube_height = 28.0

// Below this, stripes are too thin to tell apart, and the bench scrolls sideways.
pub const narrowest_column = 13

// Below this, there's no room for a caption beside its core.
const narrowest_frame = 600

const first_lane = ruler_height + chart_height + 20.0

// On a cramped bench, each caption goes above its core. This is in lane.css too.
const caption_height = 39.0

// Whether a frame is too narrow to show the whole bench, with captions beside the cores.
pub fn is_cramped(bench: Bench, frame_width: F64) -> Bool {
  frame_width < F64(max(narrowest_frame, bench.columns * narrowest_column))
}

// The share of the bench's width that some columns take.
pub fn percent(bench: Bench, columns: Int) -> F64 { 100.0 * F64(columns) / F64(bench.columns) }

// Each core has a lane, and deeper ones are lower down, so that a bridge looks like a staircase.
pub fn order(bench: Bench) -> List<Int> {
  List.filled_by(bench.spots.size, core => core).sorted_by(core => bench.spots[core].top)
}

pub fn top_of(bench: Bench, core: Int, cramped: Bool) -> F64 {
  lane = order(bench).find(core) else panic("there's no such core")
  bottom_of_lanes(lane + 1, cramped) - lane_height
}

pub fn height(bench: Bench, cramped: Bool) -> F64 {
  fewest_lanes = if cramped { 4 } else { 6 }
  bottom_of_lanes(max(fewest_lanes, bench.spots.size), cramped)
}

fn bottom_of_lanes(count: Int, cramped: Bool) -> F64 {
  first_lane + F64(count) * (lane_height + if cramped { caption_height } else { 0.0 })
}

// A gap's − and + are this many of the narrowest columns wide. Their size is in lane.css.
pub const pair_width = 4

// One of a core's gaps, counted from its top, whose buttons have to stay at this column.
pub data Pin { gap: Int, column: Int }

// The first and last columns at which a gap's buttons leave room for the core's other pairs.
fn leftmost(gap: Int) -> Int { pair_width / 2 + pair_width * gap }
fn rightmost(gap: Int, gaps: Int, columns: Int) -> Int { columns - leftmost(gaps - 1 - gap) }

// The column for the middle of each gap's buttons, as near to the wanted one as there's room.
pub fn place_buttons(wanted: [Int], pin: Pin?, columns: Int) -> List<Int> {
  require pair_width * wanted.size <= columns
  require if pin is some(Pin { gap, column }) {
    0 <= gap < wanted.size and leftmost(gap) <= column <= rightmost(gap, wanted.size, columns)
  }

  // The pinned ones stay, none covers another, and none hangs off the bench.
  claim result.size == wanted.size
  claim if pin is some(Pin { gap, column }) { result[gap] == column }
  claim every gap in 1..result.size { result[gap] - result[gap - 1] >= pair_width }
  claim every column in result { pair_width / 2 <= column <= columns - pair_width / 2 }

  // So any of them can be pinned next.
  claim every gap, column in result {
    leftmost(gap) <= column <= rightmost(gap, wanted.size, columns)
  }

  var placed = List<Int>()
  for gap, column in wanted {
    // The pairs so far have left room for the rest, up to the pinned one.
    invariant if pin is some(pinned) and 0 < gap <= pinned.gap {
      placed[gap - 1] + pair_width * (pinned.gap - gap + 1) <= pinned.column
    }

    var low = if placed.last() is some(last) { last + pair_width } else { leftmost(0) }
    var high = rightmost(gap, wanted.size, columns)
    if pin is some(pinned) and gap <= pinned.gap {
      high = pinned.column - pair_width * (pinned.gap - gap)
      if gap == pinned.gap { low = high }
    }

    placed.push(column.clamp(low, high))
  }

  placed
}

expect place_buttons([5, 9, 20], none, 34) == [5, 9, 20]
expect place_buttons([1, 5, 33], none, 34) == [2, 6, 32]
expect place_buttons([5, 9, 13, 20], Pin { gap: 1, column: 12 }, 34) == [5, 12, 16, 20]
expect place_buttons([5, 9, 13, 20], Pin { gap: 2, column: 11 }, 34) == [3, 7, 11, 20]
