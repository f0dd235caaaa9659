// Where things go on the bench, in CSS pixels. The canvas and the controls above it both use this.
import ./rules/bench { Bench }

pub const ruler_height = 26.0
pub const chart_height = 84.0
// The ruler, the chart and the marks under it, which stay in sight as the lanes scroll.
pub const head_height = ruler_height + chart_height + 15.0
pub const lane_height = 50.0
pub const tube_height = 28.0

// Below this, stripes are too thin to tell apart, and the bench scrolls sideways.
pub const narrowest_column = 13

const first_lane = ruler_height + chart_height + 20.0
const fewest_lanes = 6

// Whether the bench is too wide for a frame, and has to scroll inside it.
pub fn is_cramped(bench: Bench, frame_width: F64) -> Bool {
  frame_width < F64(bench.columns * narrowest_column)
}

// Each core has a lane, and deeper ones are lower down, so that a bridge looks like a staircase.
pub fn order(bench: Bench) -> List<Int> {
  List.filled_by(bench.spots.size, core => core).sorted_by(core => bench.spots[core].top)
}

pub fn top_of(bench: Bench, core: Int) -> F64 {
  lane = order(bench).find(core) else panic("there's no such core")
  first_lane + F64(lane) * lane_height
}

pub fn height(bench: Bench) -> F64 {
  first_lane + F64(max(fewest_lanes, bench.spots.size)) * lane_height
}
