// Where things go on the bench, in CSS pixels. The canvas and the controls above it both use this.
// The style sheets are handed what they need of it, and what only they need is in style.css.
import ../rules/bench { Bench }

pub const ruler_height = 26.0
pub const chart_height = 84.0

// The ticks and crosses under the chart.
const marks_height = 15.0

// The head is what stays in sight as the lanes scroll.
pub const head_height = ruler_height + chart_height + marks_height

// A core's handle reaches this far above it, and mustn't be under the head.
const first_lane = head_height + 5.0

// A lane has its core's tube at the top, and the − and + below that.
pub const lane_height = 50.0
pub const tube_height = 28.0

// On a cramped bench, each lane has this much above it, for a caption's two lines and some space.
pub const caption_room = 39.0

// The frame has this at each side, for the focus ring of a core that lies at the bench's end.
pub const frame_padding = 4.0

// Below this, stripes are too thin to tell apart, and the bench scrolls sideways.
pub const narrowest_column = 13

// Below this, there's no room for a caption beside its core.
const narrowest_for_captions = 600

// Whether a frame has too little room to show the whole bench, with captions beside the cores.
pub fn is_too_narrow(bench: Bench, room: F64) -> Bool {
  room < F64(max(narrowest_for_captions, bench.columns * narrowest_column))
}

// The share of the bench's width that some columns take.
pub fn percent(bench: Bench, columns: Int) -> F64 { 100.0 * F64(columns) / F64(bench.columns) }

// A bench as it's fitted to its frame. A cramped one scrolls, and has each caption above its core.
pub data Geometry { bench: Bench, is_cramped: Bool }

// Each core has a lane, and deeper ones are lower down, so that a bridge looks like a staircase.
pub fn Geometry.cores_from_top(self) -> List<Int> {
  List.filled_by(@bench.spots.size, core => core).sorted_by(core => @bench.spots[core].top)
}

pub fn Geometry.top_of(self, core: Int) -> F64 {
  lane = @cores_from_top().find(core) else panic("there's no such core")
  @bottom_of_lanes(lane + 1) - lane_height
}

// A new bench has some empty lanes, for the welcome and then for the first cores.
pub fn Geometry.height(self) -> F64 {
  fewest_lanes = if @is_cramped { 4 } else { 6 }
  @bottom_of_lanes(max(fewest_lanes, @bench.spots.size))
}

fn Geometry.bottom_of_lanes(self, count: Int) -> F64 {
  first_lane + F64(count) * (lane_height + if @is_cramped { caption_room } else { 0.0 })
}
