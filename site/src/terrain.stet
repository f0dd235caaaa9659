// Where things go in the picture of the valley, which is scaled to fit its panel.
import ./rules/core { Spot }
import ./rules/summers { Side }

pub const width = 400.0
pub const height = 470.0
pub const surface = 132.0

// Half of a glacier's width, at its surface.
pub const reach = 84.0

const floor = 452.0

// Holes are drilled from the middle outward, so that the cores don't hide each other.
const hole_offsets = [0.0, 17.0, -17.0, 34.0, -34.0, 51.0, -51.0]

pub fn middle_of(side: Side) -> F64 {
  if side == :west { 96.0 } else { 304.0 }
}

pub fn side_at(x: F64) -> Side {
  if x < width / 2.0 { :west } else { :east }
}

// Where the hole at a spot is, or will be if it's drilled next.
pub fn hole_x(drilled: [Spot], spot: Spot) -> F64 {
  earlier = drilled[..drilled.find(spot) else drilled.size].count(other => other.side == spot.side)
  middle_of(spot.side) + hole_offsets[earlier % hole_offsets.size]
}

// Both glaciers are drawn to one scale, at which the deeper one fills the picture.
pub data DepthScale { deepest: Int }

pub fn DepthScale.y_of(self, depth: Int) -> F64 {
  surface + (floor - surface) * F64(depth) / F64(@deepest)
}

pub fn DepthScale.depth_at(self, y: F64) -> Int {
  ((y - surface) / (floor - surface) * F64(@deepest)).round().to_int_clamped(0, @deepest)
}
