// Where things are drawn while they glide to where they belong.
import ../workbench/geometry { Geometry }

pub data Place { column: F64, y: F64 }

// There's a place for each piece on the bench.
pub data Motion { places: List<Place> = [], bridge_length: F64 = 0.0 }

pub fn Motion.at_rest(geometry: Geometry, bridge_length: Int) -> Motion {
  Motion {
    places: geometry.bench.pieces.map(placed => Place {
      column: F64(placed.start),
      y: geometry.top_of(placed.core),
    }),
    bridge_length: F64(bridge_length),
  }
}

pub fn Motion.approach(edit self, goal: Motion, seconds: F64) {
  // A new core comes in from the left, where the glaciers are.
  @places.truncate(goal.places.size)
  for place in goal.places[@places.size..] {
    @places.push(Place { ..place, column: place.column - 30.0 })
  }

  for i, place in goal.places {
    @places[i].column = ease(@places[i].column, place.column, 18.0 * seconds)
    @places[i].y = ease(@places[i].y, place.y, 14.0 * seconds)
  }

  @bridge_length = ease(@bridge_length, goal.bridge_length, 7.0 * seconds)
}

fn ease(from: F64, to: F64, amount: F64) -> F64 {
  if (to - from).abs() < 0.02 { to } else { to + (from - to) * (-amount).exp() }
}

test "motion comes to rest, even when the bench has fewer pieces than before" {
  goal = Motion { places: [Place { column: 7.0, y: 130.0 }], bridge_length: 12.0 }
  for start in [Motion {}, Motion { places: List.filled(3, Place { column: 0.0, y: 400.0 }) }] {
    var motion = copy start
    for _ in 0..90 { motion.approach(goal, 1.0 / 60.0) }
    expect motion == goal
  }
}
