import ./core { Spot }
import ./level { Level }
import ./valley { ValleyNumber }

// Ties must be possible as well as truthful, or a bridge that never formed would pass the proof.
test "two long pieces tie at their true offset, and at no other" (
  level: Level,
  number: ValleyNumber,
  top: u8,
) {
  valley = Valley(level, number)
  for west in core.cut(valley.west.stripes(), Spot { side: :west, top }) {
    known = Placed { core: 0, start: true_age(valley, :west, west), piece: west }
    for east in core.cut(valley.east.stripes(), Spot { side: :east, top }) {
      age = true_age(valley, :east, east)
      shared = min(known.end(), age + east.size()) - max(known.start, age)
      for start in 0..level.years {
        is_tied = ties(known, Placed { core: 1, start, piece: east })
        if start != age { expect not is_tied } else if shared >= 4 { expect is_tied }
      }
    }
  }
}
