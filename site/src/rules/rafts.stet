// Which cores move together, because links join them.
import ./bench { Bench, Part, Stretch }
import ./bridge { Bridge }
import ./links { are_linked }

fn has_green(bench: Bench, bridge: Bridge, stretch: Stretch) -> Bool {
  claim result
    == any i, placed in bench.pieces { stretch.has(i, placed) and bridge.is_tied.get(i) != false }

  for i, placed in bench.pieces {
    if stretch.has(i, placed) and bridge.is_tied[i] { return true }
  }

  false
}

// Whether a core has no green piece. Only such a core is ever carried.
pub fn is_adrift(bench: Bench, bridge: Bridge, core: Int) -> Bool {
  claim result
    == every i, placed in bench.pieces { placed.core != core or bridge.is_tied.get(i) == false }

  not has_green(bench, bridge, bench.whole(core))
}

// Whether a core is linked to a stretch of another, or to one of the cores that hang on that.
fn hangs(bench: Bench, bridge: Bridge, stretch: Stretch, hanging: [Int], core: Int) -> Bool {
  claim result
    == (core != stretch.core and is_adrift(bench, bridge, core) and any a, own in bench.pieces {
      own.core == core and any b, other in bench.pieces {
        (stretch.has(b, other) or hanging.has(other.core)) and are_linked(bench, bridge, a, b)
      }
    })

  if core == stretch.core or not is_adrift(bench, bridge, core) { return false }
  for a, own in bench.pieces {
    if own.core != core { continue }
    for b, other in bench.pieces {
      if (stretch.has(b, other) or hanging.has(other.core)) and are_linked(bench, bridge, a, b) {
        return true
      }
    }
  }

  false
}

// The cores that hang on a stretch by links, directly or through one another.
fn hanging_on(bench: Bench, bridge: Bridge, stretch: Stretch) -> List<Int> {
  claim every n, core in result {
    hangs(bench, bridge, stretch, result[..n], core) and not result[..n].has(core)
  }

  claim every core in 0..bench.spots.size {
    result.has(core)
      or (hangs(bench, bridge, stretch, result, core) returns _
        and not hangs(bench, bridge, stretch, result, core))
  }

  var hanging = List<Int>()
  while next_hanging(bench, bridge, stretch, hanging) is some(core) { hanging.push(core) }
  hanging
}

fn next_hanging(bench: Bench, bridge: Bridge, stretch: Stretch, hanging: [Int]) -> Int? {
  for core in 0..bench.spots.size {
    if not hanging.has(core) and hangs(bench, bridge, stretch, hanging, core) { return core }
  }

  none
}

// The other cores of a core's raft. There are none if it isn't in one.
pub fn raftmates(bench: Bench, bridge: Bridge, core: Int) -> List<Int> {
  // A core with a green piece slides alone, and is never carried.
  claim every i, placed in bench.pieces {
    bridge.is_tied.get(i) != true
      or (not result.has(placed.core) and (placed.core != core or result.is_empty()))
  }

  // Each is listed once, and is linked to this core or to one that's listed before it.
  claim every n, mate in result {
    mate != core and not result[..n].has(mate) and any a, own in bench.pieces {
      own.core == mate and any b, other in bench.pieces {
        (other.core == core or result[..n].has(other.core)) and are_linked(bench, bridge, a, b)
      }
    }
  }

  // No core that's linked to the raft is left behind, unless it has a green piece.
  claim if is_adrift(bench, bridge, core) returns true {
    every a, own in bench.pieces {
      every b, other in bench.pieces {
        if (other.core == core or result.has(other.core))
            and are_linked(bench, bridge, a, b) returns true
            and is_adrift(bench, bridge, own.core) returns true {
          own.core == core or result.has(own.core)
        }
      }
    }
  }

  if not is_adrift(bench, bridge, core) { return [] }
  hanging_on(bench, bridge, bench.whole(core))
}

// The cores that hang on one part of a core, and not on the other.
fn carried_by_part(bench: Bench, bridge: Bridge, piece: Int, part: Part) -> List<Int> {
  claim every core in result { is_adrift(bench, bridge, core) }

  held = hanging_on(bench, bridge, bench.part_of(piece, part.other()))
  hanging_on(bench, bridge, bench.part_of(piece, part)).filter(core => not held.has(core))
}

// What − and + do: the starts with the gap above a piece changed by some years, if that's possible.
// `moves_together` is the switch.
pub fn with_gap_changed(
  bench: Bench,
  bridge: Bridge,
  piece: Int,
  years: Int,
  moves_together: Bool,
) -> List<Int>? {
  // No other core moves if it has a green piece, or if the switch is off.
  claim if result is some(starts) {
    every i, placed in bench.pieces {
      starts[i] == placed.start
        or placed.core == bench.pieces[piece].core
        or (moves_together and is_adrift(bench, bridge, placed.core))
    }
  }

  // With the switch off, a gap that's open can always be narrowed.
  claim if years == -1
      and not moves_together
      and (bench.gap_above(piece) else 0) > 0
      and Bridge.of(bench.pieces) returns real
      and bridge == real {
    result is not none
  }

  // That gap changes by just those years, whichever part makes way, and no other gap changes.
  claim if result is some(starts) {
    every i in 1..bench.pieces.size {
      if bench.pieces[i - 1].core == bench.pieces[i].core {
        starts[i] - starts[i - 1]
          == bench.pieces[i].start - bench.pieces[i - 1].start + if i == piece { years } else { 0 }
      }
    }
  }

  first = bridge.loose_part(bench, piece)
  for part in [first, first.other()] {
    if part != first and has_green(bench, bridge, bench.part_of(piece, part)) { return none }
    carried: List<Int> = if moves_together {
      carried_by_part(bench, bridge, piece, part)
    } else {
      []
    }

    if bench.with_part_making_way(piece, years, part, carried: carried) is some(starts) {
      return starts
    }
  }

  none
}
