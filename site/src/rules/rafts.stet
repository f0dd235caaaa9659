// Which cores move together, because links join them.
import ./bench { Bench, Stretch }
import ./bridge { Bridge }
import ./links { are_linked }

pub fn has_green(bench: Bench, bridge: Bridge, stretch: Stretch) -> Bool {
  claim result
    == any i, placed in bench.pieces { stretch.has(i, placed) and bridge.is_tied.get(i) != false }

  for i, placed in bench.pieces {
    if stretch.has(i, placed) and bridge.is_tied[i] { return true }
  }

  false
}

// Whether a core has no green piece. Only such a core is ever carried.
pub fn is_adrift(bench: Bench, bridge: Bridge, core: Int) -> Bool {
  claim result
    == every i, placed in bench.pieces { placed.core != core or bridge.is_tied.get(i) == false }

  not has_green(bench, bridge, bench.whole(core))
}

// Whether a core is linked to a stretch of another, or to one of the cores that hang on that.
fn hangs(bench: Bench, bridge: Bridge, stretch: Stretch, hanging: [Int], core: Int) -> Bool {
  claim result
    == (core != stretch.core and is_adrift(bench, bridge, core) and any a, own in bench.pieces {
      own.core == core and any b, other in bench.pieces {
        (stretch.has(b, other) or hanging.has(other.core)) and are_linked(bench, bridge, a, b)
      }
    })

  if core == stretch.core or not is_adrift(bench, bridge, core) { return false }
  for a, own in bench.pieces {
    if own.core != core { continue }
    for b, other in bench.pieces {
      if (stretch.has(b, other) or hanging.has(other.core)) and are_linked(bench, bridge, a, b) {
        return true
      }
    }
  }

  false
}

// The cores that hang on a stretch by links, directly or through one another.
pub fn hanging_on(bench: Bench, bridge: Bridge, stretch: Stretch) -> List<Int> {
  claim every n, core in result {
    hangs(bench, bridge, stretch, result[..n], core) and not result[..n].has(core)
  }

  claim every core in 0..bench.spots.size {
    result.has(core)
      or (hangs(bench, bridge, stretch, result, core) returns _
        and not hangs(bench, bridge, stretch, result, core))
  }

  var hanging = List<Int>()
  while next_hanging(bench, bridge, stretch, hanging) is some(core) { hanging.push(core) }
  hanging
}

fn next_hanging(bench: Bench, bridge: Bridge, stretch: Stretch, hanging: [Int]) -> Int? {
  for core in 0..bench.spots.size {
    if not hanging.has(core) and hangs(bench, bridge, stretch, hanging, core) { return core }
  }

  none
}

// The other cores of a core's raft. There are none if it isn't in one.
pub fn raftmates(bench: Bench, bridge: Bridge, core: Int) -> List<Int> {
  // A core with a green piece slides alone, and is never carried.
  claim every i, placed in bench.pieces {
    bridge.is_tied.get(i) != true
      or (not result.has(placed.core) and (placed.core != core or result.is_empty()))
  }

  // Each is listed once, and is linked to this core or to one that's listed before it.
  claim every n, mate in result {
    mate != core and not result[..n].has(mate) and any a, own in bench.pieces {
      own.core == mate and any b, other in bench.pieces {
        (other.core == core or result[..n].has(other.core)) and are_linked(bench, bridge, a, b)
      }
    }
  }

  // No core that's linked to the raft is left behind, unless it has a green piece.
  claim if is_adrift(bench, bridge, core) returns true {
    every a, own in bench.pieces {
      every b, other in bench.pieces {
        if (other.core == core or result.has(other.core))
            and are_linked(bench, bridge, a, b) returns true
            and is_adrift(bench, bridge, own.core) returns true {
          own.core == core or result.has(own.core)
        }
      }
    }
  }

  if not is_adrift(bench, bridge, core) { return [] }
  hanging_on(bench, bridge, bench.whole(core))
}
