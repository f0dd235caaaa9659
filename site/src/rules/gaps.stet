// Changing a gap: which part of the core makes way, and which cores that carries.
import ./bench { Bench, Part }
import ./bridge { Bridge }
import ./rafts { hanging_on, has_green, is_adrift }

// What − and + do: the starts with the gap above a piece changed by some years, if that's possible.
// `moves_together` is the switch.
pub fn with_gap_changed(
  bench: Bench,
  bridge: Bridge,
  piece: Int,
  years: Int,
  moves_together: Bool,
) -> List<Int>? {
  // No other core moves if it has a green piece, or if the switch is off.
  claim if result is some(starts) {
    every i, placed in bench.pieces {
      starts[i] == placed.start
        or placed.core == bench.pieces[piece].core
        or (moves_together and is_adrift(bench, bridge, placed.core))
    }
  }

  // With the switch off, a gap that's open can always be narrowed.
  claim if years == -1
      and not moves_together
      and (bench.gap_above(piece) else 0) > 0
      and Bridge.of(bench.pieces) returns real
      and bridge == real {
    result is not none
  }

  // That gap changes by just those years, whichever part makes way, and no other gap changes.
  claim if result is some(starts) {
    every i in 1..bench.pieces.size {
      if bench.pieces[i - 1].core == bench.pieces[i].core {
        starts[i] - starts[i - 1]
          == bench.pieces[i].start - bench.pieces[i - 1].start + if i == piece { years } else { 0 }
      }
    }
  }

  first = first_to_make_way(bench, bridge, piece)
  if try_part(bench, bridge, piece, years, first, moves_together) is some(starts) { return starts }

  // That won't fit, so the other part makes way, unless it has a tie to lose.
  fallback = first.other()
  if has_green(bench, bridge, bench.part_of(piece, fallback)) { return none }
  try_part(bench, bridge, piece, years, fallback, moves_together)
}

// The part of a core that's tried first for the gap above a piece. That's the lower one, even if
// both are green, unless it's held by a tie or the bench's end while the upper one has no tie.
pub fn first_to_make_way(bench: Bench, bridge: Bridge, piece: Int) -> Part {
  core = bench.pieces[piece].core
  is_upper_tied = bridge.is_tied[bench.top_piece(core)..piece].has(true)
  is_lower_tied = bridge.is_tied[piece..bench.bottom_piece(core) + 1].has(true)
  is_lower_held = is_lower_tied or bench.end_of(core) == bench.columns
  if is_lower_held and not is_upper_tied { :upper } else { :lower }
}

// The starts if this part makes way, with the cores that it carries.
fn try_part(
  bench: Bench,
  bridge: Bridge,
  piece: Int,
  years: Int,
  part: Part,
  moves_together: Bool,
) -> List<Int>? {
  carried: List<Int> = if moves_together { carried_by_part(bench, bridge, piece, part) } else { [] }
  bench.with_part_making_way(piece, years, part, carried: carried)
}

// The cores that hang on one part of a core, and not on the other.
fn carried_by_part(bench: Bench, bridge: Bridge, piece: Int, part: Part) -> List<Int> {
  claim every core in result { is_adrift(bench, bridge, core) }

  held = hanging_on(bench, bridge, bench.part_of(piece, part.other()))
  hanging_on(bench, bridge, bench.part_of(piece, part)).filter(core => not held.has(core))
}
