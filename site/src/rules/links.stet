// Matching loose pieces, which aren't tied to the bridge, with each other. Like the bridge, this is
// worked out from the pieces on the bench, which carry no dates.
import ./bench { Bench }
import ./bridge { Bridge, ties }

// Loose pieces of different cores link by the rule for ties.
pub fn are_linked(bench: Bench, bridge: Bridge, a: Int, b: Int) -> Bool {
  not bridge.is_tied[a]
    and not bridge.is_tied[b]
    and bench.pieces[a].core != bench.pieces[b].core
    and ties(bench.pieces[a], bench.pieces[b])
}

pub fn is_linked(bench: Bench, bridge: Bridge, piece: Int) -> Bool {
  for other in 0..bench.pieces.size {
    if are_linked(bench, bridge, piece, other) { return true }
  }

  false
}
