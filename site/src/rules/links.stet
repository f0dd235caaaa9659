// Matching loose pieces, which aren't tied to the bridge, with each other. Like the bridge, this is
// worked out from the pieces on the bench, which carry no dates.
import ./bench { Bench }
import ./bridge { Bridge, Comparison, ties }
import ./stripe { Stripe }

// Loose pieces of different cores link by the rule for ties.
pub fn are_linked(bench: Bench, bridge: Bridge, a: Int, b: Int) -> Bool {
  not bridge.is_tied[a]
    and not bridge.is_tied[b]
    and bench.pieces[a].core != bench.pieces[b].core
    and ties(bench.pieces[a], bench.pieces[b])
}

pub fn is_linked(bench: Bench, bridge: Bridge, piece: Int) -> Bool {
  for other in 0..bench.pieces.size {
    if are_linked(bench, bridge, piece, other) { return true }
  }

  false
}

spec fn is_loose_in(bench: Bench, bridge: Bridge, piece: Int, core: Int, column: Int) -> Bool {
  bridge.is_tied.get(piece) == false
    and bench.pieces[piece].core == core
    and bench.pieces[piece].covers(column)
}

// A core's stripe in a column, unless it has none there or that one is green.
pub fn loose_stripe(bench: Bench, bridge: Bridge, core: Int, column: Int) -> Stripe? {
  for i, placed in bench.pieces {
    if placed.core == core and not bridge.is_tied[i] and placed.covers(column) {
      return placed.stripe_in(column)
    }
  }

  none
}

// The score of one core against another has a comparison for each column in which both are loose.
pub fn compare_loose(bench: Bench, bridge: Bridge, core: Int, other: Int) -> List<Comparison> {
  // Each one says whether a loose stripe of one core matches the loose stripe of the other.
  claim every it in result {
    any a, own in bench.pieces {
      any b, theirs in bench.pieces {
        is_loose_in(bench, bridge, a, core, it.column)
          and is_loose_in(bench, bridge, b, other, it.column)
          and it.is_match == own.stripe_in(it.column).matches(theirs.stripe_in(it.column))
      }
    }
  }

  // No such pair is left out, none is counted twice, and a core isn't scored against itself.
  claim every column in 0..bench.columns {
    if core != other
        and (any a, _ in bench.pieces { is_loose_in(bench, bridge, a, core, column) })
        and (any b, _ in bench.pieces { is_loose_in(bench, bridge, b, other, column) }) {
      any it in result { it.column == column }
    }
  }

  claim every n in 1..result.size { result[n - 1].column < result[n].column }
  claim core != other or result.is_empty()

  if core == other { return [] }
  var comparisons = List<Comparison>()
  for column in 0..bench.columns {
    own = loose_stripe(bench, bridge, core, column) else continue
    theirs = loose_stripe(bench, bridge, other, column) else continue
    comparisons.push(Comparison { column, is_match: own.matches(theirs) })
  }

  comparisons
}
