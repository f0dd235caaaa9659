// Matching cores, and the bridge of matches that leads down from the surface. Everything here is
// worked out from the pieces on the bench, which carry no dates.
import ./bench { Bench, Placed }
import ./stripe { Stripe, telling_run }

// Two pieces tie if they match wherever they overlap, and that's four stripes or includes ash.
pub fn ties(a: Placed, b: Placed) -> Bool {
  spec overlap = range_list(max(a.start, b.start), min(a.end(), b.end()))
  claim result
    == ((every column in overlap { a.stripe_in(column).matches(b.stripe_in(column)) })
      and (overlap.size >= telling_run
        or any column in overlap { a.stripe_in(column).ash is not none }))

  from = max(a.start, b.start)
  to = min(a.end(), b.end())
  var has_ash = false
  for column in from..to {
    if not a.stripe_in(column).matches(b.stripe_in(column)) { return false }
    if a.stripe_in(column).ash is not none { has_ash = true }
  }

  has_ash or to - from >= telling_run
}

// Whether a piece is from the surface, or ties to one of the pieces that `tied` names.
pub fn joins(pieces: [Placed], tied: [Int], placed: Placed) -> Bool {
  placed.piece.is_from_surface() or tied.any(piece => ties(pieces[piece], placed))
}

// Gives the places of the pieces that are tied to the surface, each after the one that it ties to.
pub fn find_tied(pieces: [Placed]) -> List<Int> {
  claim every piece in result { 0 <= piece < pieces.size }
  claim every n, piece in result { joins(pieces, result[..n], pieces[piece]) }
  claim every i, placed in pieces { result.has(i) or not joins(pieces, result, placed) }

  var tied = List<Int>()
  while next_tied(pieces, tied) is some(piece) { tied.push(piece) }
  tied
}

fn next_tied(pieces: [Placed], tied: [Int]) -> Int? {
  for i, placed in pieces {
    if not tied.has(i) and joins(pieces, tied, placed) { return i }
  }

  none
}

// The sled's column, once the bridge reaches it.
pub fn find_sled(pieces: [Placed]) -> Int? {
  claim (result is not none) == any piece in find_tied(pieces) {
    any stripe in pieces[piece].piece.stripes { stripe.has_sled }
  }

  claim result is none or any piece in find_tied(pieces) { pieces[piece].sled_column() == result }

  for piece in find_tied(pieces) {
    if pieces[piece].sled_column() is some(column) { return column }
  }

  none
}

pub data Bridge {
  // Whether each piece on the bench is part of the bridge.
  is_tied: List<Bool>,
  // How many years it spans.
  length: Int,
  sled_column: Int?,
}

pub fn Bridge.of(pieces: [Placed]) -> Bridge {
  claim result.is_tied.size == pieces.size and result.sled_column == find_sled(pieces)
  claim every i, is_tied in result.is_tied { is_tied == find_tied(pieces).has(i) }
  claim every i, placed in pieces { not result.is_tied[i] or placed.end() <= result.length }
  claim result.length == 0
    or any i, placed in pieces { result.is_tied[i] and placed.end() == result.length }

  tied = find_tied(pieces)
  Bridge {
    is_tied: List.filled_by(pieces.size, i => tied.has(i)),
    length: tied.map(piece => pieces[piece].end()).max() else 0,
    sled_column: find_sled(pieces),
  }
}

// The stripe that the bridge has in a column, not counting one core's own.
pub fn Bridge.stripe_at(self, pieces: [Placed], column: Int, without_core: Int? = none) -> Stripe? {
  for i, placed in pieces {
    if @is_tied[i] and placed.core != without_core and placed.covers(column) {
      return placed.stripe_in(column)
    }
  }

  none
}

pub data Comparison { column: Int, is_match: Bool }

spec fn Bridge.has_other_in(self, bench: Bench, core: Int, column: Int) -> Bool {
  any i, other in bench.pieces {
    @is_tied.get(i) == true and other.core != core and other.covers(column)
  }
}

pub spec fn Bridge.bears_out(self, bench: Bench, core: Int, comparison: Comparison) -> Bool {
  column = comparison.column
  any own in bench.pieces {
    any i, other in bench.pieces {
      own.core == core
        and own.covers(column)
        and @is_tied.get(i) == true
        and other.core != core
        and other.covers(column)
        and comparison.is_match == own.stripe_in(column).matches(other.stripe_in(column))
    }
  }
}

// A core's match score is a comparison for each of its stripes that lies beside the bridge.
pub fn Bridge.compare(self, bench: Bench, core: Int) -> List<Comparison> {
  // Each one says whether a stripe of this core matches a tied stripe of another, in its column.
  claim every it in result { @bears_out(bench, core, it) }

  // No such stripe is left out, and none is counted twice.
  claim every own in bench.pieces {
    every column in own.start..own.end() {
      if own.core == core and @has_other_in(bench, core, column) {
        any it in result { it.column == column }
      }
    }
  }

  claim every n in 1..result.size { result[n - 1].column < result[n].column }

  pieces = bench.pieces
  var comparisons = List<Comparison>()
  for done, placed in pieces {
    invariant every later in done..pieces.size {
      if pieces[later].core == core {
        every it in comparisons { it.column < pieces[later].start }
      }
    }

    if placed.core != core { continue }
    for column in placed.start..placed.end() {
      invariant every it in comparisons { it.column < column }

      other = @stripe_at(pieces, column, without_core: core) else continue
      comparisons.push(Comparison { column, is_match: placed.stripe_in(column).matches(other) })
    }
  }

  comparisons
}
