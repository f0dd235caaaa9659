// What's proved about any bench, beyond the claims of its own methods.
import ./bench { Bench, put_back }
import ./core { Piece, Spot }

// A claim can't call a method that changes a bench, so these three do that to a copy. They're only
// for claims.
fn accepts(take bench: Bench, starts: [Int]) -> Bool { bench.arrange(starts) }

// A layout that's refused leaves the bench as it was.
fn arranged(take bench: Bench, starts: [Int]) -> Bench {
  _ = bench.arrange(starts)
  bench
}

pub fn laid(take bench: Bench, spot: Spot, pieces: [Piece], near: Int) -> Bench {
  bench.lay(spot, pieces, near)
  bench
}

// Any layout that these cores could have is accepted, whatever layout they have now.
pub proof fn every_legal_layout_is_taken(bench: Bench, wanted: Bench) {
  require bench.columns == wanted.columns and bench.pieces.size == wanted.pieces.size
  require every i, placed in wanted.pieces {
    placed.core == bench.pieces[i].core and placed.piece == bench.pieces[i].piece
  }

  claim accepts(bench, wanted.starts())
}

// The bench takes every slide, and none is ever dropped or half made.
pub proof fn every_slide_is_taken(
  bench: Bench,
  core: Int,
  column: Int,
  carried: [Int],
  starts: [Int],
) {
  require starts == bench.with_core_at(core, column, carried: carried)
  claim accepts(bench, starts)

  pieces = bench.pieces
  prove every i, placed in pieces { starts[i] == 0 or not placed.piece.is_from_surface() }
  prove every lower in 0..pieces.size {
    every upper in 0..lower {
      if pieces[upper].core == pieces[lower].core {
        starts[lower] - starts[upper] == pieces[lower].start - pieces[upper].start
      }
    }
  }
}

// Whether a bench has all the cores of an earlier one, wherever they lie, and perhaps some more.
spec fn follows(later: Bench, earlier: Bench) -> Bool {
  later.columns == earlier.columns
    and later.spots.size >= earlier.spots.size
    and later.pieces.size >= earlier.pieces.size
    and every i, placed in later.pieces {
      if i < earlier.pieces.size {
        placed.core == earlier.pieces[i].core and placed.piece == earlier.pieces[i].piece
      } else {
        placed.core >= earlier.spots.size
      }
    }
}

// A bench only changes by a new layout or a new core, so it follows each one that came before it.
pub proof fn play_keeps_the_cores(
  now: Bench,
  earlier: Bench,
  starts: [Int],
  spot: Spot,
  pieces: [Piece],
  near: Int,
) {
  require now == earlier or follows(now, earlier)
  claim follows(arranged(now, starts), earlier)
  claim if laid(now, spot, pieces, near) returns next { follows(next, earlier) }
}

// So an earlier layout is given back exactly, and no newer core moves. The bench always accepts
// that, because each core lies wholly as it did then or wholly as it does now.
pub proof fn each_piece_goes_back(now: Bench, earlier: Bench, starts: [Int]) {
  require follows(now, earlier) and starts == put_back(earlier.starts(), now.starts())
  claim accepts(now, starts)
  claim every i, placed in arranged(now, starts).pieces {
    placed == if i < earlier.pieces.size { earlier.pieces[i] } else { now.pieces[i] }
  }
}
