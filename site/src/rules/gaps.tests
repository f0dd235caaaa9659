import ./samples { bench_of }

const surface = ("5 14 2 8 11 2r", 0, 0)

test "a gap moves the part of a core that isn't tied" {
  tied_below = bench_of([surface, ("8 |2r 14", 30, 4)])
  expect first_to_make_way(tied_below, Bridge.of(tied_below.pieces), 2) == :upper
  tied_above = bench_of([surface, ("2r 14 |8", 30, 5)])
  expect first_to_make_way(tied_above, Bridge.of(tied_above.pieces), 2) == :lower
}

fn pressed(bench: Bench, piece: Int, years: Int, moves_together: Bool = true) -> List<Int>? {
  with_gap_changed(bench, Bridge.of(bench.pieces), piece, years, moves_together)
}

test "a part that's from the surface or at the bench's end stays, and the other moves" {
  benches = [6, 0, 15].map(column => bench_of([("5 8 |2 14", 0, 0), ("2 5 |8 |11 14", 40, column)]))
  expect pressed(benches[0], 1, 1) == some([0, 3, 6, 8, 9])
  expect pressed(benches[1], 3, 1) == some([0, 2, 0, 3, 4])
  expect pressed(benches[2], 3, 1) == some([0, 2, 14, 17, 18])
}

type Column = Int where 0 <= it <= 20

test "wherever a loose core lies, + moves the part that was to make way, and − undoes it" (
  column: Column,
  widened: List<Bool>,
) {
  var bench = bench_of([surface, ("2 5 |8 |11 14", 40, column)])
  for is_first_gap in widened {
    piece = if is_first_gap { 2 } else { 3 }
    before = copy bench
    bridge = Bridge.of(before.pieces)
    expect bench.arrange(pressed(before, piece, 1) else continue)
    staying = if first_to_make_way(before, bridge, piece) == :upper { piece } else { piece - 1 }
    expect bench.pieces[staying].start == before.pieces[staying].start

    // Once a press has brought the core to the bench's end, its other part makes way.
    if before.end_of(1) < bench.end_of(1) == bench.columns { continue }
    expect pressed(bench, piece, -1) == before.starts()
  }
}

// The first core has one hanging on its upper part, and a chain of two on its lower part.
fn chain_at(column: Int) -> Bench {
  bench_of([
    surface,
    ("8v |2r", 40, column),
    ("11 8v", 50, column - 1),
    ("2r 14 8 5 11", 60, column + 1),
    ("14 8 5 11", 70, column + 2),
  ])
}

test "a part carries what hangs on it, and if that won't fit, the other part does" {
  expect pressed(chain_at(10), 2, 1) == some([0, 10, 12, 9, 12, 13])
  expect pressed(chain_at(14), 2, 1) == some([0, 13, 15, 12, 15, 16])
  expect pressed(chain_at(14), 2, 1, moves_together: false) == some([0, 14, 16, 13, 15, 16])
}

test "a core that hangs on both parts isn't carried, even if it does so through another" {
  bench =
    bench_of([surface, ("8v |2r", 40, 8), ("2r 14 8 5 11", 60, 9), ("8v |2 |14 8 5 11", 50, 8)])
  expect pressed(bench, 2, 1) == some([0, 8, 10, 9, 8, 9, 10])
}

test "a green part doesn't make way for one that's stuck" {
  bench = bench_of([surface, ("2r |8v", 40, 5), ("8v 2 2 2 2 2 2 2 2 2 2 2 2 2", 60, 6)])
  expect pressed(bench, 2, 1) is none
  expect pressed(bench, 2, 1, moves_together: false) == some([0, 5, 7, 6])

  // Nor does a green lower part, when the upper one has reached the start of the bench.
  expect pressed(bench_of([surface, ("8 |14 2 8 11", 40, 0)]), 2, 1) is none
}
