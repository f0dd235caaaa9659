import ./samples { bench_of }

// A surface core in two pieces, and a deeper one in three.
fn two_cores(column: Int) -> Bench {
  bench_of([("5 8 |2 14", 0, 9), ("2 5 |8 |11 14", 40, column)])
}

test "a new core lies without gaps, inside the bench, and a surface core lies at the start" {
  expect two_cores(6).starts() == [0, 2, 6, 8, 9]
  expect two_cores(99).starts() == [0, 2, 15, 17, 18]
  expect two_cores(-3).starts() == [0, 2, 0, 2, 3]
}

test "a core slides with its gaps, as far as the bench's ends" {
  var bench = two_cores(6)
  expect bench.arrange([0, 2, 6, 10, 11])
  expect bench.with_core_at(1, 3) == [0, 2, 3, 7, 8]
  expect bench.with_core_at(1, 19) == [0, 2, 13, 17, 18]
  expect bench.with_core_at(1, -1) == [0, 2, 0, 4, 5]
  expect bench.with_core_at(0, 5) == bench.starts()
}

test "carried cores keep in step, until any of them reaches an end" {
  bench =
    bench_of([("5 8", 0, 0), ("2 5 |8", 40, 6), ("11 14", 60, 3), ("8 5", 70, 12), ("2", 80, 9)])
  expect bench.with_core_at(1, 8, carried: [2, 3]) == [0, 8, 10, 5, 14, 9]
  expect bench.with_core_at(1, 0, carried: [2, 3]) == [0, 3, 5, 0, 9, 9]
  expect bench.with_core_at(1, 20, carried: [2, 3]) == [0, 12, 14, 9, 18, 9]
}

test "either part of a core can make way for a gap" {
  bench = two_cores(6)
  expect bench.with_part_making_way(3, 1, :lower) == some([0, 2, 6, 9, 10])
  expect bench.with_part_making_way(4, 1, :upper) == some([0, 2, 5, 7, 9])
}

test "a part that's from the surface or at the bench's end can't make way" {
  expect two_cores(6).with_part_making_way(1, 1, :upper) is none
  expect two_cores(0).with_part_making_way(3, 1, :upper) is none
  expect two_cores(15).with_part_making_way(3, 1, :lower) is none
}

test "a gap holds up to three years, and only at a crust" {
  var bench = two_cores(6)
  expect bench.with_part_making_way(3, -1, :lower) is none
  expect bench.with_part_making_way(2, 1, :lower) is none
  expect bench.arrange([0, 2, 6, 11, 12])
  expect bench.gap_above(3) == 3 and bench.gap_above(4) == 0
  expect bench.with_part_making_way(3, 1, :lower) is none
  expect bench.with_part_making_way(3, -1, :lower) == some([0, 2, 6, 10, 11])
}

test "a layout that breaks a rule is refused" {
  var bench = two_cores(6)
  expect not bench.arrange([1, 3, 6, 8, 9])
  expect not bench.arrange([0, 2, 6, 7, 9])
  expect not bench.arrange([0, 2, 6, 8, 19])
  expect not bench.arrange([0, 2, -1, 8, 9])
  expect not bench.arrange([0, 2, 6, 8, Int.max_value()])
  expect not bench.arrange([0, 2])
}

test "a layout can't have a gap that − and + couldn't reach" {
  var bench = two_cores(6)
  expect bench.arrange([0, 5, 6, 11, 15])
  expect not bench.arrange([0, 6, 6, 8, 9])
  expect not bench.arrange([0, 2, 6, 12, 13])
  expect not bench.arrange([0, 2, 6, 8, 13])

  // The space between two cores isn't a gap.
  expect bench.arrange([0, 2, 15, 17, 18])
}

type Move = slide(Bool, i8) | widen(u8, Part) | narrow(u8, Part)

test "every move that the bench offers is one that it accepts" (moves: List<Move>) {
  var bench = two_cores(6)
  for move in moves {
    starts: List<Int>? = match move {
      :slide(is_deep, column) => bench.with_core_at(if is_deep { 1 } else { 0 }, column)
      :widen(piece, part) => bench.with_part_making_way(piece % 5, 1, part)
      :narrow(piece, part) => bench.with_part_making_way(piece % 5, -1, part)
    }

    expect bench.arrange(starts else continue)
  }
}
