import ./samples { bench_of }

const surface = ("5 14 2 8 11 2r", 0, 0)

// Each core's raftmates, on a bench with the surface and these cores.
fn mates(cores: [(Str, Int, Int)]) -> List<List<Int>> {
  bench = bench_of([surface] + cores)
  bridge = Bridge.of(bench.pieces)
  List.filled_by(cores.size, i => raftmates(bench, bridge, i + 1).sorted())
}

test "a raft is joined directly or through its own cores, by any of their pieces" {
  middle = ("8v |14 8 5 11", 60, 10)
  expect mates([("11 8v", 50, 9), ("14 8 5 11 2", 70, 11), middle, ("2 5", 90, 17)])
    == [[2, 3], [1, 3], [1, 2], []]
}

test "a core with a green piece is in no raft, and doesn't join others into one" {
  green = ("2r |8v |14 8 5 11", 30, 5)
  expect mates([("8v", 50, 6), green, ("14 8 5 11", 70, 7)]) == [[], [], []]
  expect mates([("8v", 50, 6), green, ("8v", 70, 6)]) == [[3], [], [1]]
}
