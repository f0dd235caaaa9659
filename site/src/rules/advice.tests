import ./bench { Part }
import ./expedition { Expedition }
import ./level { Level }
import ./samples { bench_of }
import ./valley { ValleyNumber }

fn advice_for(cores: [(Str, Int, Int)]) -> Advice {
  bench = bench_of(cores)
  surveys = Side.all.map(side => Survey { side, depth: 300, ash_depths: [], sled: none })
  advise(bench, Bridge.of(bench.pieces), surveys)
}

test "the drill stays in one glacier until the bridge meets a crust" {
  expect advice_for([("14 11 5 14 2 8 11", 0, 0)]) == :drill(:west, Spot { side: :west, top: 30 })
  expect advice_for([("14 11 5 14 2 8 11 |5", 0, 0)]) == :drill(:west, Spot { side: :east, top: 5 })
}

test "a loose piece is pointed out only if it would reach the bridge's end or the sled" {
  surface = ("14 11 5 14 2 8r", 0, 0)
  expect advice_for([surface, ("8r 5", 40, 9)]) == :slide(1, 5)
  expect advice_for([surface, ("11 5 14 2", 10, 9)]) is :drill(..)
  expect advice_for([surface, ("11 5 14 2*", 10, 9)]) == :slide(1, 1)
  expect advice_for([surface, ("14 11 5 14 |8r 5", 0, 0)]) == :change_gap(2, 5)
  expect advice_for([surface, ("8r 5*", 40, 5)]) == :name_the_year
}

// Moves a piece to a column with the moves that a player has.
fn fit_by_gaps(edit expedition: Expedition, piece: Int, column: Int) {
  core = expedition.bench.pieces[piece].core
  is_below_tie = expedition.bridge().is_tied[expedition.bench.top_piece(core)..piece].has(true)
  var gap = if is_below_tie { piece } else { piece + 1 }
  while expedition.bench.pieces[piece].start != column {
    part: Part = if is_below_tie { :lower } else { :upper }
    if expedition.bench.with_gap_changed(gap, 1, part) is some(starts) {
      expect expedition.arrange(starts)
    } else {
      gap += if is_below_tie { -1 } else { 1 }
    }
  }
}

// Plays by the advice alone, and says whether that reached the sled before the cores ran out.
fn is_won_by_advice(level: Level, number: ValleyNumber) -> Bool {
  var expedition = Expedition(level, number, 2026)
  for _ in 0..100 {
    match advise(expedition.bench, expedition.bridge(), expedition.surveys()) {
      :name_the_year => return true
      :slide(piece, column) => {
        bench = expedition.bench
        core = bench.pieces[piece].core
        start = bench.start_of(core) + column - bench.pieces[piece].start
        expect expedition.arrange(bench.with_core_at(core, start))
      }
      :change_gap(piece, column) => fit_by_gaps(edit expedition, piece, column)
      :drill(_, spot) => if not expedition.drill(spot) { return false }
    }
  }

  false
}

test "in every valley, a player who can't see the dates has enough cores" {
  set_time_limit(5m)
  for level in Level.all {
    for number in 1..=9999 { expect is_won_by_advice(level, number) }
  }
}
