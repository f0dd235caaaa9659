import random
import ./expedition { Expedition }
import ./level { Level }
import ./samples { bench_of }
import ./valley { ValleyNumber }
import ./verdict { Verdict }

fn advice_for(cores: [(Str, Int, Int)], moves_together: Bool = true) -> Advice {
  advice_on(bench_of(cores), moves_together)
}

fn advice_on(bench: Bench, moves_together: Bool) -> Advice {
  surveys = Side.all.map(side => Survey { side, depth: 300, ash_depths: [], sled: none })
  advise(bench, Bridge.of(bench.pieces), surveys, moves_together)
}

test "the drill stays in one glacier until the bridge meets a crust" {
  expect advice_for([("14 11 5 14 2 8 11", 0, 0)]) == :drill(:west, Spot { side: :west, top: 30 })
  expect advice_for([("14 11 5 14 2 8 11 |5", 0, 0)]) == :drill(:west, Spot { side: :east, top: 5 })
}

test "a loose piece is pointed out only if it would reach the bridge's end or the sled" {
  surface = ("14 11 5 14 2 8r", 0, 0)
  expect advice_for([surface, ("8r 5", 40, 9)]) == :slide(1, 5)
  expect advice_for([surface, ("11 5 14 2", 10, 9)]) is :drill(..)
  expect advice_for([surface, ("11 5 14 2*", 10, 9)]) == :slide(1, 1)
  expect advice_for([surface, ("14 11 5 14 |8r 5", 0, 0)]) == :change_gap(2, 5)
  expect advice_for([surface, ("8r 5*", 40, 5)]) == :name_the_year
}

test "a core that its gaps keep from sliding into place has them closed first" {
  var bench = bench_of([("14 11 5 14 2 8r", 0, 0), ("2 |2 |8r 5", 40, 9)])
  expect bench.arrange([0, 9, 13, 14])
  expect advice_on(bench, true) == :slide(3, 5)
  expect bench.arrange([0, 9, 13, 15])
  expect advice_on(bench, true) == :close_gaps(3)
}

const surface_ice = ("14 11 5 14 2 8r", 0, 0)

test "the switch has to be off for a slide or a press that carried cores would block" {
  in_raft = [surface_ice, ("8r 5v", 40, 10), ("2 2 2 2 2 2 2 |5v", 60, 4)]
  expect advice_for(in_raft) == :switch_off(1)
  expect advice_for(in_raft, moves_together: false) == :slide(1, 5)

  // The surface core's lower piece needs two presses of +. The long core hangs on it now, or will
  // after the first, and has no room to be carried.
  for column in [4, 5] {
    long = "5v" + " 2".repeat(19 - column)
    hung = [surface_ice, ("14 11 5 |8r 5v", 0, 0), (long[..], 60, column)]
    expect advice_for(hung) == :switch_off(2)
    expect advice_for(hung, moves_together: false) == :change_gap(2, 5)
  }

  expect advice_for([surface_ice, ("14 11 5 |8r 5v", 0, 0), ("5v 2", 60, 4)]) == :change_gap(2, 5)
}

test "two cores that one slide would join are named, unless the bridge can grow" {
  apart = [surface_ice, ("2 5v", 60, 17), ("5v 11", 70, 9)]
  expect advice_for(apart) == :make_raft(2, 1, 18)
  expect advice_for(apart + [("8r 5", 40, 12)]) == :slide(3, 5)
  expect advice_for([surface_ice, ("2 5v", 60, 8), ("5v 11", 70, 9)]) is :drill(..)

  // The newer core would hang off the bench, so the older one comes to it.
  expect advice_for([surface_ice, ("2 5v", 60, 18), ("5v 11", 70, 9)]) == :make_raft(1, 2, 8)
}

test "no raft is made by pulling a core out of the bridge, or out of another raft" {
  expect advice_for([surface_ice, ("8r |5v", 40, 5), ("5v 11", 70, 12)]) is :drill(..)

  run = "11 2 8 14"
  two_rafts = [surface_ice, ("5v |{run}", 60, 7), ("5v", 60, 7), (run, 70, 15), (run, 80, 15)]
  expect advice_for(two_rafts) == :make_raft(4, 1, 8)
  expect advice_for(two_rafts, moves_together: false) == :switch_on(4, 1)
}

fn has_joined(piece: Int, before: Bridge, after: Bridge) -> Bool {
  after.is_tied[piece] and after.length >= before.length
}

// The layouts that one press of − or + on a piece's core can give.
fn pressed(
  bench: Bench,
  bridge: Bridge,
  piece: Int,
  years: Int,
  moves_together: Bool,
) -> List<List<Int>> {
  core = bench.pieces[piece].core
  var layouts = List<List<Int>>()
  for gap in bench.top_piece(core) + 1..=bench.bottom_piece(core) {
    layouts.push(gaps.with_gap_changed(bench, bridge, gap, years, moves_together) else continue)
  }

  layouts
}

// Tries the − and + buttons of a piece's core, in every order, until the piece joins the bridge.
fn fitted_by_gaps(bench: Bench, before: Bridge, piece: Int, moves_together: Bool) -> List<Int>? {
  var trial = copy bench, layouts: List<List<Int>> = [bench.starts()], tried = 0
  while tried < layouts.size {
    expect trial.arrange(layouts[tried])
    bridge = Bridge.of(trial.pieces)
    if has_joined(piece, before, bridge) { return trial.starts() }
    for years in [1, -1] {
      for starts in pressed(trial, bridge, piece, years, moves_together) {
        if not layouts.has(starts) { layouts.push(starts) }
      }
    }

    tried += 1
  }

  none
}

fn dragged(
  bench: Bench,
  bridge: Bridge,
  core: Int,
  column: Int,
  moves_together: Bool,
) -> List<Int> {
  carried: List<Int> = if moves_together { raftmates(bench, bridge, core) } else { [] }
  bench.with_core_at(core, column, carried: carried)
}

// Plays by the advice alone, with the moves that the page has. It's true if every hint could be
// carried out, and they led to the right year before the cores ran out.
fn is_won_by_advice(take expedition: Expedition, starts_switched_on: Bool) -> Bool {
  var moves_together = starts_switched_on
  for _ in 0..100 {
    bench = copy expedition.bench
    bridge = expedition.bridge()
    match advise(bench, bridge, expedition.surveys(), moves_together) {
      :name_the_year => {
        expedition.name_year(expedition.year_of(bridge.sled_column else return false))
        return Verdict.of(expedition)?.rating is some(:bridged | :thrifty)
      }
      :slide(piece, column) => {
        core = bench.pieces[piece].core
        start = bench.start_of(core) + column - bench.pieces[piece].start
        expect expedition.arrange(dragged(bench, bridge, core, start, moves_together))
        if not has_joined(piece, bridge, expedition.bridge()) { return false }
      }
      :change_gap(piece, _) => {
        expect expedition.arrange(
          fitted_by_gaps(bench, bridge, piece, moves_together) else return false
        )
      }
      :close_gaps(piece) => {
        expect expedition.arrange(
          pressed(bench, bridge, piece, -1, moves_together).first() else return false
        )
      }
      :make_raft(core, other, column) => {
        if raftmates(bench, bridge, core).has(other) { return false }
        expect expedition.arrange(dragged(bench, bridge, core, column, moves_together))
        if not raftmates(expedition.bench, expedition.bridge(), core).has(other) { return false }
      }
      :switch_off(_) => if moves_together { moves_together = false } else { return false }
      :switch_on(..) => if moves_together { return false } else { moves_together = true }
      :drill(_, spot) => if not expedition.drill(spot) { return false }
    }
  }

  false
}

test "in every valley, a player who can't see the dates has enough cores" {
  set_time_limit(5m)
  (level, moves_together) = (each(Level.all), each(true, false))
  for number in 1..=9999 {
    expect is_won_by_advice(Expedition(level, number, 2026), moves_together)
  }
}

// An expedition after some cores drilled at random, and some rafts, slides and presses of +. The
// cores are given back, since no hint can make up for having wasted them all.
fn muddled(level: Level, number: ValleyNumber, seed: Int) -> Expedition {
  var game = Expedition(level, number, 2026), rng = random.new(seed)
  for _ in 0..rng.between(0, game.core_limit()) {
    spots = game.survey(Side.all[rng.below(2)]).spots()
    _ = game.drill(spots[rng.below(spots.size)])
  }

  for _ in 0..rng.below(40) {
    bench = game.bench
    bridge = game.bridge()
    moves_together = rng.chance(0.5)
    starts = if rng.chance(0.2) {
      some(:make_raft(core, _, column)) = raft_to_make(bench, bridge, true) else continue
      dragged(bench, bridge, core, column, true)
    } else if rng.chance(0.3) {
      dragged(bench, bridge, rng.below(bench.spots.size), rng.below(bench.columns), moves_together)
    } else {
      gaps.with_gap_changed(bench, bridge, rng.below(bench.pieces.size), 1, moves_together)
        else continue
    }

    expect game.arrange(starts)
  }

  expedition.refunded(game)
}

test "the hints lead out of any muddle of stray cores and wrong gaps" (
  level: Level,
  number: ValleyNumber,
  seed: u32,
  moves_together: Bool,
) {
  expect is_won_by_advice(muddled(level, number, seed), moves_together)
}

// A hint that couldn't be carried out once turned up in only one muddle of some three hundred.
test "the hints lead out of a muddle in every fifth valley" {
  set_time_limit(5m)
  (level, moves_together) = (each(Level.all), each(true, false))
  for number in 1..=9999 by 5 {
    expect is_won_by_advice(muddled(level, number, number), moves_together)
  }
}

// Tries every drag of a core that has no green piece.
fn can_make_a_raft(bench: Bench, bridge: Bridge) -> Bool {
  var trial = copy bench
  for core in 0..bench.spots.size {
    if not is_adrift(bench, bridge, core) { continue }
    mates = raftmates(bench, bridge, core)
    for column in 0..bench.columns {
      expect trial.arrange(dragged(bench, bridge, core, column, true))
      if raftmates(trial, Bridge.of(trial.pieces), core).any(it => not mates.has(it)) {
        return true
      }
    }
  }

  false
}

test "the lamp doesn't suggest drilling while a drag could make a raft" {
  set_time_limit(2m)
  level = each(Level.all)
  for number in 1..=300 {
    var game = muddled(level, number, number)
    while advise(game.bench, game.bridge(), game.surveys(), true) is :make_raft(core, _, column) {
      expect game.arrange(dragged(game.bench, game.bridge(), core, column, true))
    }

    if advise(game.bench, game.bridge(), game.surveys(), true) is :drill(..) {
      expect not can_make_a_raft(game.bench, game.bridge())
    }
  }
}
