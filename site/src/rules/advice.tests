import random
import ./expedition { Expedition }
import ./level { Level }
import ./rafts
import ./samples { bench_of }
import ./valley { ValleyNumber }
import ./verdict { Verdict }

fn advice_for(cores: [(Str, Int, Int)]) -> Advice {
  bench = bench_of(cores)
  surveys = Side.all.map(side => Survey { side, depth: 300, ash_depths: [], sled: none })
  advise(bench, Bridge.of(bench.pieces), surveys)
}

test "the drill stays in one glacier until the bridge meets a crust" {
  expect advice_for([("14 11 5 14 2 8 11", 0, 0)]) == :drill(:west, Spot { side: :west, top: 30 })
  expect advice_for([("14 11 5 14 2 8 11 |5", 0, 0)]) == :drill(:west, Spot { side: :east, top: 5 })
}

test "a loose piece is pointed out only if it would reach the bridge's end or the sled" {
  surface = ("14 11 5 14 2 8r", 0, 0)
  expect advice_for([surface, ("8r 5", 40, 9)]) == :slide(1, 5)
  expect advice_for([surface, ("11 5 14 2", 10, 9)]) is :drill(..)
  expect advice_for([surface, ("11 5 14 2*", 10, 9)]) == :slide(1, 1)
  expect advice_for([surface, ("14 11 5 14 |8r 5", 0, 0)]) == :change_gap(2, 5)
  expect advice_for([surface, ("8r 5*", 40, 5)]) == :name_the_year
}

test "a core that its gaps keep from sliding into place has them closed first" {
  var bench = bench_of([("14 11 5 14 2 8r", 0, 0), ("2 |2 |8r 5", 40, 9)])
  expect bench.arrange([0, 9, 13, 14])
  expect advise(bench, Bridge.of(bench.pieces), []) == :slide(3, 5)
  expect bench.arrange([0, 9, 13, 15])
  expect advise(bench, Bridge.of(bench.pieces), []) == :close_gaps(3)
}

fn has_joined(piece: Int, before: Bridge, after: Bridge) -> Bool {
  after.is_tied[piece] and after.length >= before.length
}

// The layouts that one press of − or + on a piece's core can give.
fn presses(bench: Bench, bridge: Bridge, piece: Int, years: Int) -> List<List<Int>> {
  core = bench.pieces[piece].core
  var layouts = List<List<Int>>()
  for gap in bench.top_piece(core) + 1..=bench.bottom_piece(core) {
    layouts.push(rafts.with_gap_changed(bench, bridge, gap, years, false) else continue)
  }

  layouts
}

// Tries the − and + buttons of a piece's core, in every order, until the piece joins the bridge.
fn fitted_by_gaps(bench: Bench, before: Bridge, piece: Int) -> List<Int>? {
  var trial = copy bench, layouts: List<List<Int>> = [bench.starts()], tried = 0
  while tried < layouts.size {
    expect trial.arrange(layouts[tried])
    bridge = Bridge.of(trial.pieces)
    if has_joined(piece, before, bridge) { return trial.starts() }
    for starts in presses(trial, bridge, piece, 1) + presses(trial, bridge, piece, -1) {
      if not layouts.has(starts) { layouts.push(starts) }
    }

    tried += 1
  }

  none
}

// Plays by the advice alone, with the moves that the page has. It's true if every hint could be
// carried out, and they led to the right year before the cores ran out.
fn is_won_by_advice(take expedition: Expedition) -> Bool {
  for _ in 0..100 {
    bench = copy expedition.bench
    bridge = expedition.bridge()
    match advise(bench, bridge, expedition.surveys()) {
      :name_the_year => {
        expedition.name_year(expedition.year_of(bridge.sled_column else return false))
        return Verdict.of(expedition)?.rating is some(:bridged | :thrifty)
      }
      :slide(piece, column) => {
        core = bench.pieces[piece].core
        start = bench.start_of(core) + column - bench.pieces[piece].start
        expect expedition.arrange(bench.with_core_at(core, start))
        if not has_joined(piece, bridge, expedition.bridge()) { return false }
      }
      :change_gap(piece, _) => {
        expect expedition.arrange(fitted_by_gaps(bench, bridge, piece) else return false)
      }
      :close_gaps(piece) => {
        expect expedition.arrange(presses(bench, bridge, piece, -1).first() else return false)
      }
      :drill(_, spot) => if not expedition.drill(spot) { return false }
    }
  }

  false
}

test "in every valley, a player who can't see the dates has enough cores" {
  set_time_limit(5m)
  for level in Level.all {
    for number in 1..=9999 { expect is_won_by_advice(Expedition(level, number, 2026)) }
  }
}

// An expedition after some cores drilled at random, and some slides and presses of +. The cores are
// given back, since no hint can make up for having wasted them all.
fn muddled(level: Level, number: ValleyNumber, seed: Int) -> Expedition {
  var game = Expedition(level, number, 2026), rng = random.new(seed)
  for _ in 0..rng.between(0, game.core_limit()) {
    spots = game.survey(Side.all[rng.below(2)]).spots()
    _ = game.drill(spots[rng.below(spots.size)])
  }

  for _ in 0..rng.below(40) {
    bench = game.bench
    starts = if rng.chance(0.3) {
      bench.with_core_at(rng.below(bench.spots.size), rng.below(bench.columns))
    } else {
      rafts.with_gap_changed(bench, game.bridge(), rng.below(bench.pieces.size), 1, false)
        else continue
    }

    expect game.arrange(starts)
  }

  expedition.refunded(game)
}

test "the hints lead out of any muddle of stray cores and wrong gaps" (
  level: Level,
  number: ValleyNumber,
  seed: u32,
) {
  expect is_won_by_advice(muddled(level, number, seed))
}

// A hint that couldn't be carried out once turned up in only one muddle of some three hundred.
test "the hints lead out of a muddle in every fifth valley" {
  set_time_limit(5m)
  for level in Level.all {
    for number in 1..=9999 by 5 { expect is_won_by_advice(muddled(level, number, number)) }
  }
}
