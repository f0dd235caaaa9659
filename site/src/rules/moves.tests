import ./core { Spot }
import ./expedition { sled_core }
import ./gaps
import ./level { Level }
import ./rafts
import ./summers { Side }
import ./valley { ValleyNumber }

data Game { current: Expedition, moves: Moves }

// Its pieces start at [0, 5, 22], and the last is the sled core.
fn first_season() -> Game {
  Game { current: Expedition(:novice, 1, 2027), moves: Moves() }
}

fn Game.starts(self) -> List<Int> { @current.bench.starts() }

fn Game.arrange(edit self, core: Int, starts: [Int]) {
  before = @starts()
  expect @current.arrange(starts)
  @moves.note(core, before, @current.bench)
}

fn Game.slide(edit self, core: Int, column: Int) {
  @arrange(core, @current.bench.with_core_at(core, column))
}

fn Game.let_go(edit self, core: Int) { @moves.let_go(core, @current.bench) }
fn Game.undo(edit self) -> Int? { @moves.undo(edit @current) }

type Step = drag(core: u8, columns: List<u8>) | gap(piece: u8, widens: Bool) | drill(Side, u8)

test "any game is taken back a move at a time, and keeps its cores" (
  level: Level,
  number: ValleyNumber,
  steps: List<Step>,
) {
  var game = Game { current: Expedition(level, number, 2027), moves: Moves() }

  // The model keeps each earlier bench whole, and lays every new core on all of them.
  var earlier = List<(Int, Bench)>()
  for step in steps {
    bench = game.current.bench
    bridge = game.current.bridge()
    match step {
      :drag(n, columns) => {
        core = Int(n) % bench.spots.size
        carried = rafts.raftmates(bench, bridge, core)
        game.moves.take_hold(core)
        for column in columns {
          to = Int(column) % bench.columns
          game.arrange(core, game.current.bench.with_core_at(core, to, carried: carried))
          expect game.undo() is none
        }

        game.let_go(core)
        if game.current.bench != bench { earlier.push((core, bench)) }
      }
      :gap(n, widens) => {
        piece = Int(n) % bench.pieces.size
        years = if widens { 1 } else { -1 }
        starts = gaps.with_gap_changed(bench, bridge, piece, years, true) else continue
        game.arrange(bench.pieces[piece].core, starts)
        earlier.push((bench.pieces[piece].core, bench))
      }
      :drill(side, top) => {
        spot = game.current.survey(side).spot_near(top)
        if not game.current.drill(spot) { continue }
        ice = game.current.bench.pieces[bench.pieces.size..].map(placed => placed.piece)
        for edit it in earlier { it.1.lay(spot, ice, bridge.length) }
      }
    }
  }

  for (core, bench) in reverse earlier {
    expect game.undo() == core
    expect game.current.bench == bench
  }

  expect game.undo() is none
}

test "the last thousand moves can be taken back" {
  var game = first_season()
  for n in 0..=1000 { game.slide(sled_core, n % 20) }
  for n in reverse 0..1000 {
    expect game.undo() == sled_core
    expect game.starts() == [0, 5, n % 20]
  }

  expect game.undo() is none
}

test "all that's moved during a drag goes back with it, even a core that was drilled meanwhile" {
  var game = first_season()
  game.moves.take_hold(sled_core)
  game.slide(sled_core, 12)
  expect game.current.drill(Spot { side: :west, top: 110 })
  game.moves.take_hold(2)
  game.slide(2, 9)
  game.let_go(sled_core)
  expect game.undo() is none
  game.let_go(2)
  expect game.undo() == sled_core
  expect game.starts() == [0, 5, 22, 5, 13] and game.undo() is none
}

test "a drag that's forgotten partway stays forgotten, and the next move counts" {
  var game = first_season()
  game.slide(sled_core, 20)
  game.moves.take_hold(sled_core)
  game.slide(sled_core, 12)
  game.moves.forget()
  game.slide(sled_core, 10)
  game.let_go(sled_core)
  expect game.undo() is none
  game.slide(sled_core, 3)
  expect game.undo() == sled_core
  expect game.starts() == [0, 5, 10]
}

test "nothing is taken back once the year is named" {
  var game = first_season()
  game.slide(sled_core, 12)
  game.current.name_year(1999)
  expect game.undo() is none
  expect game.starts() == [0, 5, 12]
}
