import ./gaps
import ./summers { Side }

type Move = drill(Side, u8) | slide(u8, u8) | widen(u8)

fn make(edit expedition: Expedition, move: Move) {
  bench = expedition.bench
  _ = match move {
    :drill(side, top) => expedition.drill(expedition.survey(side).spot_near(Int(top) * 2))
    :slide(core, column) =>
      expedition.arrange(bench.with_core_at(core % bench.spots.size, column % 64))
    :widen(piece) => expedition.arrange(
      gaps.with_gap_changed(bench, expedition.bridge(), piece % bench.pieces.size, 1, true)
        else return
    )
  }
}

test "any expedition is replayed exactly" (
  level: Level,
  number: ValleyNumber,
  moves: List<Move>,
  answer: CalendarYear?,
) {
  var expedition = Expedition(level, number, 2026)
  for move in moves { make(edit expedition, move) }
  if answer is some(year) { expedition.name_year(year) }
  expect json.decode<Logbook>(json.encode(Logbook.of(expedition))).replay() == expedition
  expect (expedition.truth() is none) == (answer is none)
}

test "a logbook with a move that's against the rules is refused" {
  fresh = Logbook.of(Expedition(:novice, 1, 2026))
  expect fresh.replay() is not none
  expect Logbook { ..fresh, starts: [1, 6, 22] }.replay() is none
  expect Logbook { ..fresh, starts: [0, 8, 22] }.replay() is not none
  expect Logbook { ..fresh, starts: [0, 9, 22] }.replay() is none
  expect Logbook { ..fresh, starts: [0, 15, 22] }.replay() is none
  expect Logbook { ..fresh, starts: [] }.replay() is none
  expect Logbook { ..fresh, drilled: [Spot { side: :west, top: 9000 }] }.replay() is none
}

test "a logbook carries on from another unless the puzzle changed, or a core or the try came back" {
  fresh = Logbook.of(Expedition(:novice, 1, 2026))
  drilled = Logbook { ..fresh, drilled: [Spot { side: :east, top: 5 }] }
  named = Logbook { ..drilled, answer: 2000 }
  expect drilled.carries_on(fresh) and named.carries_on(drilled) and named.carries_on(named)
  expect not fresh.carries_on(drilled) and not drilled.carries_on(named)
  expect not Logbook { ..fresh, level: :expert }.carries_on(fresh)
  expect not Logbook { ..fresh, number: 2 }.carries_on(fresh)
  expect not Logbook { ..fresh, this_year: 2027 }.carries_on(fresh)
}

test "no logbook makes a replay panic" (logbook: Logbook) { _ = logbook.replay() }
