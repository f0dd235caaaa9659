// What's saved of an expedition: only the player's own moves, from which it's played again.
import json { Json }
import ./core { Spot }
import ./expedition { CalendarYear, Expedition, opening_cores }
import ./level { Level }
import ./valley { ValleyNumber }

pub data Logbook {
  level: Level,
  number: ValleyNumber,
  this_year: CalendarYear,
  drilled: List<Spot>,
  starts: List<Int>,
  answer: CalendarYear?,
}

Logbook is Json

pub fn Logbook.of(expedition: Expedition) -> Logbook {
  Logbook {
    level: expedition.level,
    number: expedition.number,
    this_year: expedition.this_year,
    drilled: expedition.bench.spots[opening_cores..],
    starts: expedition.bench.starts(),
    answer: expedition.answer,
  }
}

// Whether this could be the same expedition as an earlier one, some moves later.
pub fn Logbook.carries_on(self, earlier: Logbook) -> Bool {
  (@level, @number, @this_year) == (earlier.level, earlier.number, earlier.this_year)
    and @drilled.starts_with(earlier.drilled)
    and (earlier.answer is none or @answer == earlier.answer)
}

// It's none if the logbook has a move that the rules don't allow.
pub fn Logbook.replay(self) -> Expedition? {
  // A reload gives back neither a core nor the one try, and moves nothing.
  claim if result is some(expedition) { Logbook.of(expedition) == self }

  var expedition = Expedition(@level, @number, @this_year)
  for done, spot in @drilled {
    invariant expedition.bench.spots.size == opening_cores + done
      and expedition.bench.spots[opening_cores..] == @drilled[..done]

    if not expedition.drill(spot) { return none }
  }

  if not expedition.arrange(@starts) { return none }
  if @answer is some(year) { expedition.name_year(year) }
  expedition
}
