// One game, from the first core to the answer. The valley is private, so until the answer is in,
// the rest of the page can only see the bench and the radar survey.
import ./bench { Bench }
import ./bench_proofs { laid }
import ./bridge { Bridge }
import ./core { Piece, Spot }
import ./dating { a_bridge_never_lies, a_tie_never_lies, belongs_at, true_age, was_cut_at }
import ./level { Level }
import ./links { are_linked }
import ./par
import ./summers { Side }
import ./survey { Survey }
import ./valley { Valley, ValleyNumber }

// The places of the two opening cores on the bench.
pub const surface_core = 0
pub const sled_core = 1
pub const opening_cores = 2

pub type CalendarYear = Int where 1000 <= it <= 9999, "Write a year with four digits."

pub type Refusal = is_over | no_cores_left | already_drilled | out_of_reach

pub type Expedition {
  pub readonly level: Level,
  pub readonly number: ValleyNumber,
  // The calendar year of the snow at the surface.
  pub readonly this_year: CalendarYear,
  pub readonly par: Size,
  pub readonly bench: Bench,
  pub readonly answer: CalendarYear?,
  valley: Valley,
  true_starts: List<Int>,
}
  claim @true_starts.size == @bench.ice().size
  claim every i, piece in @bench.ice() { belongs_at(@valley, piece, @true_starts[i]) }
  // Each piece's true years are those of the very layers that the drill took.
  claim every i, placed in @bench.pieces {
    was_cut_at(@valley, @bench.spots[placed.core].side, placed.piece, @true_starts[i])
  }
  // No more cores are drilled than the level allows, and no hole is drilled twice.
  claim @bench.spots.size <= 2 + @par + @level.spare_cores
  claim every later in 0..@bench.spots.size {
    every earlier in 0..later { @bench.spots[earlier] != @bench.spots[later] }
  }
  // Nothing at all changes once a year is named.
  claim every method { old @answer is none or identical(self, old self) }
  // Until then, the puzzle stays the same one, and a core that's been drilled stays spent.
  claim every method {
    (@level, @number, @this_year, @par) == (old @level, old @number, old @this_year, old @par)
      and @valley == old @valley
      and @bench.spots.starts_with(old @bench.spots)
  }

pub fn Expedition.new(level: Level, number: ValleyNumber, this_year: CalendarYear) -> Expedition {
  claim (result.level, result.number, result.this_year) == (level, number, this_year)
  claim result.answer is none and result.cores_left() == result.par + level.spare_cores

  valley = Valley(level, number)
  spots = valley.opening_spots()
  var expedition = Expedition {
    level,
    number,
    this_year,
    par: par.plan(valley).size,
    bench: Bench(level.years),
    answer: none,
    valley,
    true_starts: [],
  }

  // The sled's core waits at the far end of the bench, which gives nothing away.
  for spot in spots { expedition.bring_up(spot, level.years) }
  expedition
}

// The core that the drill would bring up at a spot. Only a claim can ask for it.
pub spec fn Expedition.core_at(self, spot: Spot) -> [Piece] {
  core.cut(@valley.glacier(spot.side).stripes(), spot)
}

fn Expedition.bring_up(edit self, spot: Spot, column: Int) {
  proved require not @is_over() and @cores_left() > 0 and not @bench.spots.has(spot)

  // What reaches the bench is cut from the stripes alone, with their ages left behind.
  claim @bench.ice() == old @bench.ice() + core.cut(@valley.glacier(spot.side).stripes(), spot)
  claim @bench == laid(old @bench, spot, old @core_at(spot), column)
  claim @bench.pieces.starts_with(old @bench.pieces)
  claim @true_starts.starts_with(old @true_starts)
  claim every i in (old @bench.pieces.size)..@bench.pieces.size {
    was_cut_at(@valley, spot.side, @bench.pieces[i].piece, @true_starts[i])
  }

  pieces = core.cut(@valley.glacier(spot.side).stripes(), spot)
  var ages = List<Int>()
  for piece in pieces { ages.push(true_age(@valley, spot.side, piece)) }
  @bench.lay(spot, pieces, column)
  @true_starts.extend(ages)
}

pub fn Expedition.survey(self, side: Side) -> Survey {
  claim result == Survey.of(side, @valley.glacier(side).stripes())

  @valley.survey(side)
}

pub fn Expedition.surveys(self) -> List<Survey> { Side.all.map(side => @survey(side)) }
pub fn Expedition.bridge(self) -> Bridge { Bridge.of(@bench.pieces) }
pub fn Expedition.is_over(self) -> Bool { @answer is not none }
pub fn Expedition.year_of(self, column: Int) -> Int { @this_year - column }

pub fn Expedition.core_limit(self) -> Int { @par + @level.spare_cores }
pub fn Expedition.cores_drilled(self) -> Int { @bench.spots.size - opening_cores }
pub fn Expedition.cores_left(self) -> Int { @core_limit() - @cores_drilled() }

// Why a core can't be taken at this spot, or none if it can.
pub fn Expedition.refusal_at(self, spot: Spot) -> Refusal? {
  claim (result is none)
    == (@answer is none
      and @bench.spots.size < 2 + @par + @level.spare_cores
      and not @bench.spots.has(spot)
      and @survey(spot.side).spots().has(spot))

  if @is_over() { return :is_over }
  if @cores_left() <= 0 { return :no_cores_left }
  if @bench.spots.has(spot) { return :already_drilled }
  if not @survey(spot.side).spots().has(spot) { return :out_of_reach }
  none
}

// The new core is laid just past the bridge's end, and not where it belongs.
pub fn Expedition.drill(edit self, spot: Spot) -> Bool {
  claim result == (old @refusal_at(spot) is none)
  claim if result { @bench.spots == old @bench.spots + [spot] } else { identical(self, old self) }
  claim @bench.pieces.starts_with(old @bench.pieces) and @answer == old @answer
  claim if result {
    @bench == laid(old @bench, spot, old @core_at(spot), old @bridge().length)
  }

  if @refusal_at(spot) is not none { return false }
  @bring_up(spot, @bridge().length)
  true
}

pub fn Expedition.arrange(edit self, starts: [Int]) -> Bool {
  claim if result { @bench.starts() == starts } else { identical(self, old self) }
  claim @bench.spots == old @bench.spots and @answer == old @answer

  not @is_over() and @bench.arrange(starts)
}

// There's only one try.
pub fn Expedition.name_year(edit self, year: CalendarYear) {
  claim @answer == (old @answer else year) and @bench == old @bench

  if not @is_over() { @answer = year }
}

// The calendar year of the layer that holds the sled. Only a claim can ask for it.
pub spec fn Expedition.sled_year(self) -> Int { @this_year - @valley.sled_age }

// `bench` has the player's cores at their true years.
pub data Truth { valley: Valley, bench: Bench, sled_year: Int }

pub fn Expedition.truth(self) -> Truth? {
  claim (result is none) == (@answer is none)
  claim if result is some(truth) {
    truth.sled_year == @sled_year()
      and truth.valley == @valley
      and truth.bench.ice() == @bench.ice()
      and truth.bench.starts() == @true_starts
  }

  if not @is_over() { return none }
  var bench = @bench
  if not bench.arrange(@true_starts) { panic("the true years break a rule of the bench") }
  Truth { valley: @valley, bench, sled_year: @year_of(@valley.sled_age) }
}

// Whatever has been drilled and however it's laid out, the player is never shown a false date.
pub proof fn the_bridge_shows_true_years(expedition: Expedition) {
  spec shown = expedition.bridge()
  claim every i, placed in expedition.bench.pieces {
    if shown.is_tied[i] { placed.start == expedition.true_starts[i] }
  }

  claim shown.sled_column is none or shown.sled_column == expedition.valley.sled_age
  claim if shown.sled_column is some(column) {
    expedition.year_of(column) == expedition.sled_year()
  }

  a_bridge_never_lies(expedition.valley, expedition.bench.pieces, expedition.true_starts)
}

// With the cores at their true years, the sled is at its own in each core that has it.
pub proof fn the_truth_shows_the_sled(expedition: Expedition, shown: Bench) {
  require expedition.truth()?.bench == shown
  claim every placed in shown.pieces {
    if placed.sled_column() is some(column) { expedition.year_of(column) == expedition.sled_year() }
  }
}

// Wherever they lie, linked pieces are their true number of years apart.
pub proof fn a_link_has_the_true_distance(expedition: Expedition, shown: Bridge, a: Int, b: Int) {
  require shown == expedition.bridge()
  require 0 <= a < expedition.bench.pieces.size and 0 <= b < expedition.bench.pieces.size
  require are_linked(expedition.bench, shown, a, b)
  claim expedition.bench.pieces[b].start - expedition.bench.pieces[a].start
    == expedition.true_starts[b] - expedition.true_starts[a]

  pieces = expedition.bench.pieces
  ages = expedition.true_starts
  a_tie_never_lies(expedition.valley, pieces[a], ages[a], pieces[b], ages[b])
}

// A player who has put a core where it belongs is never told that it clashes.
pub proof fn a_true_place_scores_in_full(expedition: Expedition, shown: Bridge, core: Int) {
  require shown == expedition.bridge()
  require every i, placed in expedition.bench.pieces {
    placed.core != core or placed.start == expedition.true_starts[i]
  }

  claim every it in shown.compare(expedition.bench, core) { it.is_match }

  the_bridge_shows_true_years(expedition)
  pieces = expedition.bench.pieces
  prove every i, placed in pieces {
    if placed.core == core or shown.is_tied[i] {
      every column in placed.start..placed.end() {
        expedition.valley.history.years[column].could_leave(placed.stripe_in(column))
      }
    }
  }
}
