// How an expedition went.
import ./expedition { Expedition, the_bridge_shows_true_years }

pub table Rating | stars: Size {
  wrong          | 0
  guessed        | 1
  bridged        | 2
  thrifty        | 3
}

// Par is set with the dates in hand, so a player gets one core more.
pub const allowance = 1

pub data Verdict { rating: Rating, answer: Int, sled_year: Int, cores: Int, par: Int }

// A star for the right year, another for a bridge, and a third for no more than one core over par.
spec fn stars_earned(expedition: Expedition) -> Int {
  if expedition.answer != expedition.sled_year() { return 0 }
  if not is_bridged(expedition) { return 1 }
  if expedition.bench.spots.size - 2 <= expedition.par + 1 { 3 } else { 2 }
}

// Whether the sled's piece is tied, as the player left the bench.
spec fn is_bridged(expedition: Expedition) -> Bool {
  any i, placed in expedition.bench.pieces {
    expedition.bridge().is_tied[i] and any stripe in placed.piece.stripes { stripe.has_sled }
  }
}

pub fn Verdict.of(expedition: Expedition) -> Verdict? {
  claim (result is none) == (expedition.answer is none)
  claim if result is some(verdict) {
    verdict.sled_year == expedition.sled_year()
      and verdict.answer == expedition.answer
      and verdict.cores == expedition.bench.spots.size - 2
      and verdict.par == expedition.par
      and verdict.rating.stars == stars_earned(expedition)
  }

  answer = try expedition.answer
  sled_year = (try expedition.truth()).sled_year
  cores = expedition.cores_drilled()
  rating = rate(
    answer == sled_year,
    expedition.bridge().sled_column is not none,
    cores <= expedition.par + allowance,
  )
  Verdict { rating, answer, sled_year, cores, par: expedition.par }
}

table rate(is_right: Bool, is_bridged: Bool, is_thrifty: Bool) -> Rating {
  false | _     | _     => :wrong
  true  | false | _     => :guessed
  true  | true  | false => :bridged
  true  | true  | true  => :thrifty
}

// A player who names the year that the bridge shows is never told that it's wrong.
pub proof fn trusting_the_bridge_pays(expedition: Expedition, column: Int, verdict: Verdict) {
  require expedition.bridge().sled_column == column
  require expedition.answer == expedition.year_of(column)
  require Verdict.of(expedition) == verdict
  claim verdict.rating.stars >= 2

  the_bridge_shows_true_years(expedition)
}
