// How an expedition went.
import ./expedition { Expedition }

pub table Rating | stars: Size {
  wrong          | 0
  guessed        | 1
  bridged        | 2
  thrifty        | 3
}

// Par is set with the dates in hand, so a player gets one core more.
pub const allowance = 1

pub data Verdict { rating: Rating, answer: Int, sled_year: Int, cores: Int, par: Int }

pub fn Verdict.of(expedition: Expedition) -> Verdict? {
  answer = try expedition.answer
  sled_year = (try expedition.truth()).sled_year
  cores = expedition.cores_drilled()
  rating = rate(
    answer == sled_year,
    expedition.bridge().sled_column is not none,
    cores <= expedition.par + allowance,
  )
  Verdict { rating, answer, sled_year, cores, par: expedition.par }
}

table rate(is_right: Bool, is_bridged: Bool, is_thrifty: Bool) -> Rating {
  false | _     | _     => :wrong
  true  | false | _     => :guessed
  true  | true  | false => :bridged
  true  | true  | true  => :thrifty
}
