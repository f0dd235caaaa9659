// The weather that both glaciers recorded. A year's age is its place in the list, so the newest
// year has age 0.
import random { Rng }
import ./dice
import ./stripe { Ash, Stripe, Thickness, drift, telling_run }

pub table Snowfall | thickness: Thickness {
  scant            | 2
  light            | 5
  middling         | 8
  heavy            | 11
  huge             | 14
}

pub data Year { snowfall: Snowfall, ash: Ash? = none }

// Whether this year could have left that stripe.
pub fn Year.could_leave(self, stripe: Stripe) -> Bool {
  0 <= stripe.thickness - @snowfall.thickness <= drift and stripe.ash == @ash
}

// Drift never hides a match, and never fakes one.
pub proof fn stripes_match_when_their_years_do(
  a: Year,
  left_by_a: Stripe,
  b: Year,
  left_by_b: Stripe,
) {
  require a.could_leave(left_by_a) and b.could_leave(left_by_b)
  claim left_by_a.matches(left_by_b) == (a == b)
}

// Whether the years that end at two ages could be taken for each other: both have the same ash, or
// both end the same run of snowfalls.
fn could_be_confused(years: [Year], newer: Int, older: Int) -> Bool {
  require 0 <= newer < older < years.size

  if years[newer].ash is not none and years[newer].ash == years[older].ash { return true }
  if newer < telling_run - 1 { return false }
  for back in 0..telling_run {
    if years[newer - back].snowfall != years[older - back].snowfall { return false }
  }

  true
}

// History never repeats itself, which is what makes a match worth trusting.
pub type History { pub readonly years: List<Year> }
  claim every older in 0..@years.size {
    every newer in 0..older { not could_be_confused(@years, newer, older) }
  }

pub proof fn a_run_comes_once(history: History, a: Int, b: Int) {
  require 0 <= a <= history.years.size - telling_run and 0 <= b <= history.years.size - telling_run
  require every i in 0..telling_run { history.years[a + i] == history.years[b + i] }
  claim a == b

  if a != b {
    prove could_be_confused(history.years, min(a, b) + telling_run - 1, max(a, b) + telling_run - 1)
  }
}

pub proof fn an_ash_falls_once(history: History, a: Int, b: Int) {
  require 0 <= a < history.years.size and 0 <= b < history.years.size
  require history.years[a] == history.years[b]
  claim history.years[a].ash is none or a == b

  if a != b {
    prove not could_be_confused(history.years, min(a, b), max(a, b))
  }
}

pub fn History.new() -> History { History { years: [] } }

// Adds an older year, unless that would repeat history.
pub fn History.add(edit self, year: Year) -> Bool {
  claim @years == if result { old @years + [year] } else { old @years }

  longer = @years + [year]
  for newer in 0..@years.size {
    if could_be_confused(longer, newer, @years.size) { return false }
  }

  @years = longer
  true
}

pub fn invent(length: Size, edit rng: Rng) -> History {
  claim result.years.size == length

  eruptions = plan_eruptions(length, edit rng)
  var history = History()
  while history.years.size < length {
    age = history.years.size
    snowfall = pick_snowfall(after: history.years.last()?.snowfall, edit rng)
    if not history.add(Year { snowfall, ash: eruptions.get(age) }) {
      // Every snowfall might be refused here, so take a step back before trying again.
      _ = history.years.pop()
    }
  }

  history
}

// Neighboring years always differ, which gives the stripes a pattern that's easy to see.
fn pick_snowfall(after: Snowfall?, edit rng: Rng) -> Snowfall {
  choices = Snowfall.all.filter(snowfall => snowfall != after)
  choices[rng.below(choices.size)]
}

// Gives the ash that fell at each age. There's an eruption every ten years or so.
fn plan_eruptions(length: Size, edit rng: Rng) -> Map<Int, Ash> {
  var eruptions = Map<Int, Ash>()
  var age = dice.between(4, 8, edit rng)
  for ash in rng.sample(Ash.all, Ash.all.size) {
    if age < length { eruptions[age] = ash }
    age += dice.between(8, 13, edit rng)
  }

  eruptions
}
