// The hidden truth of one puzzle: two glaciers, the weather that made them, and the sled's age.
import random
import ./core { Spot }
import ./dice
import ./glacier { Glacier }
import ./history { History }
import ./level { Level }
import ./summers { Side }
import ./survey { Survey }

pub type ValleyNumber = Int where 1 <= it <= 9999, "Pick a number from 1 to 9999."

pub type Valley {
  pub readonly history: History,
  pub readonly west: Glacier,
  pub readonly east: Glacier,
  pub readonly sled_side: Side,
  pub readonly sled_age: Int,
}
  // Every layer belongs to one year of the same history.
  claim @west.records(@history.years, @sled_age) and @east.records(@history.years, @sled_age)
  // Each year back to the sled survives in at least one glacier.
  claim every age in 0..=@sled_age { @west.has_year(age) or @east.has_year(age) }
  // Of any four years in a row, both glaciers have one. So a gap of three is always enough.
  claim every first in 0..@history.years.size - 3 {
    any age in first..first + 4 { @west.has_year(age) and @east.has_year(age) }
  }
  // The sled is there to be found.
  claim @glacier(@sled_side).layers.any(layer => layer.stripe.has_sled)

pub fn Valley.glacier(self, side: Side) -> read Glacier {
  if side == :west { @west } else { @east }
}

pub fn Valley.survey(self, side: Side) -> Survey { Survey.of(side, @glacier(side).stripes()) }

// An expedition begins with two cores: one from the surface, and the one that struck the sled.
pub fn Valley.opening_spots(self) -> List<Spot> {
  at_sled = @survey(@sled_side).sled_spot() else panic("the sled is missing")
  [Spot { side: @sled_side.other(), top: 0 }, at_sled]
}

// The same level and number always give the same valley, so a friend can try it too.
pub fn Valley.new(level: Level, number: ValleyNumber) -> Valley {
  claim result.history.years.size == level.years

  var rng = random.stream(number, Int(level))
  weather = history.invent(level.years, edit rng)
  sled_age = level.years - dice.between(3, 9, edit rng)
  sled_side: Side = if dice.chance(0.5, edit rng) { :west } else { :east }
  plan = summers.plan(level.years, sled_age, edit rng)

  west_fates = plan.map(summer => summer.fate_on(:west))
  east_fates = plan.map(summer => summer.fate_on(:east))
  west = glacier.form(
    weather.years,
    west_fates,
    if sled_side == :west { sled_age } else { none },
    edit rng,
  )
  east = glacier.form(
    weather.years,
    east_fates,
    if sled_side == :east { sled_age } else { none },
    edit rng,
  )
  Valley { history: weather, west, east, sled_side, sled_age }
}
