import random

fn history_of(snowfalls: [Snowfall]) -> History {
  var history = History()
  for snowfall in snowfalls { expect history.add(Year { snowfall }) }
  history
}

test "three snowfalls may come round again, but not four" {
  var history = history_of([:scant, :huge, :light, :heavy, :scant, :huge, :light])
  expect not history.add(Year { snowfall: :heavy })
  expect history.add(Year { snowfall: :middling })
}

test "no two years have the same ash" {
  var history = History()
  expect history.add(Year { snowfall: :scant, ash: :rust })
  expect not history.add(Year { snowfall: :huge, ash: :rust })
  expect history.add(Year { snowfall: :huge, ash: :soot })
}

test "an invented history has eruptions, and no two neighbors alike" (seed: u32) {
  var rng = random.new(seed)
  years = invent(56, edit rng).years
  expect years.size == 56
  expect years.count(year => year.ash is not none) >= 4
  for age in 1..56 { expect years[age].snowfall != years[age - 1].snowfall }
}
