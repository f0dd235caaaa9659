import ./history { Year }

fn is_missing_years_on_both_sides(valley: Valley) -> Bool {
  Side.all.all(
    side => valley.glacier(side).layers.count(layer => layer.age < valley.sled_age)
      < valley.sled_age
  )
}

test "each glacier is missing some years above the sled" (level: Level, number: ValleyNumber) {
  expect is_missing_years_on_both_sides(Valley(level, number))
}

test "even the shallowest valleys have room for a melt on each side" {
  for number in 1..=300 {
    expect is_missing_years_on_both_sides(Valley(:novice, number))
  }
}

test "no crust hides more than three years" (level: Level, number: ValleyNumber) {
  valley = Valley(level, number)
  for side in Side.all {
    layers = valley.glacier(side).layers
    for i in 1..layers.size { expect layers[i].age - layers[i - 1].age - 1 <= 3 }
  }
}

test "there's one sled" (level: Level, number: ValleyNumber) {
  valley = Valley(level, number)
  expect (valley.west.stripes() + valley.east.stripes()).count(stripe => stripe.has_sled) == 1
}

test "a valley's number always gives the same valley" {
  expect Valley(:skilled, 7) == Valley(:skilled, 7)
  expect Valley(:skilled, 7) != Valley(:skilled, 8)
}

// First season's valley 1, but with two thin years where it has one heavy one, at age 17. That's
// between the two opening cores, and it makes the sled a year older.
pub fn older_twin() -> Valley {
  valley = Valley(:novice, 1)
  years = valley.history.years
  var weather = History()
  for year in years[..17]
      + [Year { snowfall: :middling }, Year { snowfall: :scant }]
      + years[18..] {
    expect weather.add(year)
  }

  Valley {
    history: weather,
    west: glacier.with_year_split(valley.west, 17, 9),
    east: glacier.with_year_split(valley.east, 17, 9),
    sled_side: valley.sled_side,
    sled_age: valley.sled_age + 1,
  }
}
