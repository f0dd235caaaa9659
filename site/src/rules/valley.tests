fn is_missing_years_on_both_sides(valley: Valley) -> Bool {
  Side.all.all(
    side => valley.glacier(side).layers.count(layer => layer.age < valley.sled_age)
      < valley.sled_age
  )
}

test "each glacier is missing some years above the sled" (level: Level, number: ValleyNumber) {
  expect is_missing_years_on_both_sides(Valley(level, number))
}

test "even the shallowest valleys have room for a melt on each side" {
  for number in 1..=300 {
    expect is_missing_years_on_both_sides(Valley(:novice, number))
  }
}

test "no crust hides more than three years" (level: Level, number: ValleyNumber) {
  valley = Valley(level, number)
  for side in Side.all {
    layers = valley.glacier(side).layers
    for i in 1..layers.size { expect layers[i].age - layers[i - 1].age - 1 <= 3 }
  }
}

test "there's one sled" (level: Level, number: ValleyNumber) {
  valley = Valley(level, number)
  expect (valley.west.stripes() + valley.east.stripes()).count(stripe => stripe.has_sled) == 1
}

test "a valley's number always gives the same valley" {
  expect Valley(:skilled, 7) == Valley(:skilled, 7)
  expect Valley(:skilled, 7) != Valley(:skilled, 8)
}
