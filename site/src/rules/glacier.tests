import random

const years = [
  Year { snowfall: :light },
  Year { snowfall: :huge, ash: :rust },
  Year { snowfall: :scant },
  Year { snowfall: :heavy },
  Year { snowfall: :middling, ash: :soot },
]

test "melted years leave nothing but a crust, and a thaw leaves a crust too" {
  var rng = random.new(1)
  glacier = form(years, [:kept, :melted, :melted, :kept, :thawed], 3, edit rng)
  stripes = glacier.stripes()
  expect glacier.layers.map(layer => layer.age) == [0, 3, 4]
  expect stripes.map(stripe => stripe.is_under_crust) == [false, true, true]
  expect stripes.map(stripe => stripe.ash) == [none, none, some(:soot)]
  expect stripes.map(stripe => stripe.has_sled) == [false, true, false]
  expect stripes.map(stripe => stripe.top) == [0, stripes[0].bottom(), stripes[1].bottom()]
}
