import random

const years = [
  Year { snowfall: :light },
  Year { snowfall: :huge, ash: :rust },
  Year { snowfall: :scant },
  Year { snowfall: :heavy },
  Year { snowfall: :middling, ash: :soot },
]

test "melted years leave nothing but a crust, and a thaw leaves a crust too" {
  var rng = random.new(1)
  glacier = form(years, [:kept, :melted, :melted, :kept, :thawed], 3, edit rng)
  stripes = glacier.stripes()
  expect glacier.layers.map(layer => layer.age) == [0, 3, 4]
  expect stripes.map(stripe => stripe.is_under_crust) == [false, true, true]
  expect stripes.map(stripe => stripe.ash) == [none, none, some(:soot)]
  expect stripes.map(stripe => stripe.has_sled) == [false, true, false]
  expect stripes.map(stripe => stripe.top) == [0, stripes[0].bottom(), stripes[1].bottom()]
}

// The glacier with one year's layer split in two, so that all the ice below is a year older.
pub fn with_year_split(glacier: Glacier, age: Int, upper_thickness: Int) -> Glacier {
  var layers = List<Layer>()
  for layer in glacier.layers {
    if layer.age != age {
      layers.push(Layer { ..layer, age: if layer.age > age { layer.age + 1 } else { layer.age } })
      continue
    }

    upper = Stripe { ..layer.stripe, thickness: upper_thickness }
    lower = Stripe { top: upper.bottom(), thickness: layer.stripe.thickness - upper_thickness }
    layers.extend([Layer { age, stripe: upper }, Layer { age: age + 1, stripe: lower }])
  }

  Glacier { layers }
}
