// One glacier's layers, each with the year that it really belongs to.
import random { Rng }
import ./dice
import ./history { Year }
import ./stripe { Stripe, drift }

// What the summer did to a year's snow on one glacier. A thaw leaves a crust but takes nothing.
pub type Fate = kept | thawed | melted

pub data Layer { age: Int, stripe: Stripe }

pub type Glacier { pub readonly layers: List<Layer> }
  // Deeper layers are always older, and no two layers share a year or a depth.
  claim every lower in 0..@layers.size {
    every upper in 0..lower {
      @layers[upper].stripe.bottom() <= @layers[lower].stripe.top
        and @layers[upper].age < @layers[lower].age
    }
  }
  // Each layer lies right on the next, and years only ever go missing at a crust.
  claim every i in 1..@layers.size { @layers[i].stripe.top == @layers[i - 1].stripe.bottom() }
  claim every i in 1..@layers.size {
    @layers[i].stripe.is_under_crust or @layers[i].age == @layers[i - 1].age + 1
  }
  claim every upper in @layers {
    every lower in @layers {
      if lower.stripe.follows(upper.stripe) { lower.age == upper.age + 1 }
    }
  }
  // The surface is the newest year.
  claim every layer in @layers {
    layer.stripe.top >= 0 and (layer.stripe.top == 0) == (layer.age == 0)
  }

pub fn Glacier.has_year(self, age: Int) -> Bool { @layers.any(layer => layer.age == age) }

// Whether every layer was left by its own year, and the sled is in no other year than its own.
pub spec fn Glacier.records(self, years: [Year], sled_age: Int) -> Bool {
  every layer in @layers {
    0 <= layer.age < years.size
      and years[layer.age].could_leave(layer.stripe)
      and (not layer.stripe.has_sled or layer.age == sled_age)
  }
}

// All that a drill could bring up.
pub fn Glacier.stripes(self) -> List<Stripe> { @layers.map(layer => layer.stripe) }

// Stacks up the years that didn't melt. `sled_age` is none for the glacier that has no sled.
pub fn form(years: [Year], fates: [Fate], sled_age: Int?, edit rng: Rng) -> Glacier {
  require fates.size == years.size and fates.first() == some(:kept)
  claim every age in 0..years.size { result.has_year(age) == (fates[age] != :melted) }
  claim every layer in result.layers {
    0 <= layer.age < years.size
      and years[layer.age].could_leave(layer.stripe)
      and layer.stripe.has_sled == (layer.age == sled_age)
  }

  var layers = List<Layer>(), top = 0
  for age, year in years {
    if fates[age] == :melted { continue }
    stripe = Stripe {
      top,
      thickness: year.snowfall.thickness + dice.between(0, drift, edit rng),
      ash: year.ash,
      is_under_crust: age > 0 and (fates[age] == :thawed or fates[age - 1] == :melted),
      has_sled: age == sled_age,
    }

    layers.push(Layer { age, stripe })
    top = stripe.bottom()
  }

  Glacier { layers }
}
