// Plans which summers melt which glacier, and when the sled was lost.
import random { Rng }
import ./dice
import ./glacier { Fate }
import ./stripe { telling_run }

// The most years that go missing at one crust.
pub const longest_melt = 3

pub table Side | title: Str {
  west         | "West"
  east         | "East"
}

pub fn Side.other(self) -> Side {
  if self == :west { :east } else { :west }
}

// A warm summer strikes one side of the ridge, so there's no way to write one that melts both.
pub type Summer = cool | thaws(Side) | melts(Side)

pub fn Summer.fate_on(self, side: Side) -> Fate {
  match self {
    :thaws(struck) if struck == side => :thawed
    :melts(struck) if struck == side => :melted
    else => :kept
  }
}

// Of any four summers in a row, one is cool.
pub spec fn has_no_long_spell(summers: [Summer]) -> Bool {
  every age in 3..summers.size {
    summers[age - 3] == :cool
      or summers[age - 2] == :cool
      or summers[age - 1] == :cool
      or summers[age] == :cool
  }
}

// Gives a summer for each age. Between warm spells, and just above the sled, both glaciers share
// enough unbroken years to be matched.
pub fn plan(length: Size, sled_age: Int, edit rng: Rng) -> List<Summer> {
  require telling_run <= sled_age < length
  claim result.size == length and result[0] == :cool and result[sled_age] == :cool
  claim has_no_long_spell(result)

  var summers = List.filled(length, Summer.cool)
  var side: Side = if dice.chance(0.5, edit rng) { :west } else { :east }
  var age = telling_run + dice.between(1, 2, edit rng)
  var spells = 0
  while age <= sled_age - telling_run {
    // A spell starts after a cool summer, so two can't run together.
    invariant every older in age - 1..length { summers[older] == :cool }

    // The first two spells always take years, one from each glacier.
    room = sled_age - telling_run + 1 - age
    lost = if spells < 2 or dice.chance(0.8, edit rng) {
      dice.between(1, min(longest_melt, room), edit rng)
    } else {
      0
    }

    if lost == 0 { summers[age] = :thaws(side) }
    for melted in age..age + lost { summers[melted] = :melts(side) }

    age += lost + telling_run + dice.between(0, 2, edit rng)
    if spells == 0 or dice.chance(0.8, edit rng) { side = side.other() }
    spells += 1
  }

  summers
}
