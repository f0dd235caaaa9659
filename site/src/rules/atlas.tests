// The valleys as they were first published. A save holds only moves, and friends share a valley by
// its number, so none of this may ever change. If a test here fails, undo the change that made it
// fail, and don't write in the new answer.
import codec
import json
import sha256 { Sha256 }
import ./expedition { Expedition }
import ./glacier { Layer }
import ./level { Level }
import ./logbook { Logbook }
import ./summers { Side }
import ./valley { Valley }

// A layer as age:thickness, after a bar if it's under a crust. Then come its ash and the sled.
fn written(layer: Layer) -> Text {
  stripe = layer.stripe
  crust = if stripe.is_under_crust { "|" } else { "" }
  ash = if stripe.ash is some(ash) { "({ash.name})" } else { "" }
  "{crust}{layer.age}:{stripe.thickness}{ash}{if stripe.has_sled { "*" } else { "" }}"
}

fn ice_of(valley: Valley, side: Side) -> Text { valley.glacier(side).layers.map(written).join(" ") }

test "Old hand's valley 7 has the ice that it has always had" {
  valley = Valley(:skilled, 7)
  expect ice_of(valley, :west)
    == "0:14 1:6 2:15 3:8 4:14 5:5 6:14 7:11(rose) 8:5 9:8 10:5 11:8 12:12 "
      + "|14:6 15:14 16:8 17:3 18:14(soot) 19:5 20:9 21:3 "
      + "|25:6 26:15 27:12 28:3 29:11(rust) 30:9 31:5 32:9 33:6 34:3 35:5 36:12 37:14 38:6 "
      + "39:3(olive)* 40:11 41:5 42:11 43:8 44:15 45:5"
  expect ice_of(valley, :east)
    == "0:14 1:6 2:14 3:8 4:14 5:6 |8:5 9:8 10:6 11:9 12:12 13:3 14:6 15:15 16:9 17:2 "
      + "|18:15(soot) 19:6 20:8 21:2 22:12 23:15 24:11 25:6 26:15 27:11 28:3 29:12(rust) "
      + "|32:8 33:5 34:2 35:5 36:11 37:15 38:5 39:3(olive) 40:12 41:6 42:12 43:9 44:14 45:5"
}

// A hash of all that a save takes for granted about a level's valleys: their ice, the bench that
// they open with, their par and how many cores they allow.
fn fingerprint(level: Level) -> Text {
  var hash = Sha256()
  for number in 1..=9999 {
    valley = Valley(level, number)
    hash.add("{ice_of(valley, :west)}\n{ice_of(valley, :east)}\n")

    expedition = Expedition(level, number, 2026)
    bench = expedition.bench
    for spot in bench.spots { hash.add("{spot.side.name} {spot.top}\n") }
    for placed in bench.pieces { hash.add("{placed.start}..{placed.end()}\n") }
    hash.add("par {expedition.par} of {expedition.core_limit()}\n")
  }

  codec.hex(hash.digest())
}

test "every valley has the ice, the opening cores and the par that it has always had" {
  set_time_limit(5m)
  expect fingerprint(:novice) == "3af06e50be297ef358dc970e4c13cd22e11d1731ace93d3e65de648951c0138a"
  expect fingerprint(:skilled) == "d76baec461ad1bbd2be04c898b98610ebc982497c032ad164bb3495f7c0a6011"
  expect fingerprint(:expert) == "f2a8a73c237eebe733b3fbbe48df96492bb95a0bb531dbe4df98f19579c13260"
}

test "a game that was saved by the first version still has its bridge" {
  saved = `{"level":"expert","number":77,"this_year":2027,"drilled":[{"side":"west","top":55},`
    + `{"side":"east","top":70},{"side":"east","top":130},{"side":"west","top":150},`
    + `{"side":"east","top":190},{"side":"east","top":240},{"side":"west","top":245},`
    + `{"side":"east","top":295},{"side":"west","top":320}],`
    + `"starts":[0,43,44,6,14,10,17,26,18,21,26,31,38,33,38,44,40]}`
  expedition = json.decode<Logbook>(saved).replay() else panic("the save was refused")
  expect expedition.bridge().sled_column == 53
}
