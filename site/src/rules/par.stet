// A drilling plan made with full knowledge of the dates. Its length is the valley's par.
import ./bench { Placed }
import ./bridge { Bridge }
import ./core { Spot }
import ./dating { true_age }
import ./valley { Valley }

data Candidate { spot: Spot, pieces: List<Placed> }

// A core with each of its pieces at its true age.
fn dated_core(valley: Valley, spot: Spot) -> Candidate {
  var pieces = List<Placed>()
  for piece in core.cut(valley.glacier(spot.side).stripes(), spot) {
    pieces.push(Placed { core: 0, start: true_age(valley, spot.side, piece), piece })
  }

  Candidate { spot, pieces }
}

fn progress(bridge: Bridge) -> (Bool, Int) { (bridge.sled_column is not none, bridge.length) }

// Gives cores that join the two opening ones, by always taking the one that gets furthest.
pub fn plan(valley: Valley) -> List<Spot> {
  spots = valley.survey(:west).spots() + valley.survey(:east).spots()
  candidates = spots.map(spot => dated_core(valley, spot))
  var pieces = valley.opening_spots().flat_map(spot => dated_core(valley, spot).pieces)
  var chosen = List<Spot>()
  loop {
    bridge = Bridge.of(pieces)
    if bridge.sled_column is not none { return chosen }

    best = candidates
        .filter(it => it.pieces.any(placed => placed.covers(bridge.length - 1)))
        .max_by(it => progress(Bridge.of(copy pieces + it.pieces)))
      else panic("no core reaches the bridge's end")
    pieces.extend(best.pieces)
    chosen.push(best.spot)
    if chosen.size > valley.sled_age { panic("this valley can't be bridged") }
  }
}
