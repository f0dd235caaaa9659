// Drilling. A core breaks at each melt crust, and so comes up in pieces.
import ./stripe { Stripe }
import ./summers { Side }

// The drill's barrel is ten meters long, and it can start at every half meter.
pub const barrel = 100
pub const depth_step = 5

// Where a core is taken, by the depth of its top.
pub data Spot { side: Side, top: Int } where 0 <= top <= 10_000

pub fn Spot.bottom(self) -> Int { @top + barrel }

// A layer that's cut through by either end of the barrel crumbles away.
pub fn Spot.takes(self, stripe: Stripe) -> Bool {
  @top <= stripe.top and stripe.bottom() <= @bottom()
}

// An unbroken run of stripes, from the top down.
pub type Piece { pub readonly stripes: List<Stripe> }
  claim @stripes.size > 0
  claim every i in 1..@stripes.size { @stripes[i].follows(@stripes[i - 1]) }

pub fn Piece.new(top_stripe: Stripe) -> Piece { Piece { stripes: [top_stripe] } }

// Adds a stripe at the bottom, unless there's a break before it.
pub fn Piece.add(edit self, stripe: Stripe) -> Bool {
  if not stripe.follows(@stripes[@stripes.size - 1]) { return false }
  @stripes.push(stripe)
  true
}

pub fn Piece.size(self) -> Size { @stripes.size }
pub fn Piece.top(self) -> Int { @stripes[0].top }
pub fn Piece.bottom(self) -> Int { @stripes[@stripes.size - 1].bottom() }
pub fn Piece.is_from_surface(self) -> Bool { @top() == 0 }

spec fn joined(pieces: [Piece]) -> [Stripe] { pieces.flat_map(piece => piece.stripes) }

spec fn in_barrel(stripes: [Stripe], spot: Spot) -> [Stripe] {
  stripes.filter(it => spot.top <= it.top and it.top + it.thickness <= spot.top + 100)
}

// Gives the core at this spot of a glacier that has these stripes.
pub fn cut(stripes: [Stripe], spot: Spot) -> List<Piece> {
  claim every piece in result {
    every stripe in piece.stripes { stripes.has(stripe) }
  }

  // It has every whole layer in the barrel and no other, from the top down.
  claim joined(result) == in_barrel(stripes, spot)

  // It's only broken where there's a sign of melting.
  claim every i in 1..result.size {
    not result[i].stripes[0].follows(result[i - 1].stripes[result[i - 1].size() - 1])
  }

  var pieces = List<Piece>()
  for done, stripe in stripes {
    invariant joined(pieces) == in_barrel(stripes[..done], spot)

    if not spot.takes(stripe) { continue }
    if pieces.is_empty() or not pieces[pieces.size - 1].add(stripe) { pieces.push(Piece(stripe)) }
  }

  pieces
}

// Writes a depth as meters, such as "4.5" or "12".
pub fn meters(depth: Int) -> Text {
  if depth % 10 == 0 { "{depth / 10}" } else { "{depth / 10}.{depth % 10}" }
}
