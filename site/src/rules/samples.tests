// Ice for tests, written as text.
import ./bench { Bench }
import ./core { Piece, Spot }
import ./stripe { Ash, Stripe }

// Reads stripes such as "5 14r |2 8*". A number is a thickness, "|" is a crust above it, "r" and
// "v" are rust and violet ash, and "*" is the sled.
pub fn ice(text: Str, top: Int = 0) -> List<Stripe> {
  var stripes = List<Stripe>(), depth = top
  for word in text.words() {
    digits = word.replace("|", "").replace("r", "").replace("v", "").replace("*", "")
    thickness = digits.to_int() else panic("no thickness in {word}")
    ash: Ash? = if word.has('r') { :rust } else if word.has('v') { :violet } else { none }
    stripes.push(Stripe {
      top: depth,
      thickness,
      ash,
      is_under_crust: word.has('|'),
      has_sled: word.has('*'),
    })

    depth += thickness
  }

  stripes
}

// The pieces of a core whose first stripe is at this depth.
pub fn core_of(text: Str, top: Int = 0) -> List<Piece> {
  core.cut(ice(text, top: top), Spot { side: :west, top })
}

// A bench of 20 columns. Each core is given by its stripes, its depth and its column.
pub fn bench_of(cores: [(Str, Int, Int)]) -> Bench {
  var bench = Bench(20)
  for (text, top, column) in cores {
    bench.lay(Spot { side: :west, top }, core_of(text, top: top), column)
  }

  bench
}
