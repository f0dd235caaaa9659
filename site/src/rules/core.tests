import ./level { Level }
import ./samples { ice }
import ./valley { Valley, ValleyNumber }

fn thicknesses(pieces: [Piece]) -> List<List<Int>> {
  pieces.map(piece => piece.stripes.map(stripe => Int(stripe.thickness)))
}

// The stripes' tops are at 0, 5, 20, 22, 30, 44, 55, 70, 84, 95, 105 and 107.
const glacier = "5 15 2 |8 14 11 15 14 |11 10 2 8"

test "a core has the whole layers inside the barrel, and breaks at each crust" {
  expect thicknesses(cut(ice(glacier), Spot { side: :west, top: 0 }))
    == [[5, 15, 2], [8, 14, 11, 15, 14], [11]]
  expect thicknesses(cut(ice(glacier), Spot { side: :west, top: 5 }))
    == [[15, 2], [8, 14, 11, 15, 14], [11, 10]]
  expect thicknesses(cut(ice(glacier), Spot { side: :west, top: 25 }))
    == [[14, 11, 15, 14], [11, 10, 2, 8]]
}

test "a core loses no stripe, and keeps their order" (level: Level, number: ValleyNumber, top: u8) {
  stripes = Valley(level, number).west.stripes()
  pieces = cut(stripes, Spot { side: :west, top })
  expect pieces.flat_map(piece => piece.stripes)
    == stripes.filter(it => it.top >= top and it.bottom() <= Int(top) + 100)
}

expect meters(0) == "0" and meters(45) == "4.5" and meters(120) == "12"
