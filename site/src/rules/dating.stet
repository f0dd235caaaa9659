// Where a piece of ice really belongs, and the proof that a bridge can't put it anywhere else.
import ./bench { Placed }
import ./bridge { find_sled, find_tied, ties }
import ./core { Piece }
import ./history
import ./stripe { Stripe, telling_run }
import ./summers { Side }
import ./valley { Valley }

spec fn could_be_from(valley: Valley, stripe: Stripe, age: Int) -> Bool {
  0 <= age < valley.history.years.size
    and valley.history.years[age].could_leave(stripe)
    and (not stripe.has_sled or age == valley.sled_age)
}

// Whether a piece's stripes are from the run of years that begins at this age.
pub spec fn belongs_at(valley: Valley, piece: Piece, age: Int) -> Bool {
  (not piece.is_from_surface() or age == 0)
    and every i, stripe in piece.stripes { could_be_from(valley, stripe, age + i) }
}

// Whether a piece's stripes are this glacier's own layers, of the years that begin at this age. A
// short piece may look like several runs of years, but it was cut from just one.
pub spec fn was_cut_at(valley: Valley, side: Side, piece: Piece, age: Int) -> Bool {
  every i, stripe in piece.stripes {
    any layer in valley.glacier(side).layers { layer.stripe == stripe and layer.age == age + i }
  }
}

// The true age of a piece's top stripe.
pub fn true_age(valley: Valley, side: Side, piece: Piece) -> Int {
  proved require every stripe in piece.stripes { valley.glacier(side).stripes().has(stripe) }
  claim belongs_at(valley, piece, result) and was_cut_at(valley, side, piece, result)

  layers = valley.glacier(side).layers
  top = layers.first_where(layer => layer.stripe == piece.stripes[0])
    else panic("it isn't this glacier's ice")
  prove every i in 0..piece.size() {
    any layer in layers {
      layer.stripe == piece.stripes[i] and layer.age == top.age + i
    }
  }

  top.age
}

// Two pieces that tie are their true number of years apart, or history would have repeated itself.
pub proof fn a_tie_never_lies(valley: Valley, a: Placed, a_age: Int, b: Placed, b_age: Int) {
  require belongs_at(valley, a.piece, a_age) and belongs_at(valley, b.piece, b_age)
  require ties(a, b)
  claim b.start - a.start == b_age - a_age

  years = valley.history.years
  from = max(a.start, b.start)
  to = min(a.end(), b.end())
  a_error = a_age - a.start
  b_error = b_age - b.start

  // Wherever the two overlap, the years that their stripes are really from are just alike.
  prove every column in from..to {
    0 <= column + a_error < years.size
      and 0 <= column + b_error < years.size
      and years[column + a_error] == years[column + b_error]
      and years[column + a_error].ash == a.piece.stripes[column - a.start].ash
  } by {
    prove a.stripe_in(column).matches(b.stripe_in(column))
  }

  if to - from >= telling_run {
    history.a_run_comes_once(valley.history, to - telling_run + a_error, to - telling_run + b_error)
  } else {
    prove every column in from..to {
      years[column + a_error].ash is none or a_error == b_error
    } by {
      history.an_ash_falls_once(valley.history, column + a_error, column + b_error)
    }
  }
}

// Every piece of a bridge lies at its true age, and so does the sled if the bridge reaches it.
pub proof fn a_bridge_never_lies(valley: Valley, pieces: [Placed], ages: [Int]) {
  require ages.size == pieces.size
  require every i, placed in pieces { belongs_at(valley, placed.piece, ages[i]) }
  require every placed in pieces { placed.start == 0 or not placed.piece.is_from_surface() }
  claim every piece in find_tied(pieces) { pieces[piece].start == ages[piece] }
  claim find_sled(pieces) is none or find_sled(pieces) == valley.sled_age

  // Each tied piece is right because the earlier one that it ties to is.
  tied = find_tied(pieces)
  prove every n in 0..tied.size { pieces[tied[n]].start == ages[tied[n]] } by {
    prove every m in 0..n {
      if ties(pieces[tied[m]], pieces[tied[n]]) { pieces[tied[n]].start == ages[tied[n]] }
    } by {
      if ties(pieces[tied[m]], pieces[tied[n]]) {
        a_tie_never_lies(valley, pieces[tied[m]], ages[tied[m]], pieces[tied[n]], ages[tied[n]])
      }
    }
  }
}
