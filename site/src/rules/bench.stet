// The workbench, where the player lays cores out along a ruler with one column for each year.
// Column 0 is the newest year.
import ./core { Piece, Spot }
import ./stripe { Stripe }
import ./summers { longest_melt }

// A piece on the bench. `core` is its core's place in `Bench.spots`, and `start` is the column of
// its top stripe.
pub data Placed { core: Int, start: Int, piece: Piece }

pub fn Placed.end(self) -> Int { @start + @piece.size() }

pub fn Placed.covers(self, column: Int) -> Bool { @start <= column < @end() }

pub fn Placed.stripe_in(self, column: Int) -> Stripe { @piece.stripes[column - @start] }

pub fn Placed.sled_column(self) -> Int? {
  @start + try @piece.stripes.find_where(stripe => stripe.has_sled)
}

// Cores are listed in the order that they were drilled, and each one's pieces from the top down.
pub type Bench {
  pub readonly columns: Size,
  pub readonly spots: List<Spot>,
  pub readonly pieces: List<Placed>,
}
  claim every placed in @pieces { 0 <= placed.core < @spots.size }
  // Nothing hangs off the bench, and the surface stays at the newest year.
  claim every placed in @pieces { 0 <= placed.start and placed.end() <= @columns }
  claim every placed in @pieces { placed.start == 0 or not placed.piece.is_from_surface() }
  // However a core is moved, its deeper pieces stay at older years.
  claim every lower in 0..@pieces.size {
    every upper in 0..lower {
      if @pieces[upper].core == @pieces[lower].core { @pieces[upper].end() <= @pieces[lower].start }
    }
  }
  // A core's pieces are listed together, with a gap of 0 to 3 years between each and the next.
  claim every lower in 0..@pieces.size {
    every upper in 0..lower { @pieces[upper].core <= @pieces[lower].core }
  }
  claim every i in 1..@pieces.size {
    if @pieces[i - 1].core == @pieces[i].core { 0 <= @pieces[i].start - @pieces[i - 1].end() <= 3 }
  }

fn can_lie_at(piece: Piece, start: Int, columns: Size) -> Bool {
  0 <= start <= columns - piece.size() and (start == 0 or not piece.is_from_surface())
}

fn is_on_bench(placed: Placed, columns: Size) -> Bool {
  can_lie_at(placed.piece, placed.start, columns)
}

fn are_in_order(upper: Placed, lower: Placed) -> Bool {
  upper.core != lower.core or upper.end() <= lower.start
}

fn are_near(upper: Placed, lower: Placed) -> Bool {
  upper.core != lower.core or lower.start - upper.end() <= longest_melt
}

fn is_legal(pieces: [Placed], columns: Size) -> Bool {
  claim result
    == ((every placed in pieces { is_on_bench(placed, columns) })
      and (every lower in 0..pieces.size {
        every upper in 0..lower { are_in_order(pieces[upper], pieces[lower]) }
      })
      and every i in 1..pieces.size { are_near(pieces[i - 1], pieces[i]) })

  for lower, placed in pieces {
    if not is_on_bench(placed, columns) { return false }
    if not pieces[..lower].all(upper => are_in_order(upper, placed)) { return false }
    if lower > 0 and not are_near(pieces[lower - 1], placed) { return false }
  }

  true
}

pub fn Bench.new(columns: Size) -> Bench { Bench { columns, spots: [], pieces: [] } }

// The pieces, without their places.
pub spec fn Bench.ice(self) -> [Piece] { @pieces.map(placed => placed.piece) }

pub fn Bench.starts(self) -> List<Int> { @pieces.map(placed => placed.start) }

// Lays a new core with no gaps, as near to a column as it fits.
pub fn Bench.lay(edit self, spot: Spot, pieces: [Piece], near: Int) {
  claim @spots == old @spots + [spot] and @ice() == old @ice() + pieces
  claim @pieces.starts_with(old @pieces)
  claim every i in (old @pieces.size)..@pieces.size { @pieces[i].core == old @spots.size }

  length = pieces.sum(piece => piece.size())
  var start = if spot.top == 0 { 0 } else { near.clamp(0, @columns - length) }
  var laid = @pieces
  for done, piece in pieces {
    invariant laid.map(placed => placed.piece) == @ice() + pieces[..done]

    laid.push(Placed { core: @spots.size, start, piece })
    start += piece.size()
  }

  if not is_legal(laid, @columns) { panic("a core has more stripes than its valley has years") }
  @spots.push(spot)
  @pieces = laid
}

// Puts each piece at its column in `starts`, unless that would break one of the bench's rules.
pub fn Bench.arrange(edit self, starts: [Int]) -> Bool {
  claim @spots == old @spots and @ice() == old @ice()
  claim every i, placed in @pieces { placed.core == old @pieces[i].core }
  claim if result { @starts() == starts } else { identical(self, old self) }

  if starts.size != @pieces.size { return false }
  moved = List.filled_by(starts.size, i => Placed { ..@pieces[i], start: starts[i] })
  if not is_legal(moved, @columns) { return false }
  @pieces = moved
  true
}

// An earlier layout, in which the cores that have been drilled since stay where they are now.
pub fn put_back(earlier: [Int], now: [Int]) -> List<Int> { earlier + now[earlier.size..] }

// The places in `pieces` of a core's top and bottom pieces.
pub fn Bench.top_piece(self, core: Int) -> Int {
  @pieces.find_where(placed => placed.core == core) else panic("there's no such core")
}

pub fn Bench.bottom_piece(self, core: Int) -> Int {
  @pieces.find_last_where(placed => placed.core == core) else panic("there's no such core")
}

pub fn Bench.start_of(self, core: Int) -> Int { @pieces[@top_piece(core)].start }
pub fn Bench.end_of(self, core: Int) -> Int { @pieces[@bottom_piece(core)].end() }

pub fn Bench.is_from_surface(self, core: Int) -> Bool {
  @pieces[@top_piece(core)].piece.is_from_surface()
}

// The column that the sled lies under, if it's in this core.
pub fn Bench.sled_in(self, core: Int) -> Int? {
  @pieces.filter(placed => placed.core == core).filter_map(placed => placed.sled_column()).first()
}

// The years left empty above a piece. It's none for the top piece of a core.
pub fn Bench.gap_above(self, piece: Int) -> Int? {
  if piece == @top_piece(@pieces[piece].core) { return none }
  @pieces[piece].start - @pieces[piece - 1].end()
}

// Those of a core's pieces whose places in `Bench.pieces` are in `from..to`.
pub data Stretch { core: Int, from: Int, to: Int }

pub fn Stretch.has(self, i: Int, placed: Placed) -> Bool {
  placed.core == @core and @from <= i < @to
}

pub fn Bench.whole(self, core: Int) -> Stretch { Stretch { core, from: 0, to: @pieces.size } }

// The starts that the pieces would have if a stretch were moved, and some whole cores with it.
fn Bench.shifted(self, stretch: Stretch, carried: [Int], by: Int) -> List<Int> {
  List.filled_by(@pieces.size, i => {
    placed = @pieces[i]
    placed.start + if stretch.has(i, placed) or carried.has(placed.core) { by } else { 0 }
  })
}

// The starts with a whole core moved as near to a column as it and the cores that it carries fit.
pub fn Bench.with_core_at(self, core: Int, column: Int, carried: [Int] = []) -> List<Int> {
  spec wanted = column - @start_of(core)
  spec moved = result[@top_piece(core)] - @start_of(core)

  // They keep in step, and no other core moves.
  claim result.size == @pieces.size and every i, placed in @pieces {
    result[i]
      == placed.start + if placed.core == core or carried.has(placed.core) { moved } else { 0 }
  }

  // They stay on the bench, and only stop short if one has reached its end or is from the surface.
  claim every i, placed in @pieces { 0 <= result[i] <= @columns - placed.piece.size() }
  claim every i, placed in @pieces { result[i] == 0 or not placed.piece.is_from_surface() }
  claim min(0, wanted) <= moved <= max(0, wanted)
  claim moved == wanted or any i, placed in @pieces {
    (placed.core == core or carried.has(placed.core))
      and (placed.piece.is_from_surface()
        or result[i] == if wanted < 0 { 0 } else { @columns - placed.piece.size() })
  }

  var by = column - @start_of(core)
  for done, placed in @pieces {
    invariant min(0, wanted) <= by <= max(0, wanted)
    invariant every it in @pieces[..done] {
      if it.core == core or carried.has(it.core) { -it.start <= by <= @columns - it.end() }
    }

    invariant by == wanted or any it in @pieces {
      (it.core == core or carried.has(it.core))
        and by == if wanted < 0 { -it.start } else { @columns - it.end() }
    }

    if placed.core != core and not carried.has(placed.core) { continue }
    if placed.piece.is_from_surface() { return @starts() }
    by = by.clamp(-placed.start, @columns - placed.end())
  }

  @shifted(@whole(core), carried, by)
}

// The part of a core that makes way when a gap changes.
pub type Part = upper | lower

pub fn Part.other(self) -> Part {
  if self == :upper { :lower } else { :upper }
}

// The pieces of a core on one side of the gap above a piece.
pub fn Bench.part_of(self, piece: Int, part: Part) -> Stretch {
  whole = @whole(@pieces[piece].core)
  if part == :upper { Stretch { ..whole, to: piece } } else { Stretch { ..whole, from: piece } }
}

// The starts with the gap above a piece made wider or narrower, by moving one part of its core and
// the cores that that carries. It's none if they won't fit, or the gap can't be that size.
pub fn Bench.with_part_making_way(
  self,
  piece: Int,
  years: Int,
  part: Part,
  carried: [Int] = [],
) -> List<Int>? {
  // That part and those cores keep in step, and nothing else moves.
  claim if result is some(starts) {
    starts.size == @pieces.size and every i, placed in @pieces {
      is_moved = carried.has(placed.core)
        or (placed.core == @pieces[piece].core and (i < piece) == (part == :upper))
      starts[i]
        == placed.start + if not is_moved { 0 } else if part == :upper { -years } else { years }
    }
  }

  // With nothing to carry, an open gap can be narrowed by any part that isn't from the surface.
  claim if years == -1 and carried.is_empty() and (@gap_above(piece) else 0) > 0 {
    result is not none
      or (part == :upper
        and any i in @top_piece(@pieces[piece].core)..piece { @pieces[i].piece.is_from_surface() })
  }

  gap = try @gap_above(piece)
  if not (0 <= gap + years <= longest_melt) { return none }

  starts = @shifted(@part_of(piece, part), carried, if part == :upper { -years } else { years })
  for i, placed in @pieces {
    if not can_lie_at(placed.piece, starts[i], @columns) { return none }
  }

  starts
}
