// Where each pair of − and + goes along its core.
import ../rules/bench { Bench }
import ../rules/bridge { Bridge }
import ../rules/gaps { first_to_make_way }

// A gap's − and + are this many of the narrowest columns wide. Their size is in gap_buttons.css.
const pair_width = 4

// One of a core's gaps, counted from its top, whose buttons have to stay at this column.
pub data Pin { gap: Int, column: Int }

// Either side of a gap may move when it changes, so a press pins its pair where it was. The pin
// holds for as long as the core lies in one of the `layouts` that those presses found or left.
pub type Pinning { pin: Pin, layouts: Set<List<Int>> }

// Where a core's pieces start.
fn layout_of(bench: Bench, core: Int) -> List<Int> {
  bench.pieces.filter(placed => placed.core == core).map(placed => placed.start)
}

pub fn Pinning.new(pin: Pin, bench: Bench, core: Int) -> Pinning {
  Pinning { pin, layouts: Set.of([layout_of(bench, core)]) }
}

// Makes the pin hold for the way that the core lies now, too.
pub fn Pinning.extend_to(edit self, bench: Bench, core: Int) {
  @layouts.add(layout_of(bench, core))
}

// It's none if the core has been moved some other way.
pub fn Pinning.pin_on(self, bench: Bench, core: Int) -> Pin? {
  if @layouts.has(layout_of(bench, core)) { @pin } else { none }
}

// The column for the middle of each of a core's pairs, from its top gap down.
pub fn columns_for(bench: Bench, bridge: Bridge, core: Int, pin: Pin?) -> List<Int> {
  (top, bottom) = (bench.top_piece(core), bench.bottom_piece(core))
  homes = List.filled_by(bottom - top, gap => home_of(bench, bridge, top + 1 + gap))
  place_buttons(homes, pin, bench.columns)
}

// Where the buttons for the gap above a piece belong: at the side that isn't expected to move, or
// further into the gap if that keeps them from sticking out past the core.
fn home_of(bench: Bench, bridge: Bridge, piece: Int) -> Int {
  core = bench.pieces[piece].core
  (upper, lower) = (bench.pieces[piece - 1].end(), bench.pieces[piece].start)
  side = if first_to_make_way(bench, bridge, piece) == :upper { lower } else { upper }
  reach = pair_width / 2
  min(max(side, bench.start_of(core) + reach), bench.end_of(core) - reach).clamp(upper, lower)
}

// The first and last columns at which a gap's buttons leave room for the core's other pairs.
fn leftmost(gap: Int) -> Int { pair_width / 2 + pair_width * gap }
fn rightmost(gap: Int, gaps: Int, columns: Int) -> Int { columns - leftmost(gaps - 1 - gap) }

// The column for the middle of each gap's buttons, as near to the wanted one as there's room.
fn place_buttons(wanted: [Int], pin: Pin?, columns: Int) -> List<Int> {
  require pair_width * wanted.size <= columns
  require if pin is some(Pin { gap, column }) {
    0 <= gap < wanted.size and leftmost(gap) <= column <= rightmost(gap, wanted.size, columns)
  }

  // The pinned ones stay, none covers another, and none hangs off the bench.
  claim result.size == wanted.size
  claim if pin is some(Pin { gap, column }) { result[gap] == column }
  claim every gap in 1..result.size { result[gap] - result[gap - 1] >= pair_width }
  claim every column in result { pair_width / 2 <= column <= columns - pair_width / 2 }

  // So any of them can be pinned next.
  claim every gap, column in result {
    leftmost(gap) <= column <= rightmost(gap, wanted.size, columns)
  }

  var placed = List<Int>()
  for gap, column in wanted {
    // The pairs so far have left room for the rest, up to the pinned one.
    invariant if pin is some(pinned) and 0 < gap <= pinned.gap {
      placed[gap - 1] + pair_width * (pinned.gap - gap + 1) <= pinned.column
    }

    var low = if placed.last() is some(last) { last + pair_width } else { leftmost(0) }
    var high = rightmost(gap, wanted.size, columns)
    if pin is some(pinned) and gap <= pinned.gap {
      high = pinned.column - pair_width * (pinned.gap - gap)
      if gap == pinned.gap { low = high }
    }

    placed.push(column.clamp(low, high))
  }

  placed
}

expect place_buttons([5, 9, 20], none, 34) == [5, 9, 20]
expect place_buttons([1, 5, 33], none, 34) == [2, 6, 32]
expect place_buttons([5, 9, 13, 20], Pin { gap: 1, column: 12 }, 34) == [5, 12, 16, 20]
expect place_buttons([5, 9, 13, 20], Pin { gap: 2, column: 11 }, 34) == [3, 7, 11, 20]
