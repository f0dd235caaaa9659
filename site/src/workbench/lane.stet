// One core's controls, which lie over its picture: a handle to slide it by, and its gaps.
import browser
import ../game
import ../rules/bench { Bench }
import ../rules/bridge { Comparison }
import ../rules/links
import ../rules/rafts
import ../words
import ./caption { Caption }
import ./geometry { Pin, percent }
import ./handle { Handle }
import ./scrolling

pub view Lane(bench: Bench, core: Int, is_cramped: Bool) {
  <div
    class="lane"
    role="group"
    aria-label="{words.core_name(core)}, {words.place(bench.spots[core])}"
    class.selected={core == game.selected}
    style.top="{geometry.top_of(bench, core, is_cramped)}px"
    style.height="{geometry.tube_height}px"
  >
    <Caption bench={bench} core={core} is_above={is_cramped}/>
    <Handle bench={bench} core={core}/>
    <Gaps bench={bench} core={core}/>
  </div>
}

// Where a core's pieces start.
fn layout_of(bench: Bench, core: Int) -> List<Int> {
  bench.pieces.filter(placed => placed.core == core).map(placed => placed.start)
}

// Where the buttons for the gap above a piece belong: at the side that isn't expected to move, or
// further into the gap if that keeps them from sticking out past the core.
fn home_of(bench: Bench, piece: Int) -> Int {
  core = bench.pieces[piece].core
  (upper, lower) = (bench.pieces[piece - 1].end(), bench.pieces[piece].start)
  side = if game.bridge.loose_part(bench, piece) == :upper { lower } else { upper }
  reach = geometry.pair_width / 2
  min(max(side, bench.start_of(core) + reach), bench.end_of(core) - reach).clamp(upper, lower)
}

// The buttons at a core's crusts. Either side of a gap may move after all, so the pair that was
// last pressed is pinned where it was, for as long as the core lies as one of its presses found or
// left it.
view Gaps(bench: Bench, core: Int) {
  var last_pressed: Pin? = none
  var layouts = Set<List<Int>>()
  live pin = if @layouts.has(layout_of(bench, core)) and not game.current.is_over() {
    @last_pressed
  } else {
    none
  }

  live first_piece = bench.top_piece(core) + 1
  live columns = geometry.place_buttons(
    List.filled_by(
      bench.bottom_piece(core) - bench.top_piece(core),
      gap => home_of(bench, @first_piece + gap),
    ),
    @pin,
    bench.columns,
  )

  fn press(gap: Int, years: Int) {
    pressed = Pin { gap, column: @columns[gap] }
    if @pin != pressed { @layouts = Set.of([layout_of(game.bench, core)]) }
    @last_pressed = pressed
    scrolling.hold_bench_still()
    game.change_gap(@first_piece + gap, years)
    @layouts.add(layout_of(game.bench, core))
  }

  for gap, column in @columns key gap {
    piece = @first_piece + gap
    years = bench.gap_above(piece) else 0
    name = "gap {gap + 1} of {words.core_name(core)}"
    <div class="gap" class.pinned={@pin?.gap == gap} style.left="{percent(bench, column)}%">
      if game.current.is_over() {
        <span class="lost">"{years} lost"</span>
      } else {
        <GapButton piece={piece} years={-1} label="Narrow {name}" on.press={press(gap, value)}>
          "−"
        </GapButton>
        <output aria-label="Years in {name}">{years}</output>
        <GapButton piece={piece} years={1} label="Widen {name}" on.press={press(gap, value)}>
          "+"
        </GapButton>
      }
    </div>
  }
}

// Where a pointer went down on − or +, and the years that the button offered then.
data Press { pointer: Int, x: F64, y: F64, years: Int }

// A click goes to whatever is under the pointer when it lifts, so only the keys' clicks are heeded.
// A pointer's press belongs to the button that it began on, unless it has slid away.
view GapButton(piece: Int, years: Int, label: Str, children: view(), on.press: Int) {
  var begun: Press? = none
  live is_disabled = game.with_gap_changed(piece, years) is none

  fn begin(event: PointerEvent) {
    if event.button != 0 { return }
    offered = if @is_disabled { 0 } else { years }
    @begun = Press { pointer: event.id, x: event.client_x, y: event.client_y, years: offered }
  }

  fn finish(event: PointerEvent) {
    press = @begun else return
    if press.pointer != event.id { return }
    @begun = none
    slid = max((event.client_x - press.x).abs(), (event.client_y - press.y).abs())
    if slid <= event.width { on.press(press.years) }
  }

  // It's never really disabled, since it would then drop the keyboard's focus. Hearing pointermove
  // makes it hold on to the pointer.
  <button
    class="plain"
    aria-label={label}
    aria-disabled={@is_disabled}
    on.pointerdown={begin(event)}
    on.pointermove={}
    on.pointerup={finish(event)}
    on.pointercancel={@begun = none}
    on.click={if event.click_count == 0 { on.press(years) }}
  >
    children()
  </button>
}
