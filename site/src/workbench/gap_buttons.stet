// The − and + at each of a core's crusts.
import browser
import ../game
import ../rules/bench { Bench }
import ../words
import ./button_places { Pin, Pinning }
import ./geometry { percent }
import ./scrolling

pub view GapButtons(bench: Bench, core: Int) {
  var pinning: Pinning? = none
  live pin = if game.current.is_over() { none } else { @pinning?.pin_on(bench, core) }
  live columns = button_places.columns_for(bench, game.bridge, core, @pin)
  live first_piece = bench.top_piece(core) + 1

  fn pin_and_change(gap: Int, years: Int) {
    pressed = Pin { gap, column: @columns[gap] }
    if @pin != pressed { @pinning = Pinning(pressed, game.bench, core) }
    scrolling.hold_bench_still()
    game.change_gap(@first_piece + gap, years)
    if edit @pinning is some(pinning) { pinning.extend_to(game.bench, core) }
  }

  for gap, column in @columns key gap {
    piece = @first_piece + gap
    years = bench.gap_above(piece) else 0
    name = "gap {gap + 1} of {words.core_name(core)}"
    <div class="gap" class.pinned={@pin?.gap == gap} style.left="{percent(bench, column)}%">
      if game.current.is_over() {
        <span class="lost">"{years} lost"</span>
      } else {
        <GapButton
          piece={piece}
          years={-1}
          label="Narrow {name}"
          on.press={pin_and_change(gap, value)}
        >
          "−"
        </GapButton>
        <output aria-label="Years in {name}">{years}</output>
        <GapButton
          piece={piece}
          years={1}
          label="Widen {name}"
          on.press={pin_and_change(gap, value)}
        >
          "+"
        </GapButton>
      }
    </div>
  }
}

// Where a pointer went down on − or +, and whether the button was disabled then.
data PointerDown { pointer: Int, x: F64, y: F64, was_disabled: Bool }

// A click goes to whatever is under the pointer when it lifts, so only the keys' clicks are heeded.
// A pointer's press belongs to the button that it began on, unless it has slid away. `on.press` is
// given the years by which to change the gap.
view GapButton(piece: Int, years: Int, label: Str, children: view(), on.press: Int) {
  var down: PointerDown? = none
  live is_disabled = not game.can_change_gap(piece, years)

  fn begin(event: PointerEvent) {
    if event.button != 0 { return }
    @down = PointerDown {
      pointer: event.id,
      x: event.client_x,
      y: event.client_y,
      was_disabled: @is_disabled,
    }
  }

  fn finish(event: PointerEvent) {
    began = @down else return
    if began.pointer != event.id { return }
    @down = none
    slid = max((event.client_x - began.x).abs(), (event.client_y - began.y).abs())
    if slid > event.width { return }

    // A press that began disabled mustn't change the gap, even if a key or another finger has since
    // made that possible. Like any press, it still selects the core and pins the pair.
    on.press(if began.was_disabled { 0 } else { years })
  }

  // It's never really disabled, since it would then drop the keyboard's focus. Hearing pointermove
  // makes it hold on to the pointer.
  <button
    class="plain"
    aria-label={label}
    aria-disabled={@is_disabled}
    on.pointerdown={begin(event)}
    on.pointermove={}
    on.pointerup={finish(event)}
    on.pointercancel={@down = none}
    on.click={if event.click_count == 0 { on.press(years) }}
  >
    children()
  </button>
}
