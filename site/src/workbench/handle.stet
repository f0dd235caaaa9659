// The handle that lies over a core, and slides it by a drag or by the keys.
import browser
import ../game
import ../rules/bench { Bench }
import ../words
import ./geometry { percent }
import ./scrolling

// Where a drag began, and the cores that it took along then.
data Grip { pointer: Int, x: F64, column: Int, column_width: F64, carried: List<Int> }

pub view Handle(bench: Bench, core: Int) {
  var grip: Grip? = none
  live start = bench.start_of(core)
  live length = bench.end_of(core) - @start

  // A drag belongs to the pointer that began it, and any other on this core does nothing.
  fn is_holder(event: PointerEvent) -> Bool { @grip?.pointer == event.id }

  fn take_hold(event: PointerEvent) {
    if event.button != 0 or (@grip is not none and not is_holder(event)) { return }
    game.take_hold(core)
    @grip = Grip {
      pointer: event.id,
      x: event.client_x,
      column: @start,
      column_width: event.width / F64(@length),
      carried: game.carried_by(core),
    }
  }

  fn follow(event: PointerEvent) {
    held = @grip else return
    if not is_holder(event) { return }
    columns = ((event.client_x - held.x) / held.column_width).round()
    by = columns.to_int_clamped(-bench.columns, bench.columns)
    game.slide(core, held.column + by, held.carried)
  }

  fn let_go() {
    @grip = none
    game.let_go(core)
  }

  fn put_back() {
    held = @grip else return
    game.slide(core, held.column, held.carried)
    let_go()
  }

  fn slide_by_key(event: KeyEvent) {
    if event.alt or event.ctrl or event.meta { return }
    step = if event.shift { 5 } else { 1 }
    column = game.current.bench.start_of(core)

    // A key that's pressed during a drag moves that drag's cores, so Escape can still undo it all.
    carried = @grip?.carried else game.carried_by(core)
    match event.key {
      "ArrowLeft" => game.slide(core, column - step, carried)
      "ArrowRight" => game.slide(core, column + step, carried)
      "Home" => game.slide(core, 0, carried)
      "End" => game.slide(core, bench.columns, carried)
      "Escape" => put_back()
      else => return
    }

    event.prevent_default()
    scrolling.keep_in_sight(core)
  }

  <div
    id="core-{core}"
    class="handle"
    role="slider"
    tabindex="0"
    aria-label={words.core_name(core)}
    aria-valuemin="0"
    aria-valuemax={bench.columns - @length}
    aria-valuenow={@start}
    aria-valuetext={words.years(bench, core, game.current.this_year)}
    aria-readonly={bench.is_from_surface(core) or game.current.is_over()}
    style.left="{percent(bench, @start)}%"
    style.width="{percent(bench, @length)}%"
    on.focus={game.select(core)}
    on.pointerdown={take_hold(event)}
    on.pointermove={follow(event)}
    on.pointerup={if is_holder(event) { let_go() }}
    on.lostpointercapture={if is_holder(event) { let_go() }}
    on.pointercancel={if is_holder(event) { put_back() }}
    on.keydown={slide_by_key(event)}
  ></div>
}
