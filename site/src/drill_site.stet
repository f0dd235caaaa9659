// The picture of the valley, and the drill's controls.
import browser
import icons { Icon }
import ./game
import ./paint/pen
import ./paint/valley_picture { ValleyPicture }
import ./rules/core { barrel, depth_step, meters }
import ./rules/summers { Side }
import ./terrain { DepthScale }
import ./words

const drilling_ms = 700.0

live surveys = game.current.surveys()
live scale = DepthScale { deepest: max(@surveys[0].depth, @surveys[1].depth) }

live picture = ValleyPicture {
  surveys: @surveys,
  scale: @scale,
  bench: game.bench,
  bridge: game.bridge,
  selected: game.selected,
  this_year: game.current.this_year,
  truth: game.truth?.valley,
  aim: if game.current.is_over() or game.current.cores_left() == 0 { none } else { game.aim },
}

fn animate(canvas: HTMLCanvasElement) {
  var cores = @picture.bench.spots.size, drilled_at = -drilling_ms
  loop {
    now = await Window.next_frame()
    if @picture.bench.spots.size > cores { drilled_at = now }
    cores = @picture.bench.spots.size

    brush = pen.prepare(canvas, terrain.width, terrain.height) else return
    if pen.prefers_stillness() {
      @picture.draw(brush, 0.0, 1.0)
    } else {
      @picture.draw(brush, now / 1000.0, min(1.0, (now - drilled_at) / drilling_ms))
    }
  }
}

// The pointer holds the barrel by its middle.
fn aim_at(event: PointerEvent) {
  zoom = terrain.width / event.width
  game.aim_at(terrain.side_at(event.x * zoom), @scale.depth_at(event.y * zoom) - barrel / 2)
}

pub view DrillSite() {
  <canvas
    id="valley"
    role="img"
    aria-label={words.radar(@surveys)}
    style.aspect-ratio="{terrain.width / terrain.height}"
    on.mount={await animate(element)}
    on.pointerup={if event.button == 0 { aim_at(event) }}
    on.pointermove={if event.pressure > 0.0 and not event.touch { aim_at(event) }}
  ></canvas>
  if not game.current.is_over() { <Controls/> }
}

view Controls() {
  live refusal = game.current.refusal_at(game.aim)
  live left = game.current.cores_left()

  <div class="controls">
    <div class="segmented" role="group" aria-label="Glacier">
      for side in Side.all {
        <button aria-pressed={game.aim.side == side} on.click={game.aim_at(side, game.aim.top)}>
          {side.title}
        </button>
      }
    </div>
    <input
      type="range"
      aria-label="Depth"
      aria-valuetext="{meters(game.aim.top)} meters"
      min="0"
      max={game.current.survey(game.aim.side).deepest_top()}
      step={depth_step}
      value={game.aim.top}
      on.input={game.aim_at(game.aim.side, value)}
    />
    <button class="drill" disabled={@refusal is not none} on.click={drill_and_focus()}>
      <Icon name={icons.drill}/>
      {words.drill_button(game.aim, @refusal)}
    </button>
    <p class="supply">
      <span class="pips" aria-hidden="true">
        for n in 0..game.current.core_limit() { <i class.full={n < @left}></i> }
      </span>
      <span>"{@left.with_noun("core", "cores")} left · par {game.current.par}"</span>
    </p>
  </div>
}

fn drill_and_focus() {
  if game.drill() { Window.focus("core-{game.selected}") }
}
