// The bench's canvas.
import browser
import ./game
import ./lanes
import ./paint/bench_picture { Picture }
import ./paint/pen

pub view Workbench() {
  var width = 0.0
  live bench = game.current.bench
  live picture = Picture {
    bench: @bench,
    bridge: game.bridge,
    selected: game.selected,
    this_year: game.current.this_year,
    width: @width,
  }

  task paint {
    run while @width > 0.0
    restart on @picture

    await next_draw()
    canvas = document.element("canvas#bench")
    @picture.draw(pen.prepare(canvas, @width, lanes.height(@bench)) else return)
  }

  fn follow_width(canvas: HTMLCanvasElement) {
    ResizeObserver(_ => @width = F64(canvas.client_width)).observe(canvas)
  }

  <div class="bench-scroller">
    <div
      class="bench"
      style.min-width="{@bench.columns * lanes.narrowest_column}px"
      style.height="{lanes.height(@bench)}px"
    >
      <canvas
        id="bench"
        role="img"
        aria-label="The bench, with a bridge of {game.bridge.length.with_noun("year", "years")}"
        on.mount={follow_width(element)}
      ></canvas>
    </div>
  </div>
}
