// The canvas that the bench is painted on, and the copy of its head that stays in sight.
import browser
import ../game
import ../paint/bench_picture { Picture }
import ../paint/motion { Motion }
import ../paint/pen
import ./geometry { Geometry, head_height }

// `on.measure` is told the canvas's width whenever that changes, and nothing is painted until then.
pub view Canvas(geometry: Geometry, on.measure: F64) {
  var width = 0.0
  var motion = Motion {}
  live picture = Picture {
    geometry,
    bridge: game.bridge,
    flag: game.flag,
    selected: game.selected,
    this_year: game.current.this_year,
    width: @width,
  }

  // This paints whenever the picture changes, and then on each frame until it has come to rest.
  task paint {
    run while @width > 0.0
    restart on @picture

    await next_draw()
    canvas = document.element("canvas#bench")
    head = document.element("canvas#head")
    goal = Motion.at_rest(@picture.geometry, game.bridge.length)
    height = @picture.geometry.height()
    var seconds = 1.0 / 60.0, last_frame: F64? = none
    loop {
      if pen.prefers_stillness() { @motion = goal } else { @motion.approach(goal, seconds) }
      @picture.draw(pen.prepare(canvas, @width, height) else return, @motion)

      // The top of the picture is copied to a canvas that sticks to the top of the window.
      head_pen = pen.prepare(head, @width, head_height) else return
      head_pen.draw_image(canvas, 0, 0, @width, height)
      if @motion == goal { return }

      now = await Window.next_frame()
      if last_frame is some(last) { seconds = (now - last) / 1000.0 }
      last_frame = now
    }
  }

  fn follow_width(canvas: HTMLCanvasElement) {
    ResizeObserver(_ => {
      @width = F64(canvas.client_width)
      on.measure(@width)
    }).observe(canvas)
  }

  <canvas
    id="bench"
    role="img"
    aria-label="The bench, with a bridge of {game.bridge.length.with_noun("year", "years")}"
    on.mount={follow_width(element)}
  ></canvas>
  <canvas id="head" aria-hidden="true" style.height="{head_height}px"></canvas>
}
