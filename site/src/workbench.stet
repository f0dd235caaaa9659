// The bench: a canvas, with each core's controls laid over it.
import browser
import ./game
import ./paint/bench_picture { Picture }
import ./paint/motion { Motion }
import ./paint/pen
import ./words
import ./workbench/geometry { Geometry, head_height, is_too_narrow, narrowest_column }
import ./workbench/lane { Lane }

// This is in workbench.css too.
const frame_padding = 4.0

pub view Workbench() {
  var width = 0.0
  var frame_width = 0.0
  var scrolled = 0.0
  var width_in_sight = 0.0
  var motion = Motion {}
  live is_cramped = @frame_width > 0.0 and is_too_narrow(game.bench, @frame_width)
  live geometry = Geometry { bench: game.bench, is_cramped: @is_cramped }
  live picture = Picture {
    geometry: @geometry,
    bridge: game.bridge,
    flag: game.flag,
    selected: game.selected,
    this_year: game.current.this_year,
    width: @width,
  }

  // This paints whenever the picture changes, and then on each frame until it has come to rest.
  task paint {
    run while @width > 0.0
    restart on @picture

    await next_draw()
    canvas = document.element("canvas#bench")
    head = document.element("canvas#head")
    goal = Motion.at_rest(@geometry, game.bridge.length)
    height = @geometry.height()
    var seconds = 1.0 / 60.0, last_frame: F64? = none
    loop {
      if pen.prefers_stillness() { @motion = goal } else { @motion.approach(goal, seconds) }
      @picture.draw(pen.prepare(canvas, @width, height) else return, @motion)

      // The top of the picture is copied to a canvas that sticks to the top of the window.
      head_pen = pen.prepare(head, @width, head_height) else return
      head_pen.draw_image(canvas, 0, 0, @width, height)
      if @motion == goal { return }

      now = await Window.next_frame()
      if last_frame is some(last) { seconds = (now - last) / 1000.0 }
      last_frame = now
    }
  }

  fn follow_width(canvas: HTMLCanvasElement) {
    ResizeObserver(_ => @width = F64(canvas.client_width)).observe(canvas)
  }

  fn follow_frame(frame: HTMLDivElement) {
    ResizeObserver(_ => {
      @frame_width = F64(frame.offset_width) - 2.0 * frame_padding
      @width_in_sight = F64(frame.client_width)
      @scrolled = frame.scroll_left
    }).observe(frame)
  }

  if @is_cramped and @width > 0.0 {
    sled_x = frame_padding + @width * (F64(game.flag.column) + 0.5) / F64(game.bench.columns)
    <SledSign x={sled_x - @scrolled} frame_width={@width_in_sight}/>
  }
  <div
    class="bench-scroller"
    class.cramped={@is_cramped}
    on.mount={follow_frame(element)}
    on.scroll={@scrolled = event.left}
  >
    <div
      class="bench"
      style.min-width="{game.bench.columns * narrowest_column}px"
      style.height="{@geometry.height()}px"
    >
      <canvas
        id="bench"
        role="img"
        aria-label="The bench, with a bridge of {game.bridge.length.with_noun("year", "years")}"
        on.mount={follow_width(element)}
      ></canvas>
      <canvas id="head" aria-hidden="true" style.height="{head_height}px"></canvas>
      for core in @geometry.cores_from_top() {
        <Lane geometry={@geometry} core={core}/>
      }
    </div>
    if game.current.cores_drilled() == 0 and not game.current.is_over() {
      <p class="welcome">
        <b>"Build a bridge from today's snow to the sled."</b>
        "Each stripe is a year, but both glaciers have lost some to warm summers. "
        "Drill cores from each, and slide them together until their stripes match."
      </p>
    }
  </div>
}

// Stands in for the flag while the sled is off to one side. `x` is from the frame's left edge.
view SledSign(x: F64, frame_width: F64) {
  live flag = words.flag(game.flag, game.current.this_year)

  <div class="sled-sign" class.left={x < 0.0}>
    if x < 0.0 or x > frame_width {
      <button
        class="plain"
        title="Scroll to the sled"
        on.click={document.element(".bench-scroller").scroll_by(left: x - frame_width / 2.0)}
      >
        if x < 0.0 { "← Sled {@flag}" } else { "Sled {@flag} →" }
      </button>
    }
  </div>
}
