// The frame round the bench, in which a cramped one scrolls.
import browser
import ../game
import ../words
import ./geometry { Geometry, frame_padding }

// `on.measure` is told the width that the frame has for the bench, whenever that changes. A scroll
// bar counts as room, or else having one could be what keeps a bench cramped.
pub view Frame(geometry: Geometry, bench_width: F64, children: view(), on.measure: F64) {
  var scrolled = 0.0
  var width_in_sight = 0.0

  fn follow_width(frame: HTMLDivElement) {
    ResizeObserver(_ => {
      on.measure(F64(frame.offset_width) - 2.0 * frame_padding)
      @width_in_sight = F64(frame.client_width)
      @scrolled = frame.scroll_left
    }).observe(frame)
  }

  if geometry.is_cramped and bench_width > 0.0 {
    sled_x =
      frame_padding + bench_width * (F64(game.flag.column) + 0.5) / F64(geometry.bench.columns)
    <SledSign x={sled_x - @scrolled} width_in_sight={@width_in_sight}/>
  }
  <div
    class="bench-scroller"
    class.cramped={geometry.is_cramped}
    style.padding-inline="{frame_padding}px"
    on.mount={follow_width(element)}
    on.scroll={@scrolled = event.left}
  >
    children()
  </div>
}

// Stands in for the flag while the sled is off to one side. `x` is from the frame's left edge.
view SledSign(x: F64, width_in_sight: F64) {
  live flag = words.flag(game.flag, game.current.this_year)

  <div class="sled-sign" class.left={x < 0.0}>
    if x < 0.0 or x > width_in_sight {
      <button
        class="plain"
        title="Scroll to the sled"
        on.click={document.element(".bench-scroller").scroll_by(left: x - width_in_sight / 2.0)}
      >
        if x < 0.0 { "← Sled {@flag}" } else { "Sled {@flag} →" }
      </button>
    }
  </div>
}
