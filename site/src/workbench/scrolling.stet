// The scrolling that the page does for the player, after a move.
import browser
import page

// Keeps a core in sight on a bench that's wider than its window. It only scrolls sideways, since
// the player may have scrolled up from the core to watch the chart.
pub action keep_in_sight(core: Int) {
  restart if running

  await next_draw()
  handle = page.rect("#core-{core}") else return
  frame = page.rect(".bench-scroller") else return
  past_left = min(0.0, handle.x - frame.x).floor()
  past_right = max(0.0, handle.x + handle.width - frame.x - frame.width).ceil()
  document.element(".bench-scroller").scroll_by(left: past_left + past_right)
}

// Keeps the bench where it is in the window, if the words above it gain or lose a line.
pub action hold_bench_still() {
  skip if running

  before = page.rect(".bench") else return
  await next_draw()
  after = page.rect(".bench") else return
  window.scroll_by(top: after.y - before.y)
}
