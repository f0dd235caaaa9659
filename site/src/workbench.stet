// The bench: a canvas in a frame, with each core's controls laid over it.
import ./game
import ./workbench/canvas { Canvas }
import ./workbench/frame { Frame }
import ./workbench/geometry { Geometry, caption_room, head_height, is_too_narrow, narrowest_column }
import ./workbench/lane { Lane }

pub view Workbench() {
  // Both are 0 until they have been measured.
  var room = 0.0
  var bench_width = 0.0
  live is_cramped = @room > 0.0 and is_too_narrow(game.bench, @room)
  live geometry = Geometry { bench: game.bench, is_cramped: @is_cramped }

  <Frame geometry={@geometry} bench_width={@bench_width} on.measure={@room = value}>
    <div
      class="bench"
      style.--head-height="{head_height}px"
      style.--caption-room="{caption_room}px"
      style.min-width="{game.bench.columns * narrowest_column}px"
      style.height="{@geometry.height()}px"
    >
      <Canvas geometry={@geometry} on.measure={@bench_width = value}/>
      for core in @geometry.cores_from_top() { <Lane geometry={@geometry} core={core}/> }
    </div>
    if game.current.cores_drilled() == 0 and not game.current.is_over() {
      <p class="welcome">
        <b>"Build a bridge from today's snow to the sled."</b>
        "Each stripe is a year, but both glaciers have lost some to warm summers. "
        "Drill cores from each, and slide them together until their stripes match."
      </p>
    }
  </Frame>
}
