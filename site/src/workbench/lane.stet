// One core's controls, which lie over its picture.
import ../game
import ../words
import ./caption { Caption }
import ./gap_buttons { GapButtons }
import ./geometry { Geometry, tube_height }
import ./handle { Handle }

pub view Lane(geometry: Geometry, core: Int) {
  bench = geometry.bench

  <div
    class="lane"
    role="group"
    aria-label="{words.core_name(core)}, {words.place(bench.spots[core])}"
    class.selected={core == game.selected}
    style.top="{geometry.top_of(core)}px"
    style.height="{tube_height}px"
  >
    <Caption bench={bench} core={core} is_above={geometry.is_cramped}/>
    <Handle bench={bench} core={core}/>
    <GapButtons bench={bench} core={core}/>
  </div>
}
