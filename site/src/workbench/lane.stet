// One core's controls, which lie over its picture.
import ../game
import ../rules/bench { Bench }
import ../words
import ./caption { Caption }
import ./gap_buttons { GapButtons }
import ./geometry
import ./handle { Handle }

pub view Lane(bench: Bench, core: Int, is_cramped: Bool) {
  <div
    class="lane"
    role="group"
    aria-label="{words.core_name(core)}, {words.place(bench.spots[core])}"
    class.selected={core == game.selected}
    style.top="{geometry.top_of(bench, core, is_cramped)}px"
    style.height="{geometry.tube_height}px"
  >
    <Caption bench={bench} core={core} is_above={is_cramped}/>
    <Handle bench={bench} core={core}/>
    <GapButtons bench={bench} core={core}/>
  </div>
}
