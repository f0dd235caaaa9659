// The switch, which says whether linked cores move together.
import ./game
import ./words

pub view RaftSwitch() {
  <label class="raft-switch">
    <input
      type="checkbox"
      role="switch"
      checked={game.moves_together}
      on.change={game.set_moves_together(checked)}
    />
    {words.raft_switch}
  </label>
}
