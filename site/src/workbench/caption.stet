// A core's name and scores, on the side of it that has more room, or else above it.
import ../game
import ../rules/bench { Bench }
import ../rules/bridge { Comparison }
import ../rules/links
import ../rules/rafts
import ../words
import ./geometry { percent }

pub view Caption(bench: Bench, core: Int, is_above: Bool) {
  live start = bench.start_of(core)
  live end = bench.end_of(core)
  live is_before = not is_above and @start > bench.columns - @end
  live indent = if @is_before { 0 } else if is_above { @start } else { @end }
  live score = game.bridge.compare(bench, core)
  live loose_score = links.compare_loose(bench, game.bridge, core, game.selected)
  live raft_size = 1 + rafts.raftmates(bench, game.bridge, core).size

  <span class="indent" class.above={is_above} style.width="{percent(bench, @indent)}%"></span>
  <p
    class="caption"
    class.above={is_above}
    class.before={@is_before}
    style.width={if @is_before { "{percent(bench, @start)}%" } else { "auto" }}
  >
    <span class="line">
      <span><b>{words.core_name(core)}</b>" {words.place(bench.spots[core])}"</span>
      if @raft_size > 1 { <span class="raft">"raft of {@raft_size}"</span> }
    </span>
    <span class="line">
      <span class="score" class.good={is_good(@score)} class.bad={is_bad(@score)}>
        if @score.is_empty() and bench.is_from_surface(core) {
          "fixed at the surface"
        } else {
          {words.score(@score)}
        }
      </span>
      if not @loose_score.is_empty() {
        <span class="loose-score" class.bad={is_bad(@loose_score)}>
          {words.loose_score(@loose_score, game.selected)}
        </span>
      }
    </span>
  </p>
}

fn is_good(score: [Comparison]) -> Bool { score.any(it => it.is_match) }
fn is_bad(score: [Comparison]) -> Bool { score.any(it => not it.is_match) }
