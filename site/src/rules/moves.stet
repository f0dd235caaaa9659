// The moves that Undo can take back.
import extra/undo
import ./bench { Bench, put_back }
import ./expedition { Expedition }

// The core that was moved, and where every piece lay before.
data Move { core: Int, starts: List<Int> }

// A move lasts until no core is held, so that a whole drag is one.
type Progress = unbegun | begun(Move) | forgotten

pub type Moves { made: undo.History<Move>, latest: Progress, held: Set<Int> }

pub fn Moves.new() -> Moves {
  Moves { made: undo.History<Move>.new(), latest: :unbegun, held: Set<Int>() }
}

pub fn Moves.take_hold(edit self, core: Int) { @held.add(core) }

pub fn Moves.let_go(edit self, core: Int, bench: Bench) {
  _ = @held.swap_remove(core)
  @finish(bench)
}

// Notes that moving a core has taken the pieces from `before` to where they are on the bench.
pub fn Moves.note(edit self, core: Int, before: [Int], bench: Bench) {
  @latest = match @latest {
    :unbegun => :begun(Move { core, starts: before })
    :begun(move) => :begun(Move { ..move, starts: put_back(move.starts, before) })
    :forgotten => :forgotten
  }

  @finish(bench)
}

fn Moves.finish(edit self, bench: Bench) {
  if not @held.is_empty() { return }
  :begun(move) = replace(edit @latest, :unbegun) else return
  if not bench.starts().starts_with(move.starts) { @made.record(move) }
}

// A drag that's under way is forgotten too, or taking it back would undo another tab's move.
pub fn Moves.forget(edit self) {
  @made.clear()
  if @latest is :begun(_) { @latest = :forgotten }
}

pub fn Moves.can_undo(self, expedition: Expedition) -> Bool {
  @made.can_undo() and @held.is_empty() and not expedition.is_over()
}

// Takes back the last move, and returns the core that was moved.
pub fn Moves.undo(edit self, edit expedition: Expedition) -> Int? {
  // It neither spends nor gives back a core or the one try.
  claim expedition.bench.spots == old expedition.bench.spots
  claim (expedition.par, expedition.answer) == (old expedition.par, old expedition.answer)
  claim if result is none { identical(expedition, old expedition) }

  if not @can_undo(expedition) { return none }
  var move = Move { core: 0, starts: [] }  // This would be kept for a redo, but there's none.
  @made.undo(edit move)
  starts = put_back(move.starts, expedition.bench.starts())
  if not expedition.arrange(starts) { panic("the bench refused its own old layout") }
  move.core
}
