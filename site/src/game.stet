// The state of the game, and every change that the player can make to it.
import time
import ./rules/expedition { CalendarYear, Expedition, sled_core }

pub var current = Expedition(:novice, 1, this_year())

// The core that's compared with the bridge.
pub var selected = sled_core

pub live bridge = @current.bridge()

fn this_year() -> CalendarYear { time.date(Clock.now()).year }

pub fn select(core: Int) { @selected = core }

pub fn slide(core: Int, column: Int) {
  @selected = core
  arrange(@current.bench.with_core_at(core, column))
}

// The layout with the gap above a piece changed by some years, if that's possible.
pub fn with_gap_changed(piece: Int, years: Int) -> List<Int>? {
  @current.bench.with_gap_changed(piece, years, @bridge.loose_part(@current.bench, piece))
}

pub fn change_gap(piece: Int, years: Int) {
  @selected = @current.bench.pieces[piece].core
  arrange(with_gap_changed(piece, years) else return)
}

fn arrange(starts: [Int]) { _ = @current.arrange(starts) }
