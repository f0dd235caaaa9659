// The state of the game, and every change that the player can make to it.
import locale
import storage
import time
import ./rules/bridge { Bridge }
import ./rules/core { Spot }
import ./rules/expedition { CalendarYear, Expedition, sled_core }
import ./rules/flag { Flag }
import ./rules/gaps
import ./rules/level { Level }
import ./rules/logbook { Logbook }
import ./rules/moves { Moves }
import ./rules/rafts
import ./rules/summers { Side }
import ./rules/valley { ValleyNumber }

// Every move is saved, and a move in another tab is taken up here, so the two never drift apart.
live saved = storage.slot<Logbook?>("expedition", none, on.outside_change: catch_up())

pub var current = resumed()

// This goes up when another expedition takes the current one's place, so that views start afresh.
pub var outing = 0

// The core that's compared with the bridge, and with the loose cores beside it.
pub var selected = sled_core

// Where the next core would be taken.
pub var aim = first_aim(@current)

// The switch. Like the lamp, it's this tab's own and isn't saved.
pub var moves_together = true

// What Undo can take back. That's this tab's own too.
var recent = Moves()
pub live can_undo = @recent.can_undo(@current)

pub live truth = @current.truth()

// Once the year is named, the cores are shown where they belong.
pub live bench = @truth?.bench else @current.bench
pub live bridge = Bridge.of(@bench.pieces)
pub live flag = Flag.shown(@current)

// A new player starts in a valley that's known to be a good one to learn in.
fn resumed() -> Expedition {
  @saved.value?.replay() else Expedition(:novice, 1, this_year())
}

// Another tab's move in the same expedition leaves this one's aim, hints, switch and typing alone.
fn catch_up() {
  @recent.forget()
  next = resumed()
  if Logbook.of(next).carries_on(Logbook.of(@current)) { @current = next } else { switch_to(next) }
}

fn save() { @saved.set(Logbook.of(@current)) }

// It's the player's own year, unless the browser doesn't know its time zone.
fn this_year() -> CalendarYear {
  now = Clock.now()
  (locale.local_date(now) else time.date(now)).year
}

// The drill starts at the top of the glacier that the surface core isn't from.
fn first_aim(fresh: Expedition) -> Spot { Spot { side: fresh.bench.spots[sled_core].side, top: 0 } }

pub fn begin(level: Level, number: ValleyNumber) {
  switch_to(Expedition(level, number, this_year()))
  save()
}

fn switch_to(take next: Expedition) {
  @current = next
  @outing += 1
  @selected = sled_core
  @moves_together = true
  @recent = Moves()
  @aim = first_aim(@current)
}

pub fn aim_at(side: Side, top: Int) { @aim = @current.survey(side).spot_near(top) }

pub fn drill() -> Bool {
  if not @current.drill(@aim) { return false }
  @selected = @current.bench.spots.size - 1
  save()
  true
}

pub fn select(core: Int) { @selected = core }

pub fn set_moves_together(is_on: Bool) { @moves_together = is_on }

// The cores that a slide of this one would take along, if it began now.
pub fn carried_by(core: Int) -> List<Int> {
  if @moves_together { rafts.raftmates(@bench, @bridge, core) } else { [] }
}

// All that's moved between these two calls is one move.
pub fn take_hold(core: Int) {
  @selected = core
  @recent.take_hold(core)
}

pub fn let_go(core: Int) { @recent.let_go(core, @current.bench) }

pub fn slide(core: Int, column: Int, carried: [Int]) {
  @selected = core
  arrange(core, @current.bench.with_core_at(core, column, carried: carried))
}

// Whether the gap above a piece can be changed by some years.
pub fn can_change_gap(piece: Int, years: Int) -> Bool {
  gaps.with_gap_changed(@bench, @bridge, piece, years, @moves_together) is not none
}

pub fn change_gap(piece: Int, years: Int) {
  @selected = @current.bench.pieces[piece].core
  starts = gaps.with_gap_changed(@bench, @bridge, piece, years, @moves_together) else return
  arrange(@selected, starts)
}

pub fn undo() {
  @selected = @recent.undo(edit @current) else return
  save()
}

pub fn name_year(year: CalendarYear) {
  @current.name_year(year)
  save()
}

fn arrange(core: Int, starts: [Int]) {
  before = @current.bench.starts()
  if starts == before or not @current.arrange(starts) { return }
  @recent.note(core, before, @current.bench)
  save()
}
