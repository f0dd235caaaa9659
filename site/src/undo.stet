// Undo's button and its keys. What counts as a move is in rules/moves.stet.
import icons { Icon }
import page
import widgets/shortcuts
import ./game
import ./workbench/scrolling

// Like − and +, it's never really disabled, since it would then drop the keyboard's focus.
pub view UndoButton() {
  <button class="undo small" aria-disabled={not game.can_undo} on.click={undo_and_follow()}>
    <Icon name={icons.undo_2}/>
    "Undo"
  </button>
}

pub fn undo_by_key(event: KeyEvent) {
  if event.in_text_field or shortcuts.keys_of(event) != "mod+z" { return }
  event.prevent_default()
  undo_and_follow()
}

// Takes back a move, and has the keys and the bench's window follow the core that's then selected.
fn undo_and_follow() {
  if not game.can_undo { return }
  game.undo()
  if page.rect(".handle:focus") is not none { Window.focus("core-{game.selected}") }
  scrolling.keep_in_sight(game.selected)
}
