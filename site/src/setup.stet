// The dialog for choosing the next expedition.
import widgets/dialog
import ./game
import ./rules/level { Level }
import ./rules/valley { ValleyNumber }
import ./rules/verdict { Verdict }

// Someone who has just bridged a valley is offered the next level.
fn suggested_level() -> Level {
  level = game.current.level
  is_bridged = Verdict.of(game.current)?.rating is some(:bridged | :thrifty)
  if is_bridged { Level.all.get(Int(level) + 1) else level } else { level }
}

pub view Setup(on.close) {
  var level = suggested_level()
  var number: ValleyNumber? = 1 + Random.below(9999)
  live would_lose_work = not game.current.is_over() and game.current.cores_drilled() > 0

  fn set_out() {
    game.begin(@level, @number else return)
    on.close()
  }

  <dialog.Dialog aria-label="New expedition" on.close={on.close()}>
    <h2>"New expedition"</h2>
    // The browser's own complaint wouldn't give the range, and would cover the one that does.
    <form novalidate on.submit={set_out()}>
      <fieldset aria-label="Level">
        for choice in Level.all {
          <label class="level">
            <input
              type="radio"
              name="level"
              aria-label={choice.title}
              checked={@level == choice}
              on.change={@level = choice}
            />
            <b>{choice.title}</b>
            <span>"{choice.years} years of ice"</span>
          </label>
        }
      </fieldset>
      <label>
        "Valley"
        <input
          aria-label="Valley"
          inputmode="numeric"
          required
          aria-invalid={@number is none}
          value={edit @number}
        />
        if @number is none {
          <small class="danger" role="alert">"Pick a valley from 1 to 9,999."</small>
        }
        <small>"Give a friend the level and this number, and they'll get the same ice."</small>
      </label>
      if @would_lose_work {
        <p class="warning">"The expedition that you're on will be abandoned."</p>
      }
      <footer>
        // Enter would set out from anywhere else in the form.
        <button type="button" autofocus={@would_lose_work} on.click={on.close()}>"Cancel"</button>
        <button class="primary">"Set out"</button>
      </footer>
    </form>
  </dialog.Dialog>
}
