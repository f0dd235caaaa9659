// Naming the year, and hearing whether it was right.
import widgets/dialog
import ./game
import ./rules/expedition { CalendarYear }
import ./rules/verdict { Verdict }
import ./story

pub view AnswerForm() {
  var year: CalendarYear? = none

  fn submit() {
    named = @year else return
    bridged_year = game.bridge.sled_column.map(column => game.current.year_of(column))
    if named != bridged_year {
      doubt = if bridged_year is some(other) {
        "Your bridge puts the sled in {other}."
      } else {
        "Your bridge doesn't reach the sled yet."
      }

      outing = game.outing
      is_sure = await dialog.confirm(
        "Name {named}?",
        detail: "{doubt} You only get one try.",
        accept: "Name {named}",
        decline: "Keep working",
      )

      // Another tab may have begun a new expedition while the question was open.
      if not is_sure or game.outing != outing { return }
    }

    game.name_year(named)
  }

  <form class.ready={game.bridge.sled_column is not none} on.submit={await submit()}>
    <input
      type="number"
      aria-label="The sled's year"
      placeholder="Year"
      required
      min={game.current.year_of(game.bench.columns - 1)}
      max={game.current.this_year}
      value={edit @year}
    />
    <button>"Date the sled"</button>
  </form>
}

pub view Outcome(verdict: Verdict) {
  live stars = verdict.rating.stars

  <div class="outcome" class.wrong={verdict.rating == :wrong} tabindex="-1" autofocus>
    <div class="medal">
      <strong>{verdict.sled_year}</strong>
      <span class="stars" role="img" aria-label="{@stars} of 3 stars">
        for n in 0..3 { <span class.won={n < @stars}>"★"</span> }
      </span>
    </div>
    <div class="account">
      <h2>{story.headline(verdict)}</h2>
      <p class="reason">{story.reason(verdict)}</p>
      <p class="cargo">{story.cargo(game.current.number)}</p>
    </div>
  </div>
}
