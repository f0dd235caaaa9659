// How far the bridge has come, and a hint about what to do next.
import icons { Icon }
import ./game
import ./rules/advice { advise }
import ./words

pub view Coach() {
  // The first season is for learning. After that, a hint has to be asked for.
  var shows_hints = game.current.level == :novice
  live hint = words.hint(
    advise(game.current.bench, game.bridge, game.current.surveys(), game.moves_together),
    game.current.bench,
    game.current.cores_left() > 0,
  )

  <div class="coach">
    <button
      class="icon ghost"
      aria-label="Hints"
      title="Hints"
      aria-pressed={@shows_hints}
      on.click={@shows_hints = not @shows_hints}
    >
      <Icon name={icons.lightbulb}/>
    </button>
    <div role="status">
      <h2>{words.progress(game.bridge, game.current.this_year)}</h2>
      <p class="hint">
        if @shows_hints { {@hint} } else { "Stuck? The lamp gives hints." }
      </p>
    </div>
  </div>
}
