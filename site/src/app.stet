import icons { Icon }
import widgets/dialog
import ./answer { AnswerForm, Outcome }
import ./coach { Coach }
import ./drill_site { DrillSite }
import ./game
import ./guide { Instructions, Legend }
import ./raft_switch { RaftSwitch }
import ./rules/verdict { Verdict }
import ./setup { Setup }
import ./undo { UndoButton, undo_by_key }
import ./workbench { Workbench }

view Page() {
  var is_setting_up = false
  var is_reading = false

  <main class="dark" on.keydown={undo_by_key(event)}>
    <header>
      <hgroup>
        <h1>"Stripes in Two Glaciers"</h1>
        <p>"A lost sled lies deep in the ice. What year was it left there?"</p>
      </hgroup>
      <p class="valley-name">"{game.current.level.title} · Valley {game.current.number}"</p>
      <button on.click={@is_reading = true}>"How to play"</button>
      <button class.primary={game.current.is_over()} on.click={@is_setting_up = true}>
        <Icon name={icons.mountain_snow}/>
        "New expedition"
      </button>
    </header>
    <Camp key={game.outing}/>
    if @is_setting_up { <Setup on.close={@is_setting_up = false}/> }
    if @is_reading { <Instructions on.close={@is_reading = false}/> }
    <dialog.ConfirmDialog/>
  </main>
}

view Camp() {
  <section class="panel site" aria-label="Drill site"><DrillSite/></section>
  <section class="panel" aria-label="Bench">
    <div class="notebook">
      if Verdict.of(game.current) is some(verdict) {
        <Outcome verdict={verdict}/>
      } else {
        <Coach/>
        <div class="tools">
          <AnswerForm/>
          <div class="moving">
            <RaftSwitch/>
            <UndoButton/>
          </div>
        </div>
      }
    </div>
    <Workbench/>
    <Legend/>
  </section>
}
