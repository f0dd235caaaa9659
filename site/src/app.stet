import icons { Icon }
import widgets/dialog
import widgets/shortcuts
import ./answer { AnswerForm, Outcome }
import ./coach { Coach }
import ./drill_site { DrillSite }
import ./game
import ./guide { Instructions, Legend }
import ./lane { undo_and_follow }
import ./rules/verdict { Verdict }
import ./setup { Setup }
import ./workbench { RaftSwitch, UndoButton, Workbench }

view Page() {
  var is_setting_up = false
  var is_reading = false

  fn press(event: KeyEvent) {
    if event.in_text_field or shortcuts.keys_of(event) != "mod+z" { return }
    event.prevent_default()
    undo_and_follow()
  }

  <main class="dark" on.keydown={press(event)}>
    <header>
      <hgroup>
        <h1>"Stripes in Two Glaciers"</h1>
        <p>"A lost sled lies deep in the ice. What year was it left there?"</p>
      </hgroup>
      <p class="valley-name">"{game.current.level.title} · Valley {game.current.number}"</p>
      <button on.click={@is_reading = true}>"How to play"</button>
      <button class.primary={game.current.is_over()} on.click={@is_setting_up = true}>
        <Icon name={icons.mountain_snow}/>
        "New expedition"
      </button>
    </header>
    <Camp key={game.outing}/>
    if @is_setting_up { <Setup on.close={@is_setting_up = false}/> }
    if @is_reading { <Instructions on.close={@is_reading = false}/> }
    <dialog.ConfirmDialog/>
  </main>
}

view Camp() {
  <section class="panel site" aria-label="Drill site"><DrillSite/></section>
  <section class="panel" aria-label="Bench">
    <div class="notebook">
      if Verdict.of(game.current) is some(verdict) {
        <Outcome verdict={verdict}/>
      } else {
        <Coach/>
        <div class="tools">
          <AnswerForm/>
          <div class="moving">
            <RaftSwitch/>
            <UndoButton/>
          </div>
        </div>
      }
    </div>
    <Workbench/>
    <Legend/>
  </section>
}
