import widgets/dialog
import ./answer { AnswerForm, Outcome }
import ./coach { Coach }
import ./drill_site { DrillSite }
import ./game
import ./rules/verdict { Verdict }
import ./workbench { Workbench }

view Page() {
  <main class="dark">
    <header>
      <hgroup>
        <h1>"Stripes in Two Glaciers"</h1>
        <p>"A lost sled lies deep in the ice. What year was it left there?"</p>
      </hgroup>
    </header>
    <section class="panel site" aria-label="Drill site"><DrillSite/></section>
    <section class="panel" aria-label="Bench">
      <div class="notebook">
        if Verdict.of(game.current) is some(verdict) {
          <Outcome verdict={verdict}/>
        } else {
          <Coach/>
          <AnswerForm/>
        }
      </div>
      <Workbench/>
    </section>
    <dialog.ConfirmDialog/>
  </main>
}
