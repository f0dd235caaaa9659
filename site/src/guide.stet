// The key to the bench's picture, and the instructions.
import widgets/dialog
import ./words

pub view Legend() {
  <ul class="legend" aria-label="Key">
    <li><i class="stripes"></i>"One stripe a year, as thick as its snowfall"</li>
    <li><i class="ash"></i>"Ash from one eruption"</li>
    <li><i class="crust"></i>"Melt crust: 0 to 3 years lost"</li>
    <li><i class="tied"></i>"Tied to the bridge"</li>
    <li><i class="linked"></i>"Linked to another loose piece"</li>
  </ul>
}

pub view Instructions(on.close) {
  <dialog.Dialog aria-label="How to play" on.close={on.close()}>
    <h2>"How to play"</h2>
    <p>
      "Both glaciers got the same snow, but warm summers melted different years from each. "
      "Counting down either one would make the sled too young, so build a bridge of matching "
      "cores from the surface to the sled."
    </p>
    <ol>
      <li>
        <b>"Drill. "</b>
        "Press on a glacier to aim, and take a ten-meter core that overlaps the bridge's end. "
        "Dashed lines are ash on the radar. You have only so many cores."
      </li>
      <li>
        <b>"Slide. "</b>
        "Drag the core, or use the arrow keys, until its line fits the bridge's bars. "
        "A piece turns green when all of its overlap matches, and that's at least four stripes "
        "or has a band of ash."
      </li>
      <li>
        <b>"Mind the crusts. "</b>
        "Up to three years may be missing at each. Only the other glacier can say how many, "
        "and − and + leave room for them."
      </li>
      <li>
        <b>"Make rafts. "</b>
        "Loose pieces, which aren't green, link to each other by the same rule, and get a dashed "
        "blue outline. Linked cores with nothing green are a raft, and slide as one, so you can "
        "match deep cores first and bring them to the bridge together. − and + carry linked cores "
        "too, unless you turn off “{words.raft_switch}”. A link alone dates nothing."
      </li>
      <li>
        <b>"Name the year. "</b>
        "You get one try. There's a star for the right year, another for an unbroken bridge, "
        "and a third for using no more than one core over par."
      </li>
    </ol>
    <p>
      "Undo, or Ctrl+Z (Cmd+Z on a Mac), takes back your last slide, − or +, and then the one "
      "before. It costs no stars, but a drilled core stays spent."
    </p>
    <footer><button class="primary" on.click={on.close()}>"Got it"</button></footer>
  </dialog.Dialog>
}
