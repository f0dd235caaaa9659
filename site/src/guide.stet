// The key to the bench's picture, and the instructions.
import widgets/dialog

pub view Legend() {
  <ul class="legend" aria-label="Key">
    <li><i class="stripes"></i>"One stripe a year, as thick as its snowfall"</li>
    <li><i class="ash"></i>"Ash from one eruption"</li>
    <li><i class="crust"></i>"Melt crust: 0 to 3 years lost"</li>
    <li><i class="tied"></i>"Tied to the bridge"</li>
    <li><i class="linked"></i>"Linked to another loose piece"</li>
  </ul>
}

pub view Instructions(on.close) {
  <dialog.Dialog aria-label="How to play" on.close={on.close()}>
    <h2>"How to play"</h2>
    <p>
      "Both glaciers got the same snow, but warm summers melted different years from each. "
      "Counting down either one would make the sled too young, so build a bridge of matching "
      "cores from the surface to the sled."
    </p>
    <ol>
      <li>
        <b>"Drill. "</b>
        "Press on a glacier to aim, and take a ten-meter core that overlaps the bridge's end. "
        "Dashed lines are ash on the radar. You have only so many cores."
      </li>
      <li>
        <b>"Slide. "</b>
        "Drag the core, or use the arrow keys, until its line fits the bridge's bars. "
        "A piece turns green when all of its overlap matches, and that's at least four stripes "
        "or has a band of ash."
      </li>
      <li>
        <b>"Mind the crusts. "</b>
        "Up to three years may be missing at each. Only the other glacier can say how many, "
        "and − and + leave room for them."
      </li>
      <li>
        <b>"Name the year. "</b>
        "You get one try. There's a star for the right year, another for an unbroken bridge, "
        "and a third for using no more than one core over par."
      </li>
    </ol>
    <footer><button class="primary" on.click={on.close()}>"Got it"</button></footer>
  </dialog.Dialog>
}
