# Stripes in Two Glaciers

This is a puzzle for the browser, about dating ice by its layers. A lost sled lies deep in the ice,
and you want its year. Two neighboring glaciers recorded the same thick and thin snowfalls, but warm
summers melted different years from each, so you can't just count down. You drill short cores and
match their stripes, until an unbroken bridge runs from today's surface to the sled.

To start it, run this in the project's folder, and open http://127.0.0.1:8080. It needs Stet, and
Node 22.15 or later.

    stet run --watch

The rest of this page covers [how to play](#how-to-play), [the rules](#the-rules),
[the limits](#limits), [what is proved](#what-is-proved),
[what is only tested](#what-is-only-tested) and [the code](#the-code).

## How to play

The page shows the valley, where you drill, and the bench, where your cores lie along a ruler of
years. Each stripe of a core is one year's snow. Green ice is part of the bridge, and the chart under
the ruler has a bar for each of the bridge's years.

To aim the drill, press on a glacier, or use the buttons and the slider below it, and then press
Drill. To slide a core, drag it, or click it and use the arrow keys, with Shift for five years at a
time. Look for the place where its line fits the chart's bars. If you're stuck, the lamp gives hints.

### A first game

A new player starts in First season, valley 1, and "New expedition" can bring you back to it. The
ruler begins at the year in which you set out, by your own calendar. **This example assumes 2027,** so
in 2028, add one to every year. A core is "at" the year of its top stripe.

The bench opens with the Surface core at 2027 and the Sled core at 2005, which is only where it's
parked. The bridge reaches back to 2023, where the Surface core breaks at a yellow melt crust. Leave
"Move linked cores together" on.

1. Drill East 0–10 m. Core 1 is from the surface too, so it's green at once, and the bridge reaches
   back to 2017.
2. Press the Surface core's + twice, for the two years that West Glacier lost at that crust. Its lower
   piece turns green, and the bridge reaches back to 2016.
3. Drill West 6.5–16.5 m, and drag Core 2 to 2019. The bridge reaches back to 2008.
4. Drill West 12–22 m. Core 3 happens to land where it matches the Sled core, so the two are a raft.
5. Drag Core 3 to 2011. It carries the Sled core to 2009, the bridge reaches the sled, and the flag
   reads 1999.
6. Type 1999 and press "Date the sled". You've bridged it with three cores, where par is 3, and you get
   three stars.

## The rules

### Valleys and cores

There are three levels of 9,999 valleys each, and the same level and number always give the same ice.
A core is ten meters long, and you have only so many. It breaks into pieces at each melt crust, where
up to three years may be missing.

### The bridge, links and rafts

- **The bridge** starts with the pieces from the surface. Another piece ties to it, and turns green,
  when all of its overlap with a green piece matches, and that overlap is at least four stripes or
  has a band of ash.
- **Links** let you match deep cores with each other first. A piece is loose if it isn't green. Loose
  pieces of different cores link by the rule for ties, and get a dashed blue outline. A link dates
  nothing, so the bridge, the flag and the stars still need the surface.
- **A raft** is two or more cores with no green piece, joined by links directly or through one
  another. A core with a green piece doesn't join others into a raft, though its loose pieces can
  link.
- **Scores** are given for each core against the bridge, unless it's "off the bridge". A core that has
  loose stripes beside the selected core's loose stripes also says how many of those match, as in "4
  of 7 match Core 1". Those stripes get ticks and crosses, and the chart shows their snowfall.

### Sliding

- **A slide** of one core in a raft carries the rest, until any reaches an end of the bench. A core
  with a green piece slides alone, and is never carried. A core from the surface doesn't slide.
- **A drag** keeps the cores that it began with, and Escape calls it off and puts them all back. It
  belongs to the finger or mouse that began it, until that lifts, and another on the same core does
  nothing.
- **The switch,** "Move linked cores together", is on after a reload and in each new expedition.
  While it's off, nothing is carried, either by a slide or by − and +.

### Gaps

- **− and +** change the gap at a crust, to leave room for the missing years. They move the part of
  the core below the crust, or the part above if that has no green piece and the lower one is green or
  at the bench's end.
- **That part carries** the cores that hang on it by links, directly or through one another, except
  any that also hang on the other part. If that won't fit, the other part moves with what hangs on it,
  unless it has a green piece. If neither can move, the button is disabled.
- **A press** takes effect when it's let go, and does what the button said as it began. Sliding a
  button's width away calls it off.
- **A press pins the buttons** where they are, so the next press on that spot does the same, even if
  the crust has moved from under them. They rejoin it when the core is slid or carried, when another
  of its gaps is pressed, or at a reload. The core's other pairs step aside for them, and every pair
  keeps two years clear of the bench's ends.

### Undo

- **Undo** puts the cores back as they lay before the last move, with their gaps and any cores that
  were carried, whichever way the switch is now. Further presses go further back. It costs no stars,
  and leaves the switch, the lamp and the aim as they are.
- **Its keys** are Ctrl+Z and Cmd+Z, except in a text box or under a dialog. Its button, by the
  switch, is disabled during a drag or with nothing to take back, and is gone once a year is named.
- **A move** is a whole drag, a key press that slides a core, or a press of − or +, unless it leaves
  everything where it was. What a key or a second finger does during a drag is part of that move.
- **Drilling isn't taken back.** Earlier moves still can be, and the new core stays where it lies.
- **The core that was moved** is selected again, and a narrow bench scrolls sideways to it. If any
  core has the keyboard's focus, that passes to this one.
- **A tab forgets its moves** at a reload, in a new expedition, and as soon as another tab changes
  the bench. That includes drilling there, and a drag there that's later called off. A drag that's
  under way here at that moment is forgotten too.

### Hints

The lamp first points out a piece that would reach the bridge's end or bring it the sled, and says to
turn the switch off if linked cores are in the way. Next it names two cores that one slide would put
into one raft, even when no cores are left to drill. Only then does it suggest drilling.

It never makes a raft by pulling a core out of the bridge or out of another raft, which could go
round in circles. So if two rafts would join and the switch is off, it says to turn it on.

### Naming the year

You get one try. There's a star for the right year, another for a bridge that reaches the sled, and a
third for drilling no more than one core over par.

### Saved games and tabs

Every move and every Undo is saved in the browser. Open tabs share one expedition, though each has its
own aim, lamp and switch. While "New expedition" warns that a game would be abandoned, the keys start
on Cancel.

### Windows and themes

The ruler and the chart stay in sight as the lanes scroll, and each core can be brought on screen
below them, with its − and +. In a narrow window, each caption goes above its core, and a sign points
to the sled while it's off to the side.

In a high-contrast theme, the bench, the key's samples, the supply of cores, the stars and the lit
lamp keep their own colors, on their own dark ground. The rest of the page follows the theme.

## Limits

- Par is on show, though it's worked out from the dates. It can improve a blind guess from one in
  seven to about one in five.
- Setting out in the same valley again gives back the cores and the try, and the replay isn't marked.
- The hints may not earn the third star. They can't see the dates, and often take too many cores.
- Undo goes back at most 1,000 moves, and there's no redo.
- A damaged save gives a fresh start, with no notice. Nothing stops a player who edits their save.
- A core that you're holding keeps its year if the bench is scrolled under it.
- If nothing has been drilled and one tab sets out again in the same valley, the other tabs keep their
  switch as it was, since they take that for a move.
- The window has to be at least 360 × 320, not counting scroll bars, to show every core with the chart.
- Stet's pages are experimental, and the game has been tried only in Chromium. Phones, touch and
  themes were tried only in its emulation.

## What is proved

These hold for every valley and every way of playing. The proofs cover site/src/rules/ and
`button_places.stet`, and not the page that uses them. They don't rule out a crash or a hang.

- **The ice has one history.** Every layer belongs to exactly one year, and has that year's snowfall
  and ash. Deeper layers are always older, and years go missing only at a crust, never more than three
  in a row. Each year back to the sled survives in at least one glacier. (`glacier.stet`,
  `valley.stet`)
- **A core** has every whole layer in the barrel and no other, in order, and each of its pieces is a
  run of consecutive years. The true years that it's given after the answer are those of the layers
  that it was cut from. (`core.stet`, `dating.stet`, `expedition.stet`)
- **The drill** takes a core just when the game is under way, one is left, and the spot is new and is
  one that the radar offers. So the cores never go over their limit, and none is given back.
  (`expedition.stet`)
- **The bridge never lies.** Each tied piece is at its true years, and if the bridge reaches the sled,
  it gives the sled's true year. That holds because no ash and no run of four snowfalls ever comes
  twice. It leaves out no piece that ties to it. (`expedition.stet`, `dating.stet`, `history.stet`,
  `bridge.stet`)
- **Links never lie.** Linked pieces are their true number of years apart, wherever they are on the
  bench. (`expedition.stet`, `dating.stet`)
- **A core's raft** has just the cores that links join to it, directly or through one another, and
  none with a green piece. (`rafts.stet`)
- **A score against the bridge** counts each stripe of a core that lies beside a green stripe of
  another, once, and says whether the two match. Stripes match just when their years had the same
  snowfall and ash, so a core at its true years never clashes with the bridge. (`bridge.stet`,
  `history.stet`, `expedition.stet`)
- **A score between two cores** counts each year on the ruler where both have a loose stripe, once,
  and says whether the two match. (`links.stet`)
- **The bench checks every layout,** on each move and on loading a save, and that check is proved. It
  accepts a layout just when each core's deeper pieces are at older years, each gap is 0 to 3 years,
  nothing hangs off the bench, and the surface is at this year. (`bench.stet`, `bench_proofs.stet`)
- **A slide** moves a core and those that it carries by the same number of years, and moves no other.
  It stops short only at an end of the bench, or because a core from the surface can't move, and it
  always passes the bench's check. (`bench.stet`, `bench_proofs.stet`)
- **The layout that − or + offers** has its gap changed by just the years asked for, and no other gap
  changed. It never moves another core that has a green piece. While the switch is off, it moves no
  other core at all, and − offers one for every open gap. (`gaps.stet`)
- **A core's pairs of − and +** are placed at least four years apart and two from the bench's ends,
  and a pair that's pinned stays at its year. (`button_places.stet`)
- **Undo** neither spends nor gives back a core or the try. Any earlier layout can be put back
  exactly, gaps and all, without moving the cores drilled since. (`moves.stet`, `bench_proofs.stet`)
- **The flag** is sure of its year just when the bridge reaches the sled, in whichever core, or a year
  has been named. It then has the sled's true year. (`flag.stet`)
- **The answer is final.** Once a year is named, no move changes anything. (`expedition.stet`)
- **The verdict** has the sled's true calendar year, and the stars are as "Naming the year" says.
  Naming the year that the bridge shows always earns at least two. (`verdict.stet`)
- **A save** that's accepted gives back the cores, layout and answer that it lists. (`logbook.stet`)
- **The dates stay hidden.** Two games with the same level, ruler, bench, radar and par get the same
  scores, bridge, links, rafts, hints and refusals, whatever their dates are. They still look the
  same after the same slide or gap, and after drilling a core that looks the same in both. Cores and
  radar are made from the stripes alone, and the truth isn't given out before a year is named.
  (`secrecy.stet`, `expedition.stet`)

The compiler also keeps the views from the dates during play, apart from par and so the number of
cores. The valley is private to `expedition.stet`, and the `only` lines in package.stet stop other
files from making it again, from writing the save, or from drilling or naming a year in a copy of the
game. That trusts the files that those lines name, chiefly `expedition.stet`, `logbook.stet` and
`game.stet`.

## What is only tested

- **Every valley can be won.** All 29,997 are played by the hints alone, with the page's own moves,
  starting with the switch on and with it off. Each is bridged and dated before its cores run out.
- **The hints can be followed** after stray cores, slides, rafts and wrong gaps. Some 6,000 such games
  are won too, both ways, once the wasted cores are given back. With the switch on, the lamp doesn't
  suggest drilling while a loose core's drag could make a raft.
- **A valley never changes.** `atlas.tests` has a hash of all 29,997, with their opening cores and
  par, and one valley is checked in the browser as well.
- **The puzzle isn't given away.** Both glaciers are missing some years, and the Sled core starts at
  the far end of the bench, and not where it belongs.
- **The radar** offers the right spots to the drill.
- **Loose pieces that match do link.**
- **− and +** move the right part of a core and carry the right cores, and the bench takes the layout
  that they offer. A press pins its pair, and four years is room enough for one.
- **The page makes the right move** for a key, a press or a drag, and heeds the switch. Presses and
  drags are also tried at random, by mouse and by finger.
- **Undo** puts back the layout from before the last move, selects the right core, and forgets moves
  when it should. Random games are taken back to their start, beside a model that keeps every bench
  whole.
- **Every game's save is accepted,** and it's written after each move or Undo and shared by tabs. A
  damaged one gives a fresh start.
- **The page draws and says the right things,** including the years on the ruler, the flag's question
  mark, and the wording of scores, hints and the verdict. Its tests read back its words and the pixels
  of its canvases, and one plays the first game above. test/high_contrast.mjs reads screenshots of it
  in forced colors.

## The code

    stet test --scripts # runs the tests, which need Chromium
    stet prove          # proves the claims
    stet release        # writes the site to site/dist

- site/src/rules/ has the rules, with no vars or views.
- site/src/game.stet holds the state, and the files beside it are the views and their words.
- site/src/workbench/ has the bench's parts. Its measurements are in `geometry.stet`, apart from those
  that only style sheets use, which are in site/style.css.
- site/src/paint/ draws the valley and the bench.
- The page's tests are filed by subject, and their helpers are in `play.tests` and `pointers.tests`.

A saved game holds only the player's moves, so how valleys are made must never change. They use only
the draws that Stet promises to keep (`dice.stet`). If `atlas.tests` fails, mend the generator and
leave the hashes alone. A new method of Expedition isn't covered by `secrecy.stet` until it's added
there.

The page uses Stet's look, icons, dialogs, extra/undo and widgets/shortcuts. These parts might have
fitted, and were left:

- extra/sortable puts things in order, but a core slides to a year and its lane is set by its depth.
- extra/zoomable and extra/gestures would compete with dragging a core. On a narrow screen the
  bench just scrolls.
- widgets/toasts shows news for a moment, but news of the bridge stays on the screen, and so does Undo.
