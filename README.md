# Stripes in Two Glaciers

A lost sled lies deep in the ice, and you want its year. Two neighboring glaciers recorded the same
thick and thin snowfalls, but warm summers melted different years from each. Drill short cores and
match their stripes, until an unbroken bridge runs from today's surface to the sled.

1. **Drill.** Press on a glacier, or use the buttons and the slider, and take a ten-meter core. You
   have only so many.
2. **Slide.** Drag the core along the ruler, or use the arrow keys (Shift for five years, Escape to
   call off a drag). A piece ties to the bridge, and turns green, when all of its overlap with a
   green piece matches, and that overlap is at least four stripes or has a band of ash.
3. **Mind the crusts.** A core breaks at each yellow melt crust, where up to three years may be
   missing. − and + leave room for them.
4. **Make rafts.** Loose cores link to each other by the same rule, and then slide together. See
   "Links and rafts" below.
5. **Name the year.** You get one try. There's a star for the right year, another for a bridge, and
   a third for using no more than one core over par.

There are three levels of 9,999 valleys each, and the same level and number always give the same
ice. The lamp gives hints, and Undo takes back a slip. Every move is saved in the browser, and open
tabs share one expedition, though each has its own aim, lamp and switch. The surface has the year in
which the player set out, by their own calendar. While "New expedition" warns that a game would be
abandoned, the keys start on Cancel.

    stet run --watch    # serves it at http://127.0.0.1:8080, and needs Node 22.15 or later
    stet test --scripts # the page's tests need Chromium
    stet prove
    stet release        # writes the site to site/dist

It's written in Stet, whose pages are experimental. It has been tried only in Chromium.

## Links and rafts

Deep cores can be matched with each other first, and brought to the bridge together.

- **Links.** A piece is loose if it isn't green. Loose pieces of different cores link by the rule
  for ties, and get a dashed blue outline. A link dates nothing: the bridge, the flag and the stars
  still need the surface.
- **Scores.** Each core has a score against the bridge, or is "off the bridge". One that has loose
  stripes beside the selected core's loose stripes also says how many of those match, as in "4 of 7
  match Core 1". Those stripes get ticks and crosses, and the chart shows their snowfall.
- **Rafts.** Two or more cores with no green piece, joined by links directly or through one another,
  are a raft. Sliding one slides them all, until any reaches an end of the bench. A drag keeps the
  cores that it began with, and Escape puts them all back. A core with a green piece slides alone,
  is never carried, and doesn't join other cores into a raft, though its loose pieces can link.
- **Gaps.** − and + move the part of the core below the crust, or the part above if that has no green
  piece and the lower one is green or at the bench's end. They carry the cores that hang on that
  part by links, directly or through one another, except any that also hang on the other part. If
  that won't fit, the other part moves with what hangs on it, unless it has a green piece. If
  neither can, the button is disabled.
- **The switch,** "Move linked cores together", is on after a reload and in each new expedition.
  When it's off, nothing is carried.
- **The lamp** first points out a piece that would reach the bridge's end or bring it the sled, and
  says to turn the switch off if linked cores are in the way. Next it names two cores that one slide
  would put into one raft, even when no cores are left to drill. Only then does it suggest drilling.
  It never makes a raft by pulling a core out of the bridge or out of another raft, which could go
  round in circles. So if two rafts would join and the switch is off, it says to turn it on.

The ruler and the chart stay in sight as the lanes scroll. In any window of 360 × 320 or more, not
counting scroll bars, each core can be brought on screen below them, with its − and +. In a narrow
window, each caption goes above its core, and a sign points to the sled while it's off to the side.

In a high-contrast theme, the bench, the key's samples, the supply of cores, the stars and the lit
lamp keep their own colors, on their own dark ground. The rest of the page follows the theme.

## Presses and drags

- **− and +** do what they said as the press began, when it's let go. Sliding a button's width away
  calls it off.
- **They stay where they were pressed,** so the next press on that spot does the same, even if the
  crust has moved from under them. They rejoin it when the core is slid or carried, or another of
  its gaps is pressed. The core's other pairs step aside for them, and every pair keeps two years
  clear of the bench's ends.
- **A drag** belongs to the finger or mouse that began it, until that lifts. Another on the same core
  does nothing.

## Undo

The button by the switch puts the cores back as they lay before the last move, gaps and all, and
selects the core that was moved. So does Ctrl+Z or Cmd+Z, except in a text box or under a dialog.
Further presses go further back, for up to 1,000 moves. There's no redo, and it costs no stars.

- **A move** is a whole drag, a key press that slides a core, or a press of − or +, unless it leaves
  everything where it was. What a key or a second finger does during a drag is part of that move.
- **Carried cores** go back too, whichever way the switch is now. The switch, the lamp and the aim
  stay as they are. What Undo leaves is saved, and shown in other tabs.
- **Drilling isn't taken back.** Earlier moves still can be, and the new core stays where it lies.
- **It's disabled** with nothing to take back and during a drag, and is gone once a year is named.
- **A tab forgets its moves** at a reload, in a new expedition, and as soon as another tab changes
  the bench. That includes drilling there, and a drag there that's later called off. A drag that's
  under way here at that moment is forgotten too.
- **The keys follow it.** If a core has the keyboard's focus, that passes to the core that Undo
  selects. A narrow bench scrolls sideways to that core.

## Settled by the owner

- **Par stays on show,** though it's worked out from the dates. It can improve a blind guess from
  one in seven to about one in five.
- **Replays stay unmarked.** Setting out in the same valley again gives back the cores and the try.
- **Hints needn't earn the third star.** They can't see the dates, and often take too many cores.

These limits stay too:

- **A damaged save** gives a fresh start, with no notice.
- **A held core keeps its year** if the bench is scrolled under it.
- **Other tabs keep their switch** if nothing has been drilled and one sets out again in the same
  valley, since that counts as a move there.

## The rules that it keeps

**Proved,** for every valley and every way of playing. The proofs cover the rules in site/src/rules/
and button_places.stet, and don't rule out a crash or a hang. That the page turns a press or a drag into the
right move, heeds the switch, and shows the result, is only tested.

- *The ice.* Every layer belongs to exactly one year, and has that year's snowfall and ash. Deeper
  layers are always older, and years go missing only at a crust, never more than three in a row.
  Each year back to the sled survives in at least one glacier. (`glacier.stet`, `valley.stet`)
- *Cores.* A core has every whole layer in the barrel and no other, in order, and each of its pieces
  is a run of consecutive years. The true years that it's given after the answer are those of the
  layers that it was cut from. (`core.stet`, `dating.stet`, `expedition.stet`)
- *The drill* takes a core just when the game is under way, one is left, and the spot is new and is
  one that the radar offers. So the cores never go over their limit, and none is given back.
  (`expedition.stet`)
- *A score against the bridge* counts each stripe of a core that lies beside a green stripe of
  another, once, and says whether the two match. Stripes match just when their years had the same
  snowfall and ash, so a core at its true years never clashes with the bridge. (`bridge.stet`,
  `history.stet`, `expedition.stet`)
- *A score between two cores* counts each year on the ruler where both have a loose stripe, once, and
  says whether the two match. (`links.stet`)
- *Links never lie.* Linked pieces are their true number of years apart, wherever they are on the
  bench. That matching pieces do link is only tested. (`expedition.stet`, `dating.stet`)
- *Rafts.* A core's raft has just the cores that links join to it, directly or through one another,
  and none with a green piece. (`rafts.stet`)
- *A slide* moves a core and those that it carries by the same number of years, and moves no other.
  It's never refused during play, and stops short only at an end of the bench, or because a core
  from the surface can't move. (`bench.stet`)
- *− and +* never move another core that has a green piece. While the switch is off, they move no
  other core at all, and − is enabled for every open gap. The layout that an enabled one offers has
  its gap changed by just the years asked for, and no other gap changed. That the bench takes that
  layout is only tested. (`gaps.stet`)
- *A core's pairs of − and +* are placed at least four years apart and two from the bench's ends, and
  a pinned pair stays at its year. That a press pins its pair, and that four years is room enough, is
  only tested. (`button_places.stet`)
- *Undo* neither spends nor gives back a core or the try. Any earlier layout can be put back exactly,
  gaps and all, without moving the cores drilled since. That Undo does put back the layout from
  before the last move is only tested. (`moves.stet`)
- *The dates stay hidden.* Two games with the same level, ruler, bench, radar and par get the same
  scores, bridge, links, rafts, hints and refusals, whatever their dates are. They still look the
  same after the same slide or gap, and after drilling a core that looks the same in both. Cores and
  radar are made from the stripes alone, and the truth isn't given out before a year is named.
  (`secrecy.stet`, `expedition.stet`)
- *The bridge never lies.* Each tied piece is at its true years, and if the bridge reaches the sled,
  it gives the sled's true year. That holds because no ash and no run of four snowfalls ever comes
  twice. It leaves out no piece that ties to it. (`expedition.stet`, `dating.stet`, `history.stet`,
  `bridge.stet`)
- *The flag* loses its question mark just when the bridge reaches the sled, in whichever core, or a
  year has been named, and then has the sled's true year. (`flag.stet`)
- *The answer is final.* Once a year is named, no move changes anything. (`expedition.stet`)
- *The verdict* has the sled's true calendar year, and the stars are as step 5 above says. Naming
  the year that the bridge shows always earns at least two. (`verdict.stet`)
- *A save* that's accepted gives back the same cores, layout and answer. (`logbook.stet`)

**Checked on every move and on loading a save,** by a check that's proved: a core's deeper pieces
stay at older years, each gap is 0 to 3 years, nothing hangs off the bench, and the surface stays at
this year. The bench accepts every layout that keeps those rules, and no other. (`bench.stet`)

**Kept by the compiler:** no view can get at the dates during play. The valley is private to
`expedition.stet`, and the `only` lines in package.stet stop other files from making it again, from
writing the save, or from drilling or naming a year in a copy of the game. That trusts the files
that those lines name, chiefly `expedition.stet`, `logbook.stet` and `game.stet`. A new method of
Expedition isn't covered by `secrecy.stet` until it's added there. Par, and so the number of cores,
is the one thing shown during play that's worked out from the dates. None of this stops a player who
edits their save.

**Only tested:**

- That every valley can be won. All 29,997 are played by the hints alone, with the page's own moves,
  starting with the switch on and with it off. Each is bridged and dated before its cores run out.
- That the hints can still be followed after stray cores, slides, rafts and wrong gaps. Some 6,000
  such games are won too, both ways, once the wasted cores are given back.
- That with the switch on, the lamp doesn't suggest drilling while a loose core's drag could make a
  raft.
- That a valley never changes. `atlas.tests` has a hash of all 29,997, with their opening cores and
  par, and one valley is checked in the browser as well.
- That the sled's core starts at the far end of the bench, and not where it belongs.
- That both glaciers are missing some years.
- That every gap that the bench offers is legal, which part of a core it moves and which cores that
  carries, and where the radar lets the drill go.
- What counts as one move, which core Undo selects, and when moves are forgotten. Random games are
  taken back to their start, beside a model that keeps every bench whole.
- That a press of − or + does what its button said, and that a drag stays with its pointer. Both are
  tried at random, by mouse and by finger. Phones, touch and themes are Chromium's emulation.
- That every game's save is accepted, and that it's written after each move or Undo and shared by
  tabs. A damaged save gives a fresh start.
- All that the page draws, says and does, including the years on the ruler and the wording of
  scores, hints and the verdict. Its tests use the pointer, touch and the keys, and read back its
  words and pixels of its canvases. test/high_contrast.mjs reads screenshots of it in forced colors.

## The code

site/src/rules/ has the rules, with no vars or views. site/src/paint/ draws the valley and the bench.
site/src/game.stet holds the state, and the other files beside it are the views, their layout and
their words. A saved game holds only the player's moves, so how valleys are made must never change.
They use only the draws that Stet promises to keep (`dice.stet`). If `atlas.tests` fails, mend the
generator and leave the hashes alone.

It uses Stet's look, icons, dialogs, extra/undo and widgets/shortcuts. These parts might have fitted,
and were left:

- extra/sortable puts things in order, but a core slides to a year and its lane is set by its depth.
- extra/zoomable and extra/gestures would compete with dragging a core. On a narrow screen the
  bench just scrolls.
- widgets/toasts: news of the bridge stays on the screen, and so does Undo.
