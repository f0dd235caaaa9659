# Stripes in Two Glaciers

A lost sled lies deep in the ice, and you want its year. Two neighboring glaciers recorded the same
thick and thin snowfalls, but warm summers melted different years from each. Drill short cores and
match their stripes, until an unbroken bridge runs from today's surface to the sled.

1. **Drill.** Press on a glacier, or use the buttons and the slider, and take a ten-meter core. You
   have only so many.
2. **Slide.** Drag the core along the ruler, or use the arrow keys (Shift for five years, Escape to
   call off a drag). A piece ties to the bridge, and turns green, when all of its overlap with a
   green piece matches, and that overlap is at least four stripes or has a band of ash.
3. **Mind the crusts.** A core breaks at each yellow melt crust, where up to three years may be
   missing. − and + leave room for them.
4. **Name the year.** You get one try. There's a star for the right year, another for a bridge, and
   a third for using no more than one core over par.

There are three levels of 9,999 valleys each, and the same level and number always give the same
ice. The lamp gives hints. Every move is saved in the browser, and open tabs share one expedition.

    stet run --watch    # serves it at http://127.0.0.1:8080, and needs Node 22.15 or later
    stet test           # the page's tests need Chromium
    stet prove
    stet release        # writes the site to site/dist

It's written in Stet, whose pages are experimental. It has been tried only in Chromium.

## The rules that it keeps

**Proved,** for every valley and every way of playing, of the calls that return:

- Every layer belongs to exactly one year, and has that year's snowfall and ash. Deeper layers are
  always older, and years go missing only at a crust. (`glacier.stet`, `valley.stet`)
- Each year back to the sled survives in at least one glacier. (`valley.stet`)
- Every piece of a core is a run of consecutive years, from the top down. (`dating.stet`)
- The bridge never lies. Each tied piece is at its true years, and if the bridge reaches the sled,
  it gives the sled's true age. That holds because no ash and no run of four snowfalls ever comes
  twice. (`expedition.stet`, `dating.stet`, `history.stet`)
- The bridge leaves out no piece that ties to it. (`bridge.stet`)
- The truth isn't given out before a year is named, and neither the answer nor the player's layout
  can be changed afterward. (`expedition.stet`)

**Checked on every move,** by a check that's proved: a core's deeper pieces stay at older years,
nothing hangs off the bench, and the surface stays at this year. (`bench.stet`)

**Kept by the types:** match scores use only the visible stripes. Scores, ties and hints are worked
out from the bench and the radar survey, which have no field for a date, and the valley is private
to `expedition.stet`. It's proved that what reaches the bench is cut from the stripes alone. Par,
and so the number of cores, is the one thing shown during play that's worked out from the dates.

**Only tested:**

- That every valley can be won. All 29,997 are played by the hints alone, and each is bridged
  before its cores run out.
- That both glaciers are missing some years, and no crust hides more than three.
- That a core has every whole layer in the barrel, and that a match score counts correctly.
- Turning ages into calendar years, the stars, and saving.
- All that the page draws and does. Its tests use the pointer, touch and the keys, and read back
  its words and pixels of both canvases.

## The code

site/src/rules/ has the rules, with no vars or views. site/src/paint/ draws the two canvases.
site/src/game.stet holds the state, and the other files beside it are the views, their layout and
their words. A saved game holds only the player's moves, so a change to how valleys are made
changes the ice under a saved game too.

It uses Stet's look, icons and dialogs. These parts might have fitted, and were left:

- extra/sortable puts things in order, but a core slides to a year and its lane is set by its depth.
- extra/zoomable and extra/gestures would compete with dragging a core. On a narrow screen the
  bench just scrolls.
- extra/undo: a slide or a gap is undone by doing the opposite, and a drilled core is meant to stay
  spent.
- widgets/shortcuts and toasts: the only keys belong to the focused core, and news of the bridge
  stays on the screen.
