# Reviews

## 2027-01-09, at 1007af4 (a second look after Undo)

This looked where the review below didn't, and the code hasn't changed since that one. Three more
bugs were seen, and the third is slight. All were seen in the built site, in Chromium. Phones and
touch were its emulation.

### Bugs

Each case begins afresh, set out in 2027. A core is "at" the year of its top stripe.

**1. On a phone that's held sideways, the ruler and the chart scroll out of sight.** At 800 × 360,
set out in Deep ice, valley 1, and drill East 6–16 m and West 11–21 m. Scroll down until the Sled
core is on the screen. README.md says that "the ruler and the chart stay in sight as the lanes
scroll", and How to play says to drag a core until its line fits the chart's bars. But the ruler, the
flag and the chart had all gone off the top. No way of scrolling the page and the bench shows the
ruler with the whole Sled core, or more than the bottom 8 pixels of the chart. It's much the same at
667 × 375, and in First season at 640 × 360. It's right at 844 × 390 and at 390 × 664.

**2. With a mouse held still, clicking − again can widen the gap.** The review below saw this only
by touch. At 1024 × 768, in First season, valley 1, with the switch on, drill West 13.5–23.5 m and
press End on Core 1. Click its + three times, for a gap of 3. Point at the middle of its −, and click
three times, a second apart, without moving. The gap should read 2, 1, 0, as it does at 1280 × 800
with the switch off. It read 2, 1, **2**, because the buttons moved and + came under the pointer.
With the switch on at 1280 × 800, 1440 × 900 and 1920 × 1080, the third click did nothing. It's rare:
in some 7,900 presses on random benches, − left the pointer 18 times, and + took its place in 5.

**3. A second finger that taps a dragged core ends the drag.** At 820 × 1180, in First season,
valley 1, drag the Sled core to 2010 and keep that finger down. Tap the same core with another finger,
and then move the first one four years further left. README.md says that what a second finger does
during a drag "is part of that move", so the core should be at 2014, with Undo still disabled. It
stayed at **2010**, and Undo was enabled while the first finger was still down.

### For the owner to decide

- **Enter, pressed twice on "New expedition", abandons the game.** Drill a core, put the focus on that
  button, and press Enter twice, 0.2 s apart. The second press sets out in a random valley before the
  warning can be read, and the old game can't be got back.
- **A light high-contrast theme hides the selected core's line.** With forced colors, the chart's
  line is nearly white on white, and the key loses its samples of stripes, ash and crust.
- **A dragged core leaves the pointer if the bench scrolls.** At 500 × 900 in Deep ice, hold a core
  and scroll sideways with the wheel. The core keeps its year and goes out of sight, still held.

### Tried, with nothing wrong

- Some 1,500 random layouts in 112 games, at all three levels and at seven widths from 390 to 1920.
  No caption overlapped another or a gap's buttons, and no − or + was covered or out of reach. Each
  press that reached its button changed the gap by one year, the right way.
- `atlas.tests` run as JavaScript: all 29,997 valleys and their pars are the same as in native code.
- Eight kinds of hint at 25 widths. From 360 pixels up, a change of hint doesn't move the bench.
- The aim and the depth slider at the bottom of glaciers of different depths. Ctrl+Z with the focus
  on the slider, the switch, the lamp or nothing, and under both dialogs.
- A double tap on "Set out" where Drill lies under it, which spends no core.
- Another tab that drills during a drag, or names a year while this one is asking about its own.
- Two fingers on two cores of a raft, and then Undo. Storage that's blocked, which gets a notice.
- 25 new expeditions in a row, with no growth in nodes or listeners. A bench of 14 cores with the lamp
  on and the processor slowed six times, where the slowest key took a quarter of a second.

## 2027-01-09, at 8f1be83 (after Undo)

Two bugs were seen, and the second is slight. Both were seen in the built site, in Chromium.

### Bugs

Each case begins afresh in First season, valley 1, set out in 2027. A core is "at" the year of its
top stripe.

**1. On a touch screen, a tap on + can narrow the gap, and a tap on − can widen it.** It can also do
nothing. Each tap here was on the middle of the button, a second after the one before. Touch was
Chromium's emulation, and not a real phone.

- *+ narrows.* At 390 × 844, drill West 11–21 m, put Core 1 at 2006, and tap its + three times. The
  gap should read 1, 2, 3, as it does with a mouse. It read 1, 2, **1**. A page test with
  `add_touch_screen()` also fails at the third `tap("Widen gap 1 of Core 1")`. At 820 × 1180, with
  Core 1 at 2005, two taps on + gave 1 and then **0**.
- *− widens,* away from the bench's end. At 390 × 844, drill East 0–10 m and West 1.5–11.5 m, and put
  Core 2 at 2024. Tap its + twice, for a gap of 2, and then its −. The gap should be 1, as it is with
  a mouse. It was **3**. At 820 × 1180 that tap did nothing.

The buttons are labeled "Widen" and "Narrow", and a tap should do what its button says.

**2. The switch can stay off in a new expedition.** Open two tabs, and drill nothing. In the first,
turn the switch off and drag the Sled core to 2010. In the second, set out in First season, valley 1
again. README.md says that the switch is on "in each new expedition". The first tab got the fresh
bench, with its switch still off.

### For the owner to decide

- **A damaged save is dropped without a word.** README.md says that it gives a fresh start. I cut a
  bridged game of Deep ice short by 20 characters, and in another try moved its surface core by a
  year. Each time the page opened First season, valley 1, with no notice, and the next move replaced
  the save. The old text stays under another key, which a player can't get at. I found no way for
  play to damage a save.

### Tried, with nothing wrong

- Some 7,600 random steps in 59 games at all three levels, by mouse and keys, beside a separate model
  of README.md's rules. They had drilling, drags, Escape, − and +, the switch, Undo and reloads. The
  saved layout, scores, rafts, bridge and selected core agreed after each step, and the true years
  at the end.
- A muddled game in each of the 29,997 valleys. The lamp never named a hole that was already
  drilled, and never asked for a core when those on the bench could reach the sled.
- A bench of 14 cores, with 150 key presses and as many Undos, which gave back the first save.
- A tab that was frozen, or left and gone back to, while another drilled. A save that was replaced
  and then put back. Full storage, which gets a notice.
- Ctrl+Z with Caps Lock, and on Russian, Greek and German keyboards. Thai, Persian, Arabic and
  Japanese locales. Odd years and valley numbers, and Enter held down in the year's box.
- Drags with text selected, with the right button pressed, and ending over the valley.

The claims for Undo and for − and + say less than README.md did. In a scratch copy, an Undo that
moved nothing, and a − and + that moved nothing, still passed `stet prove` on their files. README.md
now says what's only tested there.
