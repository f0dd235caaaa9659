# Reviews

## 2027-01-09, at 8f1be83 (after Undo)

Two bugs were seen, and the second is slight. Both were seen in the built site, in Chromium.

### Bugs

Each case begins afresh in First season, valley 1, set out in 2027. A core is "at" the year of its
top stripe.

**1. On a touch screen, a tap on + can narrow the gap, and a tap on − can widen it.** It can also do
nothing. Each tap here was on the middle of the button, a second after the one before. Touch was
Chromium's emulation, and not a real phone.

- *+ narrows.* At 390 × 844, drill West 11–21 m, put Core 1 at 2006, and tap its + three times. The
  gap should read 1, 2, 3, as it does with a mouse. It read 1, 2, **1**. A page test with
  `add_touch_screen()` also fails at the third `tap("Widen gap 1 of Core 1")`. At 820 × 1180, with
  Core 1 at 2005, two taps on + gave 1 and then **0**.
- *− widens,* away from the bench's end. At 390 × 844, drill East 0–10 m and West 1.5–11.5 m, and put
  Core 2 at 2024. Tap its + twice, for a gap of 2, and then its −. The gap should be 1, as it is with
  a mouse. It was **3**. At 820 × 1180 that tap did nothing.

The buttons are labeled "Widen" and "Narrow", and a tap should do what its button says.

**2. The switch can stay off in a new expedition.** Open two tabs, and drill nothing. In the first,
turn the switch off and drag the Sled core to 2010. In the second, set out in First season, valley 1
again. README.md says that the switch is on "in each new expedition". The first tab got the fresh
bench, with its switch still off.

### For the owner to decide

- **A damaged save is dropped without a word.** README.md says that it gives a fresh start. I cut a
  bridged game of Deep ice short by 20 characters, and in another try moved its surface core by a
  year. Each time the page opened First season, valley 1, with no notice, and the next move replaced
  the save. The old text stays under another key, which a player can't get at. I found no way for
  play to damage a save.

### Tried, with nothing wrong

- Some 7,600 random steps in 59 games at all three levels, by mouse and keys, beside a separate model
  of README.md's rules. They had drilling, drags, Escape, − and +, the switch, Undo and reloads. The
  saved layout, scores, rafts, bridge and selected core agreed after each step, and the true years
  at the end.
- A muddled game in each of the 29,997 valleys. The lamp never named a hole that was already
  drilled, and never asked for a core when those on the bench could reach the sled.
- A bench of 14 cores, with 150 key presses and as many Undos, which gave back the first save.
- A tab that was frozen, or left and gone back to, while another drilled. A save that was replaced
  and then put back. Full storage, which gets a notice.
- Ctrl+Z with Caps Lock, and on Russian, Greek and German keyboards. Thai, Persian, Arabic and
  Japanese locales. Odd years and valley numbers, and Enter held down in the year's box.
- Drags with text selected, with the right button pressed, and ending over the valley.

The claims for Undo and for − and + say less than README.md did. In a scratch copy, an Undo that
moved nothing, and a − and + that moved nothing, still passed `stet prove` on their files. README.md
now says what's only tested there.
