# Reviews

## 2027-01-08, at 0ee7d6d

I played the built page in Chromium by keys, mouse and emulated touch, in about twenty window sizes.
These were all right:

- Four random nights with changes of ice, tempo, scale and voice. After each of 424 moves, the marks
  and the screen reader's labels matched a separate model. Each piece gave the same file in the
  morning as in the next night, after more choices.
- The longest piece, downloaded three times running: 585 MB in 21 s, and the same each time.
- A night after 30 hours on a wound-on clock, old stored choices, blocked storage and a second tab.
- A bird that's held while the ice changes, two hands on one bird, and a key held through dusk.
- The tick's timing in the page's output, after twenty tab switches and on a slow or busy processor.

Nothing was judged by ear, or tried on a real phone or in another browser.

### Bugs

**1. After a hiccup, playing along with the tick comes back off the beat.**

- *Input.* Switch Tick on at 100. Interrupt the sound once for 80 ms (I suspended the AudioContext
  and resumed it), or hold the page up once for 1,065 ms (a busy loop in a frame). Wait 15 seconds.
  Pluck a bird on eight ticks running, timed by the ticks in the page's output, with the second pluck
  40 ms early and the third 40 ms late.
- *Right answer.* Honks at 0, 4, 8, 12, 16, 20, 24 and 28 sixteenths, every two bars, as it gives with
  no hiccup. Every pluck is within 45 ms of the beat that's heard, and README.md says that a phrase
  that's in time keeps its sixteenths. Its exception for a speaker's delay doesn't apply, since this
  was measured before any speaker.
- *What it did.* The bird's stars were at 0, 4, 9, 13, 17, 21, 25 and 29, every four bars, after
  either hiccup. The ticks were still about 65 ms from where they had been, and showed no sign of
  coming back. At 160, after the held-up page, eight plucks within 5 ms of the ticks all came back a
  sixteenth early, at 3, 7, 11 and so on.
- I had to cause both hiccups. Tab switches and a busy processor didn't bring one about here.

**2. In a small, squarish window, the birds' marks run together and can't be counted.**

- *Input.* Choose Thick in a window of 320 by 350, or 360 by 380 as on a phone's split screen.
- *Right answer.* Twelve marks that can be counted and don't touch a neighbour's. The ticket's case 7
  asks that at 320 pixels wide, and the marks must always show the plucks left.
- *What it did.* All 144 marks made one strip. Neighbours overlapped by 9 pixels at 320 by 350, by 6
  at 360 by 380, and by 2 at 412 by 420. On Usual it was 14, 11 and 7. At 320 by 356 they're apart.

**3. On a touch screen 320 pixels wide, the title runs into the stars' names.** This is only looks.

- *Input.* Play until morning at 320 by 568, with touch emulated.
- *Right answer.* Each row's name is legible and clear of the title, as README.md says for a phone.
- *What it did.* The title wrapped to two lines, and the top row's E was printed over "until".

### For the owner to decide

I saw each of these. They may be as you want them.

- **Should the tap that closes Tune play a bird?** At 390 by 844, most of the room under Tune belongs
  to the birds. I plucked one four times, chose Thin, and tapped under Tune to close it. That freed
  the bird for good, with the stray tap in its rhythm.
- **Should ice that's chosen in one tab change another tab's night?** Choosing Thin in a second tab,
  as to show a friend, took a bird in the first from six plucks left to one. README.md allows it, and
  choosing Thick again undoes it, until the bird is played.
- **Should nearly even playing come back as a limp?** At 100, gaps of 372 and 378 ms in turn came back
  as 2, 3, 2, 3 sixteenths. That follows the rule on rounding, but README.md also says that even
  playing at other tempos stays even, and no hand is steadier than that.
- **Should the next sunrise replace an unsaved piece without asking?** It does, as README.md says.
  With "By itself" and Thin, that can come quickly.
- **Is 585 MB all right for the longest file?** You accepted 235 MB. README.md says that a phone may
  not have the memory to save it, and the page gives no warning. I couldn't try that.
- **Does a dead key need its own label?** The French ^ plays its bird, but stays labelled "[", though
  README.md says that each label is corrected when its key is pressed.

A reload still loses the night and the last piece without asking, and a muted bird still thaws. An
earlier ticket accepted both.
