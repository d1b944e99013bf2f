# Reviews

## 2027-01-08, at 0ee7d6d

I played the built page in Chromium by keys, mouse and emulated touch, in about twenty window sizes.
These were all right:

- Four random nights with changes of ice, tempo, scale and voice. After each of 424 moves, the marks
  and the screen reader's labels matched a separate model. Each piece gave the same file in the
  morning as in the next night, after more choices.
- The longest piece, downloaded three times running: 585 MB in 21 s, and the same each time.
- A night after 30 hours on a wound-on clock, old stored choices, blocked storage and a second tab.
- A bird that's held while the ice changes, two hands on one bird, and a key held through dusk.
- The tick's timing in the page's output, after twenty tab switches and on a slow or busy processor.

Nothing was judged by ear, or tried on a real phone or in another browser.

### Bugs

**1. After a hiccup, playing along with the tick comes back off the beat.**

- *Input.* Switch Tick on at 100. Interrupt the sound once for 80 ms (I suspended the AudioContext
  and resumed it), or hold the page up once for 1,065 ms (a busy loop in a frame). Wait 15 seconds.
  Pluck a bird on eight ticks running, timed by the ticks in the page's output, with the second pluck
  40 ms early and the third 40 ms late.
- *Right answer.* Honks at 0, 4, 8, 12, 16, 20, 24 and 28 sixteenths, every two bars, as it gives with
  no hiccup. Every pluck is within 45 ms of the beat that's heard, and README.md says that a phrase
  that's in time keeps its sixteenths. Its exception for a speaker's delay doesn't apply, since this
  was measured before any speaker.
- *What it did.* The bird's stars were at 0, 4, 9, 13, 17, 21, 25 and 29, every four bars, after
  either hiccup. The ticks were still about 65 ms from where they had been, and showed no sign of
  coming back. At 160, after the held-up page, eight plucks within 5 ms of the ticks all came back a
  sixteenth early, at 3, 7, 11 and so on.
- I had to cause both hiccups. Tab switches and a busy processor didn't bring one about here.

**2. In a small, squarish window, the birds' marks run together and can't be counted.**

- *Input.* Choose Thick in a window of 320 by 350, or 360 by 380 as on a phone's split screen.
- *Right answer.* Twelve marks that can be counted and don't touch a neighbour's. The ticket's case 7
  asks that at 320 pixels wide, and the marks must always show the plucks left.
- *What it did.* All 144 marks made one strip. Neighbours overlapped by 9 pixels at 320 by 350, by 6
  at 360 by 380, and by 2 at 412 by 420. On Usual it was 14, 11 and 7. At 320 by 356 they're apart.

**3. On a touch screen 320 pixels wide, the title runs into the stars' names.** This is only looks.

- *Input.* Play until morning at 320 by 568, with touch emulated.
- *Right answer.* Each row's name is legible and clear of the title, as README.md says for a phone.
- *What it did.* The title wrapped to two lines, and the top row's E was printed over "until".

### For the owner to decide

I saw each of these. They may be as you want them.

- **Should the tap that closes Tune play a bird?** At 390 by 844, most of the room under Tune belongs
  to the birds. I plucked one four times, chose Thin, and tapped under Tune to close it. That freed
  the bird for good, with the stray tap in its rhythm.
- **Should ice that's chosen in one tab change another tab's night?** Choosing Thin in a second tab,
  as to show a friend, took a bird in the first from six plucks left to one. README.md allows it, and
  choosing Thick again undoes it, until the bird is played.
- **Should nearly even playing come back as a limp?** At 100, gaps of 372 and 378 ms in turn came back
  as 2, 3, 2, 3 sixteenths. That follows the rule on rounding, but README.md also says that even
  playing at other tempos stays even, and no hand is steadier than that.
- **Should the next sunrise replace an unsaved piece without asking?** It does, as README.md says.
  With "By itself" and Thin, that can come quickly.
- **Is 585 MB all right for the longest file?** You accepted 235 MB. README.md says that a phone may
  not have the memory to save it, and the page gives no warning. I couldn't try that.
- **Does a dead key need its own label?** The French ^ plays its bird, but stays labelled "[", though
  README.md says that each label is corrected when its key is pressed.

A reload still loses the night and the last piece without asking, and a muted bird still thaws. An
earlier ticket accepted both.

## 2027-01-08, at dd91c18: a second look

The code is the same as above, so those bugs and questions stand. I played the built page in Chromium
where that review hadn't. These were all right:

- Ten fingers at once, long presses, wide taps between two birds, and turning the phone in mid-pull.
- A key that's held while the focus moves, and the keys after starting over or bringing back the night.
- Going away and coming Back, with choices made in another tab meanwhile. Larger text, Tune on a phone
  on its side, and windows from 1 by 1 to 7680 by 4320, which lost no night.
- The tick after 27 loads and reloads, which was within 6 ms of the beat that times the plucks.
- A night in real time with two changes of tempo, whose file kept step with the live output.
- A save that's still running at the next sunrise, and twelve nights in a row, whose memory levelled off.

Nothing was judged by ear, or tried on a real phone or in another browser. Touch and high contrast
were emulated.

### Bugs

**1. While a finger that missed a bird is still down, no other finger can play.**

- *Input.* At 390 by 844 or 1024 by 768, put a finger on the lake 25 pixels above the last bird, pull
  it 20 pixels sideways, and keep it down. With another finger, tap any bird three times.
- *Right answer.* Three twangs, and five plucks left, as when the first finger moves only 10 pixels.
  README.md says that fingers play, and that at night you can take any frozen bird that isn't held.
- *What it did.* There was no sound, and the bird still had eight. Pulling a bird did nothing either,
  with a finger that had slid on the sky or at the foot of the window, as a thumb that holds the phone
  might. The birds play again once it's lifted.

**2. If the synth fails to load once, the page blames the browser and stays silent.**

- *Input.* Have the server answer 503 for assets/audio-….js as the page opens, and normally after
  that. Wait 15 seconds, and pluck a bird eight times.
- *Right answer.* Sound, or a notice that it didn't load and how to try again, as the recorder gives.
  README.md has the notice about https for a page that has neither https nor localhost.
- *What it did.* It said "This browser won't make the sound here. It needs Web Audio, and an https
  address." That's false, since a reload in the same tab had sound, and nothing suggests reloading.
  It never asked for the file again, and the bird was freed in silence.

**3. In high contrast, the marks or the Mute button can hardly be seen.**

- *Input.* Open the page at 1280 by 720 with `forced-colors: active`, which is what Windows' contrast
  themes set, and pluck a few birds.
- *Right answer.* The plucks that are left are lit, as README.md says, and the ticket says that the
  marks always show them. Mute can be found.
- *What it did.* In a dark theme, the marks that should be lit were pure black on the navy lake, and
  the last one had lost its yellow. In a light theme the marks were clear, but Mute was black on the
  night sky.

### For the owner to decide

- **Should a chord come back as a chord?** Play the ticket's case 2 on two birds together, with the
  second bird's last pluck 5 ms late. The first begins at 4800 ms and the second at 7200, so they take
  turns for the rest of the night and never honk together. On Usual, plucks at 0, 600, 900, 1200,
  2400, 3000, 3300 and 4200 split the same way. It follows from the five-beat walk, but README.md also
  says that a phrase that's in time "counts as played exactly on those notes". Out of time, 3 of 24
  pairs that were let go within 15 ms of each other had some honks a sixteenth apart.
- **Should saving need the server?** The recorder is first fetched when you save. With its file gone,
  as after a release that replaces it, three tries each said "Check your connection". A reload would
  fetch the new one, but loses the piece.
