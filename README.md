# Flamingos Until Sunrise

This web page is an instrument that melts as you play it. Twelve neon flamingos stand frozen in a
lake, and each is a note. Bend one back and let go, and it twangs like a ruler on a desk. Every
pluck loosens the ice, until the bird walks to the bank and mutters the rhythm that you last played
on it. When all twelve are free, the sun rises and the bank plays your piece to its end. The page
synthesizes every sound itself.

## Start it

You need Stet and Node. Run this at the top of the project, and open http://127.0.0.1:8080.

    stet run

Add `--watch` if you're changing the code. To host the page, run `stet release`, which writes the
site to site/dist.

## Play a first piece

Turn your sound on, and leave the choices in Tune as they first are.

1. **Hold Q for a moment, and let go.** The first bird bends back, and twangs a glassy D. One of the
   eight marks under it goes out, and the caption says "Every pluck loosens the ice."
2. **Press Q six more times, at a steady pace.** The twang turns rubbery and then sloshy, and the
   last one rattles. The caption says "Hear that drip? That bird has one pluck left."
3. **Press Q once more.** The bird pops out, and walks to the bank. A row of stars in the sky shows
   its rhythm, and within six seconds it begins to honk that, over the stamp of its feet.
4. **Press W eight times, then E, and so on along the row to ].** Each bird joins the bank. After
   the last, the caption says "The last ankle is free. Stay for the ending." The sun rises.
5. **Wait about twenty seconds.** The birds honk in turn and hold a chord, and a card says "That was
   your piece." The first bird has the last word.
6. **Press "Save it as a WAV".** The browser downloads flamingos-until-sunrise.wav. Press "Bring
   back the night" to play another.

## The rules

Each rule that's proved says so, and the others are at most tested. The
[next section](#what-is-proved-and-what-is-only-tested) says how far the proofs and the tests go.

### Playing a bird

- The birds are on the top row of letters, from Q to ], and a longer hold gives a harder twang.
  Space or Enter plays the bird that has the focus. On another layout the keys are in the same
  places, and a label is corrected when its key is pressed. A key plays nothing with Ctrl, Alt or
  Command.
- The mouse's main button or a finger pulls a bird either way, whatever other buttons or fingers are
  down. A pen counts as a finger, and a long press opens no menu. A bent bird arches its neck to
  keep clear of its neighbours.
- *Proved:* At night you can take any frozen bird that isn't already held. You keep hold of it until
  you let go, you're interrupted, or dusk comes.
- *Proved:* Only playing thaws a bird. Letting go takes one pluck from the bird that you held, and
  none from any other. Holding, pulling, waiting and being interrupted take none. Only the code for
  a key's release, a pointer's release and a click can let go.
- A canceled touch or a lost focus interrupts you. A pull across the window, a minute's hold and
  another mouse button don't.
- A touch outside Tune closes it and plays no bird, even if it's held or moved. It still works the
  other buttons, and the keys and the mouse play while Tune is open.
- A screen reader's click plays a bird. It doesn't for 500 ms after a pointer lets that bird go, or
  after the touch that closed Tune lifts, since a browser sends a click of its own then.
- A bird that has left can't be played, and its key only splashes in the hole.

### The notes

- *Proved:* Letting go sends the twang at once, and the synth sets it for the very next sample.
- It reaches the synth before anything more is painted, and is then audible within 3 ms. It buzzes
  and rings on. Every note of a chord is heard, and notes and choices keep their order. A note
  that's played while the synth loads is dropped, and not heard late.
- *Proved:* In every scale, the notes rise from the first bird to the last. Given a scale and a
  voice, a twang or a honk is made in that voice, at its bird's pitch. No thaw changes that pitch.
- Twangs, honks, the bass, the drips, the chimes and the sun's chord are within two cents of concert
  pitch, however wet the bird. Each voice has a sound of its own.

### The ice

- *Proved:* A bird takes five plucks on Thin, eight on Usual and twelve on Thick. A choice of ice
  takes effect at once, or for the next night if it's made between sunrise and the end of dusk.
- *Proved:* A choice frees no bird, refreezes none and changes no rhythm. All the plucks that you've
  played still count, and a frozen bird that has had all that the new ice takes has one left.
- *Proved:* A bird begins at the glassiest stage of the thaw, and no pluck makes it firmer. It's at
  the stage for the rattle just when it has one pluck left, and for the pop when it has none.
- The stages sound glassy, rubbery and then sloshy. A twang has the tone of the ice that it's played
  on, so thicker ice can make a bird glassy again, and it then rattles again on the way down.
- *Proved:* Except at dusk, a bird has a drip in every half bar if it has one pluck left, and
  otherwise none. Its last pluck calls off any drips that haven't begun.
- A drip is louder than the drizzle and softer than any twang. In a high octave of its note, it
  starts at least twice as strong as all the honks that come with it. A choice of ice makes no sound
  itself, so it can leave a bird dripping that hasn't rattled.

### The bank

- A bird's *last phrase* goes back to a rest of over a bar, or as far as fits in fifteen beats. A
  last pluck that comes by itself joins the phrase before it, with whole bars cut from the rest.
- *Proved:* A bird has a honk for each pluck of its last phrase, timed by when you let go.
- *Proved:* A phrase is *in time* if each pluck is under a quarter of a note from a different
  eighth, or each is that near a different sixteenth. It then counts as played on those notes, for
  its rests and its length too, and comes back on the same ones of the bar. Otherwise each gap is
  rounded to the nearest sixteenth, and to at least one, and it begins on the nearest eighth.
- *Proved:* The walk to the bank takes five beats, and the bird starts within a bar of arriving.
  Until the ending or dusk it repeats every two bars, or every four if the phrase is over seven
  beats.
- *Proved:* Every honk, drip and stamp is on one grid of sixteenths. The feet stamp each beat, from
  the first bird's arrival to the ending. However uneven the frames, each sound is asked for just
  once. If each frame takes at most 160 ms, the synth can set it for its exact sample.
- The stamps are a bass line, and each honk is over before the next. The synth drops a sound that's
  late, and sounds don't pile up while the browser has them paused.

### The tempo and the beat

- *Proved:* The tempo is a whole number from 60 to 160. From the fourth press on, Tap gives the one
  that's nearest to the last four presses. A gap of over two seconds starts the count again.
- *Proved:* A tempo takes effect on the first beat that's over 250 ms later, in place of any that
  was waiting for that beat. It moves nothing before that, changes no rhythm, and adds or drops no
  sound. However long it lasts, each beat is within a millisecond of its place.
- Whatever is on the pulse is measured in beats, including a phrase that spans a change. The honks,
  the closing chord, the sun and dusk keep pace, and the picture never jumps. A honk or a swell of
  the sun's chord is fitted to the tempo that it begins in. Twangs, their ice noises and all pitches
  are the same at any tempo, and stamps, drips and chimes ring for as long.
- *Proved:* There's a tick for each beat, from the start of a night until the feet's first stamp,
  and none at dusk. Only those on a bar line are high ones.
- You hear the ticks just while Tick is on. They're soft, and have no note. Switching Tick on starts
  the sound, and after a reload the first touch of a bird does.
- The beat that you hear is the one that times your plucks. With no hiccup, each tick comes a beat
  after the last to within a millisecond, even if the sound card runs a little fast or slow. Three
  seconds after the sound is paused, the page is held up or its tab is hidden, the tick is within
  20 ms of the beat, and stays so. Sounds may be late or lost meanwhile, but none is added.
- *Proved:* Given some readings of how far out the synth's clock is, the correction for them is
  within 14 ms of their range. If none is over 14 ms, it's a quarter of a millisecond at most. Where
  the browser's sound buffer is longer than 14 ms, both limits are one buffer.
- A hidden tab is silent, and its night waits. If the page is held up for over a second, that counts
  as one second.

### Morning and dusk

- *Proved:* Sunrise comes with the pluck that frees the twelfth bird, and never before.
- *Proved:* The ending starts on the first bar line that's 25 beats or more after sunrise, and by
  then every bird has been through its rhythm. The birds honk in the order that they left, all
  twelve sound a chord, and the first to leave has the last word. Then the bank is silent.
- The painted sun and its own chord follow sunrise. The birds' chord is held, and is over before the
  last word.
- *Proved:* If night returns "By itself", dusk comes two bars after the last word. Otherwise only
  "Bring back the night" or "Refreeze and start over" can bring it. It takes seven and a half beats,
  and ends with every bird refrozen.

### Saving

- You can save a piece as a WAV file from the morning's card. Tune can save it from its sunrise
  until the next, even after night has returned. If the recorder doesn't load, the page says so, and
  trying again works.
- The file has every pluck, and each sound has the tempo, ice, scale and voices that it was heard
  with. It leaves out the ticks, the drizzle, the noises of handling and the notes that try out a
  choice. It's the same if you played muted, and whenever it's saved after the last word.
- *Proved:* The night remembers when each pluck was played, and each sound's scale and voices. No
  later choice alters those, and once night is called no choice alters the night at all.
- *Proved:* A rest of 21 beats or more loses four bars at a time, until it's under 21. No other rest
  is shortened, and no pluck is lost.
- That changes no rhythm, though it can change which birds are loudest. A choice from the part of a
  rest that's cut comes in with the next pluck.

### Tune and the picture

- Tune has the tempo, Tick, the ice, four scales, three twangs, three honks and two ways for night
  to return, and lets you start over. At first the tempo is 100, Tick is off, the ice is Usual, and
  night waits to be called. These choices outlast a reload, but Mute doesn't.
- A bird has a mark for each pluck that the ice takes, and those that it has left are lit. A screen
  reader gives the count too. The marks are in one row, or two of six on Thick, and in more where
  the window is small. In any window of at least 320 by 320, they're apart, clear of the words, and
  at least 4 pixels from a neighbour's.
- The stars and the beaks match the honks. The sky shows four bars, with a row for each bird on the
  bank that has its note's name. Where the rows are close, the names are staggered. By day a veil of
  night stays behind the stars, with no hard edge, and the sun rises bright in front of it.
- In a dark or a light high-contrast theme, the lit marks and all the buttons are plain to see, by
  night and by day. With reduced motion, the drizzle stands still, but the birds still bend.

## What is proved, and what is only tested

The proofs hold at every tempo and on any ice, and through any changes. They're about which sounds
are asked for and when, and not about what comes out of the speaker. So even for a proved rule,
these steps are only tested:

- The browser's events and its clock reach the lake as the right gestures, at the right times.
- A choice in Tune or in another tab reaches the night and the synth.
- The page sends the honks, drips, stamps and ticks to the synth, which makes the right samples.
- The synth takes the readings of its clock, and makes the corrections.
- The picture and the saved file are made from what was played.

The claims in the page's own files trust Stet's experimental model of a page, and no claim says
anything of a call that panics.

The tests play the rules with generated nights, measure the synth's samples, and work the page in a
browser. The scripts in test/ play the built page in Chromium, for what a page test can't reach.
These two commands run it all:

    stet prove --thorough
    stet test --thorough --scripts

Two more scripts take over a minute each, so they're run by hand. One saves the longest possible
piece. The other plays along with the tick after hiccups, and needs a machine that isn't busy.

    stet build
    SITE=site/tmp/site slow/longest-piece.mjs
    SITE=site/tmp/site slow/hiccup.mjs

## Limits

**Browsers and sound**

- Stet's pages are experimental, and this one has been tried only in Chromium, with touch and high
  contrast emulated. The sound has been measured, but nobody has judged it by ear.
- Sound needs https or localhost, and the page says so if it has neither. It gives the same notice
  if the synth fails to load, and a reload tries again.
- A bird thaws even when it can't be heard, as while the page is muted or the synth is loading.

**Timing**

- Keeping the beat adds about 3 ms to some notes. On a slow screen a note can be a frame late, and a
  frame of over 160 ms may lose some of the bank's sounds.
- With a sound buffer of over 14 ms, a slip of under one buffer only creeps back, by about a
  millisecond in three seconds. The 20 ms after a hiccup are tested with buffers of up to 10 ms.
- Nothing allows for a speaker's delay, or for one that most requests to the synth share. If the
  very first request is held up, that's a hiccup.
- The bank's sounds, the drips and the ticks are sent 250 ms ahead. So they go on as they were for
  that long after a choice, or after night is called, and a tab that's hidden misses those that were
  on their way. A rattle that has begun keeps its three drips.
- Each change of tempo moves the pulse by under a nanosecond, so a million could add up to a
  millisecond.

**Rhythms**

- A rest that rounds to over a bar ends a phrase, even if every pluck is in time.
- Playing that isn't in time is rounded gap by gap. Exactly even playing stays even, but nearly even
  playing can limp.
- The walk is timed from the real release, so two birds that are played together in time can come
  back a bar apart.

**Keeping a piece**

- Reloading or leaving loses the night and any unsaved piece, starting over loses an unfinished
  night, and the next sunrise replaces an unsaved piece. None of them asks first.
- Saving needs the server.
- The longest possible piece lasts 51 minutes, on Thick at 60, and its file is 585 MB. Saving it
  takes about 2 GB of memory, which a phone may not have.
- For 250 ms after a bird's last two plucks, a file's drips and loudness may differ from what was
  heard. So may its drips after a choice of ice, since the next pluck brings that in at once.
- Ice that's chosen in one tab changes another's night.

**The screen and the keys**

- Fingers don't zoom the page.
- In a small, squarish window with a keyboard, the keys' labels cover the notes' names.
- At 320 pixels wide, the title can touch the stars' names.
- A dead key keeps its first label.

## The code

In site/src, rules/ has the instrument as plain values, starting from lake.stet. audio/ has the
synthesizer, and picture/ has the layout and the painting. None of those has a var or a view. The
files beside them are the page. app.stet draws it, keyboard.stet and pointer.stet read the gestures,
and session.stet joins the lake to the clock, the choices and the speaker.

Each claim is on the code that it's about. The exceptions are five in rules/promises.stet, which
join the others up from the player's side, and the pulse's lemmas in rules/proofs. The tests share
the helpers in rules/helpers.tests for a lake, player.tests for a page, and audio/ear.tests for
listening.

Two things look like repetition, and are meant to stay:

- **Claims spell out their numbers,** such as 48 samples to a millisecond or 250 ms ahead, where the
  code has a constant. A claim that used the constant would change with it, so a slip there would
  break a promise and still be proved.
- **Spec functions and the tests' models stay apart from the code that they check,** however alike
  they look, or one slip would change both. They include `Lake.is_tick`, the pulse's `exact_`
  functions, audio/ear.tests and the simulation in audio/beat.tests.

The page uses Stet's look, icons, popover and toasts. It leaves out widgets/shortcuts, which runs a
command as a key goes down, where a bird needs the key's release and its position on the keyboard.
The tempo is the browser's own slider, since widgets/range_slider has two thumbs. The morning's card
isn't a widgets/dialog, since a modal would interrupt the end of the piece.
