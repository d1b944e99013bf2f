# Flamingos Until Sunrise

Twelve neon flamingos stand frozen in a lake, and each is a note. Bend one back and let go, and it
twangs like a ruler on a desk. After five, eight or twelve plucks it pops out, walks to the bank,
and mutters the rhythm that you last played on it. When all twelve are free, the sun rises and the
bank plays the piece to its end. The page synthesizes every sound itself.

    stet run --watch    # serves it at http://127.0.0.1:8080
    stet release        # writes the site to site/dist

Stet's pages are experimental, and this one has been tried only in Chromium. Its sound needs https
or localhost, and it says so if it has neither.

## Playing

- **Keys.** The birds are on the top row of letters, from Q to ]. A longer hold gives a harder
  twang. Space or Enter plays the bird that has the focus. On another layout they're in the same
  places, and each label but a dead key's is corrected when its key is pressed.
- **A pointer, or fingers.** Pull a bird either way, and let go. Only a mouse's main button plays,
  whatever others are down. A finger that misses the birds never stops another, so fingers don't
  zoom the page, and a long press opens no menu.
- **A touch outside Tune closes it,** and plays no bird, even if it's held or moved. A pen counts as a
  finger. Keys and the mouse play while Tune is open, and any touch still works the other buttons.
- **A rattle, and then a steady drip,** means that a bird has one pluck left.
- **The stars** are the bank's rhythms, with four bars across the sky, and a row for each bird that
  has its note's name.
- **Tune** has the tempo, a tick, the ice, four scales, three twangs, three honks and two ways for
  night to return, and lets you start over. Your choices are remembered, but a reload begins a new
  night.
- **In the morning** you can save the piece as a WAV file, or bring back the night. Tune can still
  save it after that, until the next sunrise or a reload.

## The tempo

- **It's any whole number from 60 to 160,** and 100 at first. From the fourth press of Tap on, each
  chooses the tempo of the last four, held within that range. A gap of over two seconds starts the
  count again.
- **A choice takes effect on the first beat that's over 250 ms later,** and replaces any that was
  waiting for that beat. The bar carries on from there. A pluck keeps the place on the pulse that it
  had, so a phrase that spans a change is measured in sixteenths, and no rhythm changes.
- **What's on the pulse is measured in beats.** The walk to the bank takes five, and dusk seven and
  a half. Honks, the closing chord and the sun keep pace too. Twangs, their ice noises and every
  pitch are the same at any tempo. A time may be a millisecond out, but errors don't add up.
- **Tick** is off at first. While it's on, the ice ticks on every beat, higher on a bar line, from
  the start of a night until the feet's first stamp. After a reload it's heard from the first touch
  of a bird. It has no note, and a saved piece leaves it out.
- **A saved piece has the tempo as it was heard.** A rest of 21 beats or more loses four bars at a
  time, until it's under 21.
- **Two limits hold at any tempo.** A rest that rounds to over a bar ends a phrase, even if every
  pluck is in time. And "in time" makes no allowance for a speaker's delay.

## The ice

- **A bird takes five plucks on Thin, eight on Usual and twelve on Thick.** It's Usual at first.
- **A choice takes effect at once,** and makes no sound. The plucks that you've played still count,
  and birds that have left stay out, with their rhythms. From sunrise until dusk is over, a choice
  is for the next night.
- **A choice never frees a bird,** since only playing does. One that has already had all that the
  new ice takes, or more, has one pluck left. If you go back to thicker ice, all its plucks count.
- **The drip follows the choice.** A bird that it leaves with one pluck drips without having
  rattled. One that it gives more plucks stops dripping, and rattles again when it's down to one.
- **A bird goes from glassy to rubbery to sloshy** over the plucks that it takes. A twang has the
  tone of the ice that it's played on, so thicker ice can make a bird glassy again.
- **A bird has a mark for each pluck that the ice takes,** and those that it has left are lit. On
  Thick they're in two rows of six, and in a small window they take as many rows as they need.
- **A saved piece has each twang on the ice that it was played on.** Its drips follow a choice
  250 ms later, as they did live, or with the next pluck if that's sooner.

## The rules

The proofs hold at every tempo and on any ice, and through any changes. They're about which sounds
are asked for and when, and not about what comes out of the speaker. The gaps that all the rules
share are under [Where the proofs stop](#where-the-proofs-stop).

**Only playing thaws a bird.**
- *Proved:* Letting go takes exactly one pluck from the bird that you held, and none from any other.
  Holding, pulling, waiting or an interrupted gesture takes none. You keep hold of a bird until you
  let go, you're interrupted, or dusk comes. Only the code for a key's release, a pointer's release
  and a click can let go.
- *Only tested:* Which gestures count as letting go. A pull across the window, a minute's hold,
  another mouse button, a canceled touch and a lost focus don't. A key that's pressed with Ctrl, Alt
  or Command plays nothing, and nor does the touch that closes Tune.

**A note sounds the instant it's released.**
- *Proved:* At night you can take any frozen bird that isn't already held. Letting go sends its twang
  at once. When the twang reaches the synth, it's set to begin on the very next sample.
- *Only tested:* It gets there before anything more is painted, and is then audible within 3 ms. It
  buzzes and rings on. Every note of a chord is heard, and notes and choices keep their order. A note
  that's played while the synth loads is dropped, and not heard late. A finger plays while another is
  on the lake, the sky or the words, still or sliding.

**Notes stay in tune however wet they get.**
- *Proved:* In every scale, the notes rise from the first bird to the last. Given a scale, a twang or
  a honk is made at its bird's pitch in it. No thaw changes the pitch that a twang is made at.
- *Only tested:* The scale is the one that you chose, at concert pitch. Low, middle and high twangs
  measure within two cents, in each voice and at every stage of the thaw. So do honks, the bass, the
  drips, the chimes and the sun's chord.

**You can hear when one pluck is left.**
- *Proved:* Except at dusk, a bird has a drip in every half bar if it has one pluck left, and
  otherwise none. Its last pluck calls off any drips that haven't begun.
- *Only tested:* That you can hear it. A drip is louder than the drizzle and softer than any twang.
  In a high octave of its note, it starts at least twice as strong as all the honks that come with
  it, even from a full bank. Only the last pluck but one rattles, and only the last pops.

**A bird mutters what you last played on it.**
- *Proved:* It has a honk for each pluck of your last phrase, timed by when you let go. If the phrase
  was in time, each honk is on the sixteenth of the bar that you played it on. Otherwise each gap is
  rounded to the nearest sixteenth, and to at least one, and the phrase begins on the nearest eighth.
  The bird starts within a bar of reaching the bank. Until the ending or dusk it repeats every two
  bars, or every four if the phrase is over seven beats.
  [What the brief left open](#what-the-brief-left-open) says what counts as a phrase, and as in time.
- *Only tested:* Each honk is over before the next, and the stars and beaks match the honks.

**The bank keeps a common pulse.**
- *Proved:* Every honk, drip and stamp is on one grid of sixteenth notes. The feet stamp each beat,
  from the first bird's arrival to the ending. However uneven the frames, each sound is asked for
  just once. If each frame takes at most 160 ms, that's early enough for the synth to set it for its
  exact sample.
- *Only tested:* The synth plays a sound on that sample, and drops one that's late. Sounds don't pile
  up while the browser has them paused.

**The beat that you hear is the one that times your plucks.**
- *Proved:* Given some readings of how far out the synth's clock is, the correction for them is
  within 14 ms of their range. If none is over 14 ms, it's a quarter of a millisecond at most. Where
  the browser's sound buffer is longer than 14 ms, both limits are one buffer.
- *Only tested:* Taking the readings and making the corrections, and so all that you hear. Three
  seconds after the sound is paused, the page is held up or its tab is hidden, the tick in the output
  is within 20 ms of the beat, and stays so. Sounds may be late or lost meanwhile, but none is added.
  With no hiccup, each tick comes a beat after the last to within a millisecond, even if the sound
  card runs a little fast or slow.

**You set the tempo.**
- *Proved:* A tempo takes effect on the first beat that's over 250 ms later, and moves nothing before
  that. It changes no rhythm, and adds or drops no sound. However long it lasts, each beat is within
  a millisecond of its place. From the fourth tap on, Tap gives the tempo in the range that's nearest
  to the last four.
- *Only tested:* After 2,000 changes a beat is still a millisecond out at most. Dusk's chimes and the
  closing chord follow a change, and the walk and the light don't jump.

**You choose how thick the ice is.**
- *Proved:* A frozen bird has five, eight or twelve plucks left, less those that it has had, and
  never under one. A choice takes effect at once, or for the next night if it's made in the morning
  or at dusk. It frees no bird, refreezes none and changes no rhythm. Going back to the old ice gives
  each bird what it had. On any ice, a bird begins at the glassiest stage of the thaw, no pluck makes
  it firmer, and the stages for the rattle and the pop come just when it has one pluck left, and none.
- *Only tested:* The stages sound glassy, rubbery and then sloshy. Choosing makes no sound. The
  marks and a screen reader give the plucks left. In any window of at least 320 by 320, a bird's
  marks are apart, clear of the words, and at least 4 pixels from a neighbour's. At 100 on Usual,
  three careless nights have the sounds that they had before there was a choice of tempo or ice.

**It can be played in high contrast.**
- *Only tested:* In a dark theme and a light one, lit marks stand out from the lake and from spent
  ones. Mute, Tune, the choices and the morning's buttons are plain to see, by night and by day.

**The ice ticks until the feet take over.**
- *Proved:* There's one tick for each beat, from the start of a night until the feet's first stamp.
  Only those on a bar line are high ones.
- *Only tested:* You hear them just while Tick is on, and switching it on starts the sound. A tick is
  soft and has no note, and a high one sounds higher. A saved piece has none.

**Sunrise comes when the last ankle is free.**
- *Proved:* It comes at the moment of the pluck that frees the twelfth bird, and never before.
- *Only tested:* The painted sun and its chord follow that. On a laptop and a phone, the risen sun is
  as bright at its top as in its middle, the sky has no band, and the stars and their names stand out.

**Even careless playing ends as a piece.**
- *Proved:* The ending starts on the first bar line that's 25 beats or more after sunrise. By then
  every bird has been through its rhythm. The birds honk in the order that they left, all twelve
  sound the chord, and the first to leave has the last word. Then the bank is silent.
- *Only tested:* The chord is held, and is over before the last word. A hidden tab goes on from where
  it stopped.

**You choose the scale, the voices and how night returns.**
- *Proved:* Given a voice, a twang or a honk is made in it. With "By itself", dusk comes two bars
  after the last word. Otherwise only "Bring back the night" or "Refreeze and start over" can bring
  it. Dusk ends with every bird refrozen.
- *Only tested:* The voices that you hear are those that you chose, and each has its own sound.

**A saved piece is what you played.**
- *Proved:* The night remembers when each pluck was played, and each sound's scale and voices. No
  later choice alters those, and once night is called no choice alters the night at all. Shortening
  long rests loses no pluck, cuts only by multiples of four bars, and leaves any rest under 21 beats
  alone.
- *Only tested:* Everything about making the file, including that every pluck is in it. In generated
  nights with no long rests, its sounds match those that were played live, with their tempo, ice,
  scale and voices. Drips and loudness may differ for 250 ms after a bird's last two plucks, and
  drips for 250 ms after a change of ice. Shortening a rest changes no rhythm, though it can change
  which birds are loudest. The file is the same whenever it's saved after the last word, however
  night has returned. If the recorder doesn't load, the page says so, and trying again works.

### Where the proofs stop

- **Your choices.** It's only tested that a choice in Tune or in another tab reaches the night and
  the synth, that the synth makes its sounds with it, and that it outlasts a reload.
- **The bank's sounds.** It's only tested that the page sends the honks, drips, stamps and ticks to
  the synth.
- **The browser.** Its events and clock, the trip to the synth, the samples and the picture are only
  tested. The claims in the page's own files trust Stet's experimental model of a page, and no claim
  says anything of a call that panics.
- **The 20 ms are tested with sound buffers of up to 10 ms.** Where the browser's is over 14 ms, a
  slip of under one buffer can't be told from its usual unevenness. The pulse then stays steady, and
  creeps back by about a millisecond in three seconds. If the very first request to the synth is held
  up, that's a hiccup. A delay that most of them share is like a speaker's, and isn't allowed for.
- **A slow screen.** A note can be a frame late. A frame of over 160 ms may lose some of the bank's
  sounds, which is accepted.
- **Sounds are sent 250 ms ahead.** So the bank goes on that long after night is called, the tick
  after it's switched off, and a drip after thicker ice is chosen. A rattle that has begun keeps its
  three drips.
- **Rounding.** Each change of tempo moves the pulse by under a nanosecond, so a million of them
  could add up to a millisecond.

The sound has been measured, but nobody has yet judged it by ear. The scripts in test/ play the built
page in Chromium. They check the pitches that come out, the tick, a slow load, a slow screen, other
keyboard layouts, the mouse's buttons, touches, the notice that there's no sound, the recorder, the
morning sky and high contrast. Two more take over a minute, so they're run by hand. One saves the
longest possible piece, and the other plays along with the tick after hiccups, which needs a machine
that isn't busy.

    stet prove --thorough
    stet test --thorough --scripts
    stet build && SITE=site/tmp/site slow/longest-piece.mjs
    SITE=site/tmp/site slow/hiccup.mjs

## Limits

The owner has accepted these.

- The walk is timed from the real release, so two birds that are played together in time can come
  back a bar apart.
- Playing that isn't in time is rounded gap by gap, so nearly even playing can limp.
- If the synth fails to load, the page gives its notice about https, and a reload tries again.
- Saving needs the server.
- A dead key keeps its first label.
- At 320 pixels wide, the title can touch the stars' names.
- Ice that's chosen in one tab changes another's night.
- The next sunrise replaces an unsaved piece.
- The longest file is 585 MB.
- With a sound buffer of over 14 ms, a slip of under one buffer only creeps back.
- Fingers don't zoom the page.
- In a small, squarish window with a keyboard, the keys' labels cover the notes' names.

## What the brief left open

- The bank's feet stamp a bass line on the pulse.
- A bird's last phrase goes back to a rest of over a bar, or as far as fits in fifteen beats. A last
  pluck that comes by itself joins the phrase before it, with whole bars cut from the rest between.
- That phrase is *in time* if each pluck is under a quarter of a note from a different eighth, or
  each is that near a different sixteenth. It then counts as played exactly on those notes,
  and the rules on rests and length apply again to them. Exactly even playing at other tempos stays
  even.
- A honk or a swell of the sun's chord is fitted to the tempo that it begins in. Stamps, drips and
  chimes ring on for as long at any tempo. There's no tick at dusk.
- A bent bird arches its neck, so that its head stays clear of its neighbours'.
- Where the stars' rows are close, as on a phone, their names are staggered in two or three columns.
- As day comes, a veil of night stays in the sky behind the stars, and the sun rises in front of it.
- A bird that has left can't be played. Its key only splashes in the hole.
- Night returns when you call it, or by itself if you choose that. The birds walk back and refreeze.
- A hidden tab is silent, and its night waits. Sounds that had begun or been sent ahead are missed.
- A recording leaves out the drizzle, the noises of handling and the notes that try out a choice.
- Each sound in it has the scale and voices that it was heard with, so the bank changes 250 ms after
  a choice. Any choice from the part of a rest that's cut comes in with the next pluck.
  After the last word, or once night is called, no choice alters the piece.
- The longest possible piece lasts 51 minutes, on Thick at 60, and its file is 585 MB. Saving it
  takes about 2 GB of memory, which a phone may not have.
- Reloading or leaving loses the night and any unsaved piece, and "Refreeze and start over" loses an
  unfinished night. None of them asks first.
- A bird thaws even when it can't be heard, as while the page is muted, has no sound, or is still
  loading the synth.

## The code

In site/src, rules/ has the instrument as plain values, audio/ has the synthesizer, and picture/ has
the layout and the painting. None of those has a var or a view. The files beside them are the page,
starting from app.stet. Each claim is on the code that it's about, apart from five in
rules/promises.stet that join the others up from the player's side, and the pulse's lemmas in
rules/proofs.

The page uses Stet's look, icons, popover and toasts. It leaves out widgets/shortcuts, which runs a
command as a key goes down, where a bird needs the key's release and its position on the keyboard.
The tempo is the browser's own slider, since widgets/range_slider has two thumbs.
The morning's card isn't a widgets/dialog, since a modal would interrupt the end of the piece.
