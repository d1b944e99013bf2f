# Flamingos Until Sunrise

Twelve neon flamingos stand frozen in a lake, and each is a note. Bend one back and let go, and it
twangs like a ruler on a desk. After five, eight or twelve plucks it pops out, walks to the bank,
and mutters the rhythm that you last played on it. When all twelve are free, the sun rises and the
bank plays the piece to its end. The page synthesizes every sound itself.

    stet run --watch    # serves it at http://127.0.0.1:8080
    stet release        # writes the site to site/dist

Stet's pages are experimental, and this one has been tried only in Chromium. Its sound needs https
or localhost, and it says so if it has neither.

## Playing

- **Keys.** The birds are on the top row of letters, from Q to ]. A longer hold gives a harder
  twang. Space or Enter plays the bird that has the focus. On another layout they're in the same
  places, and each label is corrected when its key is pressed.
- **A pointer, or fingers.** Pull a bird either way, and let go. Only a mouse's main button plays,
  whatever others are down.
- **A rattle, and then a steady drip,** means that a bird has one pluck left.
- **The stars** are the bank's rhythms, with four bars across the sky, and a row for each bird that
  has its note's name.
- **Tune** has the tempo, a tick, the ice, four scales, three twangs, three honks and two ways for
  night to return, and lets you start over. Your choices are remembered, but a reload begins a new
  night.
- **In the morning** you can save the piece as a WAV file, or bring back the night. Tune can still
  save it after that, until the next sunrise or a reload.

## The tempo

- **It's any whole number from 60 to 160,** and 100 at first. From the fourth press of Tap on, each
  chooses the tempo of the last four, held within that range. A gap of over two seconds starts the
  count again.
- **A choice takes effect on the first beat that's over 250 ms later,** and replaces any that was
  waiting for that beat. The bar carries on from there. A pluck keeps the place on the pulse that it
  had, so a phrase that spans a change is measured in sixteenths, and no rhythm changes.
- **What's on the pulse is measured in beats.** The walk to the bank takes five, and dusk seven and
  a half. Honks, the closing chord and the sun keep pace too. Twangs, their ice noises and every
  pitch are the same at any tempo. A time may be a millisecond out, but errors don't add up.
- **Tick** is off at first. While it's on, the ice ticks on every beat, higher on a bar line, from
  the start of a night until the feet's first stamp. After a reload it's heard from the first touch
  of a bird. It has no note, and a saved piece leaves it out.
- **A saved piece has the tempo as it was heard.** A rest of 21 beats or more loses four bars at a
  time, until it's under 21.
- **Two limits hold at any tempo.** A rest that rounds to over a bar ends a phrase, even if every
  pluck is in time. And "in time" makes no allowance for a speaker's delay.

## The ice

- **A bird takes five plucks on Thin, eight on Usual and twelve on Thick.** It's Usual at first.
- **A choice takes effect at once,** and makes no sound. The plucks that you've played still count,
  and birds that have left stay out, with their rhythms. From sunrise until dusk is over, a choice
  is for the next night.
- **A choice never frees a bird,** since only playing does. One that has already had all that the
  new ice takes, or more, has one pluck left. If you go back to thicker ice, all its plucks count.
- **The drip follows the choice.** A bird that it leaves with one pluck drips without having
  rattled. One that it gives more plucks stops dripping, and rattles again when it's down to one.
- **A bird goes from glassy to rubbery to sloshy** over the plucks that it takes. A twang has the
  tone of the ice that it's played on, so thicker ice can make a bird glassy again.
- **A bird has a mark for each pluck that the ice takes,** and those that it has left are lit. On
  Thick they're in two rows of six.
- **A saved piece has each twang on the ice that it was played on.** Its drips follow a choice
  250 ms later, as they did live, or with the next pluck if that's sooner.

## The rules

The proofs hold at every tempo and on any ice, and through any changes.

| Rule | What's proved | What's only tested |
|-|-|-|
| Only playing thaws a bird. | Letting go takes exactly one pluck from the bird that was held, and none from any other. Holding, pulling, slipping and waiting take none, and no choice of ice frees a bird. A hand keeps its bird until it lets go or slips, or dusk comes. No code can let go but three functions, for a key's release, a pointer's release and a click. | Which gestures reach those three. A pull across the window doesn't, and nor does a minute's hold or another mouse button. A canceled touch or a lost focus is a slip, and a key that's pressed with Ctrl, Alt or Command plays nothing. |
| A note sounds the instant it's released. | At night, an empty hand can take any frozen bird that nobody holds. Letting go gives that bird's twang, and the page hands it to the speaker in the same call. The synth obeys every request that reaches the audio thread, and sets a twang to begin on its next sample. | It reaches the audio thread before anything more is painted. Every note of a chord is heard, and notes and settings that queue up keep their order. A note that's played while the synth loads is dropped, and not heard late. In the synth it's audible within 3 ms, and it buzzes and rings on. |
| Notes stay in tune however wet they get. | In every scale, the twelve notes rise from the first bird to the last. A twang or a honk is made at its bird's pitch in the synth's scale. A twang's oscillator keeps that pitch, whatever the thaw. | Those pitches are concert pitch. Twangs measure within two cents, at every stage of the thaw, in each voice, on low, middle and high notes. Honks, the bass, the drips and the chimes do too, and the sun's chord. |
| You can hear when one pluck is left. | Except at dusk, the lake hands out a bird's drip in every half bar if it has one pluck left, and otherwise never. A bird's last pluck calls off those of its drips that the synth hasn't begun. | The page sends the drips, and they're audible over the drizzle. Over its first 100 ms, a drip is at least twice as strong as all the honks on its step, in a high octave of its note. That's for every bird, scale and honk over a full bank at 60, 100 and 160, and for generated smaller banks and tempos. It's softer than the lightest twang. The pluck that leaves one to go has a rattle that those either side of it don't, and only the last pops. |
| A bird mutters what you last played on it. | A pluck is recorded where the pulse was at its release. The rhythm has a honk for each pluck of the last phrase that fits. If the phrase was in time, each honk is on the sixteenth of the bar that it was played on. Otherwise each gap is rounded to the nearest sixteenth note, and to at least one, and the phrase keeps its place in the bar to the nearest eighth. It begins within a bar of reaching the bank, and repeats every two bars if it fits in seven beats, and otherwise every four. Until the ending or dusk, the lake hands out the bird's honks just when that rhythm says. | The page sends the honks, each is over before the next at every tempo, and the stars and beaks match them. |
| The bank keeps a common pulse. | Every sound of the accompaniment is on one grid of sixteenth notes, and the feet stamp each beat from the first arrival to the ending. However uneven the frames, all that's due is handed out just once. If a frame takes at most 160 ms, its sounds are over 90 ms early, and the synth sets any that early for its exact sample. | The synth plays a sound on the sample that it set, and drops one that's late. The accompaniment doesn't pile up while the browser has the sound paused. |
| You set the tempo. | A choice gives the lake its tempo from the first beat that's over 250 ms later, and moves nothing up to that beat. It changes no pluck, and no step's sounds. However long a tempo lasts, its steps are within a millisecond of their places. From the fourth tap of a count, the taps give the nearest tempo in the range to their last four. | The slider, Tap and another tab reach the lake, and the choice outlasts a reload. After 2,000 changes a beat is still a millisecond out at most. Dusk's chimes and the closing chord follow a change, and the walk and the light don't jump. At 100, three careless nights have the sounds that they had before there was a choice. |
| You choose how thick the ice is. | A frozen bird has five, eight or twelve plucks left, less those that it has had, and never under one. While there's a bird to play, that goes by the ice that the lake was last given. A choice alters no pluck, rhythm or sunrise, and going back to the old ice gives each bird what it had. In the morning or at dusk it leaves the night alone, and the next night has it. A twang is given a firmness, which is the glassiest for a bird's first pluck, never rises on one ice, and is that of the rattle or the pop just when one pluck is left, or none. On Usual it's the plucks left. | Tune and another tab reach the lake, with no sound, and the choice outlasts a reload. The marks and a screen reader give the plucks left, and twelve marks stay apart at 320 pixels. Each ice has glassy, rubbery and sloshy plucks, and those sound different. On Usual, three careless nights have the sounds that they had before there was a choice. |
| The ice ticks until the feet take over. | Asked for its ticks, the lake gives one for each beat of the next 250 ms that it hasn't yet given, from the start of a night until the feet's first stamp. Just those on a bar line are marked as high. | The page asks just while Tick is on, and switching it on starts the sound. A tick is soft, has no note and is higher on a bar line. A saved piece has none. |
| Sunrise comes when the last ankle is free. | There's a sunrise just when all twelve are free, at the moment of the release that freed the last. | The painted sun and its chord follow that. On a laptop and a phone, the risen sun is as bright at its top as in its middle, the sky has no band, and the stars and their names stand out from it. |
| Even careless playing ends as a piece. | The ending starts on the first bar line that's 25 beats or more after sunrise, and after every bird has been through its rhythm once. Each bird honks in the order that they left, all twelve sound the chord, and the first to leave has the last word. Then the bank is silent. | The chord is held, and is over before the last word. A hidden tab goes on from where it stopped. |
| You choose the scale, the voices and how night returns. | The synth keeps the scale and voices that it was last given, and a twang or a honk is made in the voice that it's asked for. Dusk comes uncalled just if that was chosen, two bars after the last word. It ends with every bird refrozen. No code can call it but its two buttons. | No other button ends a night, or a morning unless it chooses "By itself". The choices get from the buttons to the lake, and through the synth to its sounds. They outlast a reload, and each voice has its own sound. |
| A saved piece is what you played. | Cutting long rests loses no pluck, moves plucks only by multiples of four bars, and leaves any rest under 21 beats alone. The night keeps the scale and voices that the lake had at each pluck, and as it handed out each sound of the accompaniment. A later choice alters none of those, and once night is called no voice, scale, tempo or ice alters the night. | It matches what was heard live, with each sound's tempo, ice, scale and voices, in generated nights with no long rests, apart from drips and loudness in the 250 ms after a pluck that leaves its bird one or none, and drips between a pluck and 250 ms after a change of ice. Cutting changes no rhythm, though it can change which birds are loudest. A piece can be saved however night has returned. Choices reach the lake and the synth together, even from another tab. The file has each sound's scale and voices as the night kept them, and is the same whenever it's saved after the last word. If the recorder doesn't load, the page says so, and trying again works. |

### Where the proofs stop

- They go from a hand on the lake to the sounds that the synth has lined up, and say nothing of a
  call that panics. The browser's events and clock, the trip to the audio thread, the samples and
  the picture are only tested. The claims in the page's own files also trust Stet's experimental
  model of a page.
- A sample is exact by the synth's own clock, which jumps if it's over 90 ms from the page's. A frame
  of over 160 ms may lose some of the accompaniment, which is accepted.
- The page only hears of a release between paintings, so on a slow screen a note can be a frame late.
- The accompaniment is sent 250 ms ahead, so the bank goes on that long after night is called, and
  the tick after it's switched off. So may a drip after thicker ice is chosen, and a rattle that has
  begun keeps its three drips.
- Each change of tempo rounds the pulse by under a nanosecond, so a million of them could add up to
  a millisecond.

The sound has been measured, but nobody has yet judged it by ear. The scripts in test/ play the built
page in Chromium. They check the pitches that come out, the tick, a slow load, a slow screen, other
keyboard layouts, the mouse's buttons, the notice that there's no sound, the recorder and the morning
sky. One more takes over a minute, so it's run by hand. It saves the longest possible piece.

    stet prove --thorough
    stet test --thorough --scripts
    stet build && SITE=site/tmp/site slow/longest-piece.mjs

## What the brief left open

- The bank's feet stamp a bass line on the pulse.
- A bird's last phrase goes back to a rest of over a bar, or as far as fits in fifteen beats. A last
  pluck that comes by itself joins the phrase before it, with whole bars cut from the rest between.
- That phrase is *in time* if each pluck is under a quarter of a note from a different eighth, or
  each is that near a different sixteenth. It then counts as played exactly on those notes,
  and the rules on rests and length apply again to them. Even playing at other tempos stays even.
- A honk or a swell of the sun's chord is fitted to the tempo that it begins in. Stamps, drips and
  chimes ring on for as long at any tempo. There's no tick at dusk.
- A bent bird arches its neck, so that its head stays clear of its neighbours'.
- Where the stars' rows are close, as on a phone, their names are staggered in two or three columns.
- As day comes, a veil of night stays in the sky behind the stars, and the sun rises in front of it.
- A bird that has left can't be played. Its key only splashes in the hole.
- Night returns when you call it, or by itself if you choose that. The birds walk back and refreeze.
- A hidden tab is silent, and its night waits. Sounds that had begun or been sent ahead are missed.
- A recording leaves out the drizzle, the noises of handling and the notes that try out a choice.
- Each sound in it has the scale and voices that it was heard with, so the bank changes 250 ms after
  a choice. Any choice from the part of a rest that's cut comes in with the next pluck.
  After the last word, or once night is called, no choice alters the piece.
- The longest possible piece lasts 51 minutes, on Thick at 60, and its file is 585 MB. Saving it
  takes about 2 GB of memory, which a phone may not have.
- Reloading or leaving loses the night and any unsaved piece, and "Refreeze and start over" loses an
  unfinished night. None of them asks first.
- A bird thaws even when it can't be heard, as while the page is muted, has no sound, or is still
  loading the synth.

## The code

In site/src, rules/ has the instrument as plain values, audio/ has the synthesizer, and picture/ has
the layout and the painting. None of those has a var or a view. The files beside them are the page,
starting from app.stet. Each claim is on the code that it's about, apart from five in
rules/promises.stet that join the others up from the player's side, and the pulse's lemmas in
rules/proofs.

The page uses Stet's look, icons, popover and toasts. It leaves out widgets/shortcuts, which runs a
command as a key goes down, where a bird needs the key's release and its position on the keyboard.
The tempo is the browser's own slider, since widgets/range_slider has two thumbs.
The morning's card isn't a widgets/dialog, since a modal would interrupt the end of the piece.
