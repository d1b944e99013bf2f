# Flamingos Until Sunrise

Twelve neon flamingos stand frozen in a lake, and each is a note. Bend one back and let go, and it
twangs like a ruler on a desk. On its eighth pluck it pops out, walks to the bank, and mutters the
rhythm that you last played on it. When all twelve are free, the sun rises and the bank plays the
piece to its end. The page synthesizes every sound itself.

    stet run --watch    # serves it at http://127.0.0.1:8080
    stet release        # writes the site to site/dist

Stet's pages are experimental, and this one has been tried only in Chromium. Its sound needs https
or localhost, and it says so if it has neither.

## Playing

- **Keys.** The birds are on the top row of letters, from Q to ]. A longer hold gives a harder
  twang. Space or Enter plays the bird that has the focus.
- **A pointer, or fingers.** Pull a bird either way, and let go.
- **A rattle, and then a steady drip,** means that a bird has one pluck left.
- **The stars** are the bank's rhythms, with a row for each bird and four bars across the sky.
- **Tune** has four scales, three twangs, three honks and two ways for night to return, and lets you
  start over. Your choices are remembered, but a reload begins a new night.
- **In the morning** you can save the piece as a WAV file, or bring back the night.

## The rules

The proofs are about the code in site/src/rules. Everything from a key to those rules, and from them
to the speakers and the screen, is only tested.

| Rule | What's proved | What's only tested |
|-|-|-|
| Only playing thaws a bird. | Letting go takes exactly one pluck from the bird that was held, and none from any other. Holding, pulling, slipping and waiting take none. | A canceled touch or a lost focus counts as a slip. Trying a voice thaws nothing. |
| A note sounds the instant it's released. | At night, an empty hand can take any frozen bird that nobody holds. Letting go returns that bird's twang there and then. | The page sends it at once, and the synth starts it on its next sample. |
| Notes stay in tune however wet they get. | In every scale, the twelve notes rise from the first bird to the last. | Twangs measure within two cents, at every stage of the thaw, in each voice, on low, middle and high notes. Honks do too. |
| You can hear when one pluck is left. | A bird is due to drip twice a bar if it has one pluck left, and otherwise never. | The seventh pluck has a rattle that the sixth and eighth don't, and only the eighth pops. |
| A bird mutters what you last played on it. | Its rhythm has a honk for each pluck of its last phrase, with each gap rounded to the nearest sixteenth note, and to at least one. Until the ending, it's due to honk its own note just when that rhythm says. It begins within a bar of reaching the bank, and repeats every two or four bars. It keeps its place in the bar to the nearest eighth note, so a phrase begun on the second sixteenth comes back on the third. | The honks that are due get sent, and the stars and beaks match them. |
| The bank keeps a common pulse. | Every sound of the accompaniment is timed on one grid of sixteenth notes. | Uneven frames lose and repeat nothing. The synth hits the exact sample, or drops a sound that's late. |
| Sunrise comes when the last ankle is free. | There's a sunrise just when all twelve are free, at the moment that the last one was. | The painted sun follows that. |
| Even careless playing ends as a piece. | The ending starts on a bar line, and after every bird has been through its rhythm once. | It has a roll call, a chord and one last honk, and then the bank is silent. |

The sound has been measured, but nobody has yet judged it by ear. test/sound.mjs plays the built page
in Chromium, and checks the pitch that comes out.

## What the brief left open

- The pulse is 100 beats a minute. The bank's feet stamp a bass line on it.
- A bird's last phrase goes back to a rest of over a bar, or as far as fits in fifteen beats. A last
  pluck that comes by itself joins the phrase before it, with whole bars cut from the rest between.
- A bird that has left can't be played. Its key only splashes in the hole.
- Night returns when you call it, or by itself if you choose that. The birds walk back and refreeze.
- A hidden tab is silent, and its night waits.
- A recording uses the scale and voices that are chosen when it's saved. It leaves out the drizzle
  and the noises of handling, and shortens any rest of over about twelve seconds.

## The code

In site/src, rules/ has the instrument as plain values, audio/ has the synthesizer, and picture/ has
the layout and the painting. None of those has a var or a view. The files beside them are the page,
starting from app.stet.

The page uses Stet's look, icons, popover and toasts. It leaves out widgets/shortcuts, which runs a
command as a key goes down, where a bird needs the key's release and its position on the keyboard.
The morning's card isn't a widgets/dialog, since a modal would interrupt the end of the piece.
