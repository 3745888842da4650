# The Speck That Moved

A web page on which you find a planet as Pluto was found: by flipping between photographs of the
same stars until one speck jumps. It's written in Stet, whose pages are experimental and have been
tried mostly in Chromium. This one has been tried only there.

1. **Line up the plates.** Drag plates II and III until their amber stars cover plate I's blue ones.
2. **Find the wanderer.** Flip with Space or the Flip button, or let Blink do it. Click the speck
   that travels on each plate, and report it. Dust and variable stars will try to fool you.
3. **Predict its place** on a fourth night, and expose plate IV.
4. **Name your world.** It goes in a catalog that your browser keeps.

There are three levels, and "Copy link" gives a friend the same plates. It can be played by mouse,
touch or keys, and "How to play" lists the keys. It can't be played without seeing the plates.

    stet run --watch    # serves it at http://127.0.0.1:8080, with Node 22.15 or later
    stet test           # most of the page's tests need Chromium
    stet prove
    stet release        # writes the site to site/dist, which works from any folder

## The rules that it keeps

A plate is 800 by 600 units. These are **proved**, for calls that don't panic:

- **The wanderer is never hidden.** It moves, and it's on the glass on all four plates. Every other
  image in the list that a plate is painted from leaves at least 6 units of empty sky round it.
- **Dust is on one plate.** On the other three, nothing is centered within its outline.
- **Only the wanderer moves steadily.** Take one speck from each of the first three plates, among
  the dust, the variable stars and the wanderer. They make a *run* just when all three are the
  wanderer. In a run, the middle speck is within 12 units of where steady motion would put it. The
  sky checks each speck as it's offered, and leaves out one that would complete a false run. It
  refuses a light only for that, or for lack of room. Stars that sit still on every plate aren't
  counted as part of a run, since nobody would see them jump.
- **A discovery is earned.** A report is accepted just when all three marks are on the wanderer,
  and a prediction just when it's within 14 units of the fourth place. There's no discovery without
  both, or after three misses.
- **The game is fair.** The speck that's nearest to a click within 7 units of the wanderer is the
  wanderer. Carrying the accepted marks on at the same pace leads exactly to the fourth place. A
  hint's box holds the wanderer on all three plates. A plate that's in line can't be nudged out.
- **The catalog** gains an entry just for a discovery in a field that it doesn't have yet. Entering
  or renaming one world leaves the others as they were.

These are **only tested**:

- The arithmetic that measures a distance, and that decides whether three crooked specks are a run.
  The proofs use the same functions as the code. A separate model counts the runs in 36 skies.
- That the generator can place a wanderer in every one of the 299,997 fields, and that in those 36
  skies it fits in the stars and dust that the level asks for.
- All that's on the screen. Page tests read back pixels of the plates and of the marks, and the
  figures in the logbook and the catalog. They play whole fields by mouse, by keys and at a phone's
  width, and try interrupted drags, reloads, two tabs, and storage that's damaged or full.

The painter is written to keep each image inside its radius, but that's neither proved nor tested.

## What the brief left open

- A plate clicks into place within 4 units, and nothing can be marked until both loose ones have.
- A wrong report rubs out the wrong marks, and says what they were on. You may report again.
- Three missed predictions lose the wanderer, as giving up does. Its path is then shown.
- A discovery has three stars if there were no hints, false alarms or misses, two for one or two of
  those, and otherwise one.
- An entry is saved at once, under a suggested name. If you play its field again, it keeps its
  first name and rating.
- A hunt outlasts a reload, but belongs to its tab. Nothing stops you from giving up in one tab and
  using the answer in another, since the catalog is only your own.
- Blink never goes faster than three flips a second, and never starts by itself.
- A world's distance comes from its nightly motion, as the Earth's parallax, at 2 arcseconds to a
  unit. Its portrait is made up.

## The code

| In site/src | |
|-|-|
| rules/ | The sky, its generator, the hunt and the catalog, with their claims. Start at sky.stet. |
| game, collection | The hunt that's under way and the saved catalog |
| comparator, lens, eyepiece, keyboard | Flipping, zooming, the pointer and the keys |
| paint/ | What's drawn on the canvases |
| app, views/ | The markup, with a style sheet beside each view |

It uses Stet's look, icons, tabs, dialogs, toasts, shortcuts, data table and gestures. From
extra/zoomable it takes the zoom's rules and its buttons, but not the `Zoomable` view. That takes
drags and the arrow keys for panning, which are needed here to move a plate, and the canvas is
repainted at each zoom so that it stays sharp. Tooltips were left out, since they don't help on a
touch screen and the main controls have words on them.
