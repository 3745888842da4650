# The Speck That Moved

This is a game in a web page, in which you find a planet as Pluto was found. You flip between
photographs of the same stars until one speck jumps, while dust and variable stars try to fool you.
It's written in Stet, and can be played by mouse, touch or keys.

A puzzle is called a *field*. It has a level, which is bright, survey or deep, and a number. You
line up its three *plates*, mark the *wanderer* on each, and report it. Then you predict its place on
a fourth plate, and if you're right, you name it for a catalog that your browser keeps.

## Run it, and play a field

With Node 22.15 or later, start the page:

    stet run

Open <http://127.0.0.1:8080/?field=survey-13>. These steps give that field's answer away. They use
the keys so as to be exact, so keep the pointer off the plate.

1. **Line up the plates.** Press → four times and ↑ once. Plate II's amber stars cover plate I's
   blue ones, and it clicks into place. When plate III appears, press → four times and ↑ three times.
2. **Find the wanderer.** When plate I appears, press Shift+→ four times and Shift+↑ twice, and then
   Enter to mark the speck there. Press Space to flip to plate II, and then Shift+→ and Enter. Press
   Space again, Shift+→ three times and Enter. Press R to report the three marks.
3. **Predict its place.** Press Shift+→ three times and ↑ three times to aim the telescope, and then
   Enter to expose plate IV.
4. **Name your world.** Replace the suggested name with "Tombaugh", and press "Save name".

The Catalog tab now lists Tombaugh, from Survey field No. 13. It's 67 AU away, takes 548 years to
orbit, and has three stars.

With a mouse or a finger, you drag a plate to line it up, and click to mark or aim. Blink flips the
plates for you. The *pencil* notes a speck as a suspect or rules it out, the *ruler* shows where
steady motion would put one, and the *sweep* goes over the plate a panel at a time. "Copy link"
gives a friend the same plates, and "How to play" lists the keys.

## What is proved

A plate is 800 by 600 units. A *hunt* is one attempt at a field, and a *slip* is a hint, a false
alarm or a missed prediction.

These rules are proved for calls that don't panic. Passing each click, key or saved move to the
right rule is only tested, and so are showing the result and saving it. So it isn't proved that a
hunt has its latest marks and slips when you come back to it.

- **The wanderer is never hidden.** It takes the same step every night, and is wholly on the glass
  on all four plates. A plate is painted from a list of just the wanderer and the lights that show
  there, each at its own radius. Each light leaves at least 6 units of empty sky round the wanderer,
  and the painter sizes no spot or spike beyond its radius.
- **Dust is on one plate.** On the other three, nothing in that list touches its outline.
- **Only the wanderer moves steadily.** A *run* is a speck from each of the first three plates, not
  all in one place, with the middle one within 12 units of where steady motion would put it. Among
  the dust, the variable stars and the wanderer, the only run is the wanderer's own. The sky refuses
  a light just when there's no room for it, or it would make a second run.
- **Dust and variable stars look like the wanderer.** Their radii are within 3 units of its own.
  Dust and steady stars are as bright as it is. So is a variable star on one of the first three
  plates, and it's faint on another.
- **A mark finds the nearest speck** whose middle is on that plate, if one is within 22 units, and
  marks or unmarks it. Within 7 units of the wanderer, that's always the wanderer.
- **A discovery is earned.** A report is accepted just when all three marks are on the wanderer, and
  a prediction just when it's within 14 units of the fourth place. There's no discovery without both.
  Each slip is counted once, the rating follows from their number, and the third miss loses the
  wanderer. No move changes a hunt that's over, or any hunt's sky. A field that's begun again has no
  slips.
- **A false alarm rubs out just the wrong marks,** with their specks' notes, and gives a verdict of
  what each was really on. The verdict goes when that plate is marked again.
- **A hint's box holds the wanderer** on all three plates. The last box is at most 52 units wider
  and taller than its path.
- **You can't get stuck.** The right moves win any hunt that isn't lost, whatever has been done so
  far. A plate that's in line can't be nudged out. Carrying the accepted marks on at the same pace
  leads exactly to the fourth place. No move panics, unless the count of false alarms overflows.
- **A note goes on the speck that a mark would find,** where it removes a note of its own kind or
  replaces the other. Ruling out a speck removes every mark on it, and marking it removes that note,
  so no speck is both marked and ruled out. A suspect can be marked. "Rub out all" removes the notes
  and leaves the marks. No note is at the wanderer's fourth place.
- **Notes and the sweep's ticks are harmless.** They can be made only during the search, and change
  neither the stage nor the rating.
- **The ruler is right.** It finds the steady place from the marks and the nights alone, rounded to
  whole units with halves upward. It says that the place is off the plate, or that the speck hasn't
  moved, just when that's so. From two or three of the wanderer's places it gives exactly one of the
  first three, and never the fourth.
- **The sweep misses nothing.** Its 12 panels of 400 by 300 units are at lefts of 0, 200 and 400 and
  tops of 0, 100, 200 and 300. The next is the first that's unticked, wrapping round, and there's
  none just when all are ticked. One of them holds the wanderer's first three places 12 units inside
  its edges, if those span at most 176 units each way.
- **Undo puts everything back.** After a move that changes the hunt and isn't final, it gives exactly
  the hunt that there was before, with the same moves left to undo. It never changes the slips, the
  stage or which plates are in line, and it stops at just the moves that did. When the hunt is over,
  or there's nothing to take back, it changes nothing.
- **Replaying a hunt's moves,** undos included, gives exactly the hunt that making them one at a time
  does, with the same moves to undo. It starts from its own field's sky and loose plates.
- **The catalog gains an entry** just for a discovery in a field that it doesn't have yet, with that
  hunt's rating. Entering or renaming a world leaves the others as they were. When saved entries are
  read one by one, each is listed, or else kept as text because it can't be read or repeats a field.
- **Merging the catalog with its backup** loses no world and makes none up. Each has the name with
  the later time, and the backup's date and rating. A rename is always later than the name that it
  replaces.
- **Blink pauses** for over a third of a second between flips, at every pace.

The page also checks, as it runs, that a new sky's wanderer moves and stays on the glass, and that a
catalog which it reads has no field twice.

## What is only tested

Everything else is at most tested, including all of the other rules below.

- **The generator succeeds, and a field never changes.** In all 299,997 fields, it places a wanderer
  that moves over 19 units a night and spans at most 176, and tests hold fingerprints of it, the
  exposures and the misalignments. In 36 skies it fits in nearly all the stars and dust that the
  level asks for, a separate model finds just one run, and the whole sky has a fingerprint. In 180
  skies, the wanderer doesn't tend to be larger or smaller than the dust and the variable stars.
- **The canvas shows the sky and doesn't hide it.** In one field, tests see that each image is
  painted, that dust of the wanderer's size looks just like it, and that no note or ruler's ring
  covers a speck's middle. In three, no mark, numeral, cross or cursor covers one during the search.
  In 60, the marks' numerals are on the plate and clear of the rings and each other. Away from the
  edges, none is on a speck at a desktop's size, and at most 5% are at a phone's.
- **The controls and the page's words and figures are right.** Tests play whole fields by mouse, by
  keys and at a phone's width, including the example above, and press each key in the guide. They
  try the tools, Undo and dragging by touch, count Blink's flips, and take hints from 45 random views.
- **The page fits the screen.** On 18 sizes of screen, the whole plate, Flip, Blink and Undo are in
  view together, and a nudge too many costs nothing.
- **Plate IV is sealed** until the hunt is over. That's checked after each event in the page tests
  and in a development build, but not in a release.
- **Hunts and names are saved.** Tests try reloads after each kind of move, several tabs, damaged or
  full storage, earlier versions' hunts and one of 5,000 moves. One script compares a random walk of
  Back, Forward, links and reloads with a model, and another kills Chromium after a name is saved.

## The other rules

### Playing

- A plate clicks into place within 4 units, and nothing can be marked until both loose ones have.
- Blink never starts by itself. Making a mark or a note stops it.
- If any of a new hint's box would be out of the eyepiece, the whole plate shows. If any is out of
  the window, the page scrolls to the eyepiece. A hint dims all that's outside its box, notes too.
- You may report again after a false alarm. Giving up loses the wanderer, and a lost one's path is
  shown.
- A discovery has three stars with no slips, two with one or two, and otherwise one.
- A numeral goes where there's room by its ring, and stays there as you flip. It has a gap wherever
  it crosses a speck, and during the search so do the rings and the cursor.
- In a short window the toolbar is beside the plate, and only the logbook scrolls. Under about 900
  pixels tall, the logbook leaves out its later steps during the search. On a phone the nudge
  buttons, the tools and "Report a wanderer" come first in their steps, so that a tap too many lands
  on a tool, and never on Hint, "Give up" or "New plates".

### The pencil, the ruler and the sweep

- The tools give nothing away, and nothing of them shows after the search.
- The pencil chooses whether a click, a tap or Enter marks, suspects or rules out. Any number of
  specks may have a note, and a star is one speck on all three plates.
- A note looks the same on all three plates, with a gap wherever it crosses a speck of any of them.
  A suspect is a diamond, with the numeral of the plate that it was noted on. A ruled-out place is a
  square.
- "Hide notes" hides them until it's pressed again or anything changes one. "Rub out all" asks first.
- The ruler is off until it's switched on. With two marks, it rings the steady place on the remaining
  plate. With three, it rings II's, worked from I and III, and the logbook gives the distance from
  that ring's center to II's mark in whole arcseconds. If there's no ring, the logbook says why.
- "Sweep" shows the first unticked panel, in reading order, and "Panel done" ticks it and shows the
  next. Choosing a panel on the map shows it and unticks it. After the last tick the whole plate
  shows, and "Sweep" then clears the ticks and starts again.
- Blink carries on through the sweep, and the keys' cursor starts from the middle of each panel.
  Panning, zooming, steering out of the panel or a hint that doesn't fit it leaves the sweep, and
  keeps the ticks.

### Undo

- The Undo button, Z and Ctrl+Z (Cmd+Z on a Mac) take back the last move, with no limit and no redo.
  That may be a mark, a note, "Rub out all", a change to the ticks, an aim or a nudge. Each arrow key
  that nudges or aims is a move, but a click or a key that changes nothing isn't.
- A hint, a report, an exposure, giving up and the nudge that clicks a plate into place are *final*.
  Undo neither takes one back nor reaches past it, and is disabled when it has nothing to take back.
- The page says what was taken back, until the next move. The plate in view, the zoom and Blink stay
  as they are, except that taking back "Panel done" shows that panel again.
- A held key undoes once. The keys leave the hunt alone in a name box, the catalog or a dialog.

### Saving a hunt

- The browser keeps one unfinished hunt for each field, from its first move until it ends or "New
  plates" replaces it, after a warning. It stays kept even if every move is undone. An undo counts
  as playing it, but opening or reloading doesn't. Kept hunts have no list and no limit.
- A hunt resumes exactly, with its slips, notes and ticks, and you can go on undoing. The pencil is
  back at Mark, and the zoom, the ruler, the sweep's panel and "Hide notes" aren't kept.
- A field's link, or "New plates" if it happens to pick that field, opens its kept hunt or else starts
  afresh. A new tab with no link opens the kept hunt that was played last, or else a bright field.
- A reload, Back, Forward and a link to the field that the tab is on all show the hunt as that tab
  last played it, even if it has ended. One that "New plates" replaced starts afresh. Back and
  Forward keep the zoom and the pencil unless the hunt has moved on or the browser loads the page
  anew, as it does once you've come back to the game from another site.
- "New plates" leaves a kept hunt alone if another tab has moved in it since.
- If storage is full, play goes on, and the browser keeps the hunt as it was last saved. The tab
  still opens its unsaved moves, even by a link. The logbook warns of them until a later move saves
  them all, or the hunt is ended or replaced.
- A hunt that an earlier version saved still opens. A damaged one costs no other hunt and no entry.

### The catalog

- A discovery is saved at once, under a suggested name. Its distance comes from its nightly motion,
  as the Earth's parallax at 2 arcseconds to a unit, and its portrait is made up.
- A name has from 1 to 24 characters, and the logbook's box saves it as it's typed. While the box is
  blank or too long, the world has the name that it had before the edit. An edit ends at "Save name",
  or when the focus leaves the box. In the catalog, Rename's Cancel changes nothing.
- If a world is renamed elsewhere, a box that still has its old name takes the new one.
- The catalog is backed up on the disk, and so is an earlier version's as it's opened. An entry or a
  name outlasts a crash that comes five seconds or more after it was saved, and comes back a moment
  after the page opens.
- The page says so if the catalog can't be saved or backed up, or if an entry can't be read. Once a
  later version can read such an entry, it's listed after the others.

## Known limits

- Stet's pages are experimental, and this one has been tried only in Chromium. It can't be played
  without seeing the plates.
- Steady stars aren't counted in a run, so one may lie in line between two specks of dust. "How to
  play" warns of that, and of even steps over uneven nights.
- Marks on other specks can put the ruler's ring near the fourth place by chance. It's drawn all the
  same, since leaving it out would give that place away.
- After a zoom, Enter can mark a speck that's out of view.
- A note on dust or the wanderer can be changed only from that speck's own plate. A click on it from
  another plate can note a neighbor.
- If two tabs play one field, only the one that moved last is kept. So a tab that's behind replaces
  the kept hunt at its next move.
- A field that was given up can be won afresh, or in another tab that was playing it.
- A field's entry keeps its first name and rating when it's won again, so a better replay shows the
  first rating.
- In a crash, an unfinished hunt may lose its last minute or so, and one that ended in that time may
  come back unfinished.
- If the tab's own storage is full or refused too, unsaved moves last only as long as the page.
- In a browser with no Navigation API, a page that Back loads anew acts as a fresh visit.
- A tab that's still running a version from before the backup can't rename for good a world that
  this one has named, since the backup's name counts as the later one.
- On the smallest phones, the words for lining up are below the fold. So are the tools, in a desktop
  window of 960 by 769.

## Working on it

    stet run --watch     # serves the page, and rebuilds it at each change
    stet test --scripts  # most tests need Chromium, and the scripts need Python 3.10 or later
    stet prove
    stet release         # writes the site to site/dist, which works from any folder

Links, saved hunts and entries name a field only by its level and number, so a different kind of sky
needs a new level.

| In site/src | What it has |
|-|-|
| rules/ | The sky, its generator, the hunt, its history, the tools and the catalog, with their claims. Start at sky.stet. |
| game | The hunt that's under way |
| saving | What's stored where of a hunt, and which copy opens when |
| link, tab_history | A field's link, and the pages that Back and Forward go between |
| collection | The saved catalog, and its backup |
| comparator, lens, eyepiece, keyboard | Flipping, zooming, the pointer and the keys |
| tools, hinting, undoing | What the controls of the three tools, Hint and Undo do |
| paint/ | The three canvases, which are the photograph, the notes and the overlay |
| app, views/ | The markup, with its style sheets |

A file's tests are beside it. They share helpers.tests, and the known specks in
rules/survey13.tests. The tests of screen sizes are in screens.tests, and the scripts in test/ drive
Chromium for what a page test can't do.

The page uses Stet's look, icons, tabs, dialogs, toasts, shortcuts, data table and gestures. From
extra/zoomable it takes the zoom's rules and buttons, but not the `Zoomable` view. That uses drags
and the arrow keys for panning, which are needed here to move a plate, and the canvas is repainted at
each zoom so that it stays sharp. Tooltips were left out, since they don't help on a touch screen and
the main controls have words on them. Undo's words aren't a toast, since a few in a row would cover
the pencil on a phone. extra/undo was left out because it can't say which move it would take back,
and has a redo and a limit that aren't wanted.
