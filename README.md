# The Speck That Moved

A web page on which you find a planet as Pluto was found: by flipping between photographs of the
same stars until one speck jumps. It's written in Stet, whose pages are experimental and have been
tried mostly in Chromium. This one has been tried only there.

1. **Line up the plates.** Drag plates II and III until their amber stars cover plate I's blue ones.
2. **Find the wanderer.** Flip with Space or the Flip button, or let Blink do it. Click the speck
   that travels on each plate, and report it. Dust and variable stars will try to fool you.
3. **Predict its place** on a fourth night, and expose plate IV.
4. **Name your world.** It goes in a catalog that your browser keeps.

There are three levels, and "Copy link" gives a friend the same plates. It can be played by mouse,
touch or keys, and "How to play" lists the keys. It can't be played without seeing the plates.

    stet run --watch    # serves it at http://127.0.0.1:8080, with Node 22.15 or later
    stet test --scripts # most tests need Chromium, and the scripts need Python 3 too
    stet prove
    stet release        # writes the site to site/dist, which works from any folder

## The pencil, the ruler and the sweep

These work only during the search, and nothing of them shows afterwards. They give nothing away,
never hide a speck's middle, cost no stars and can't stop you from winning. Changing a note or a
tick is a move, so it's kept with the hunt.

- **The pencil** chooses what a click, a tap or Enter does: Mark, Suspect or Rule out. Each finds
  its speck as a mark does. Mark is chosen whenever a hunt opens.
  - Any number of specks may hold a note, one each. The same tool removes it, and the other replaces
    it. A star is one speck on all three plates.
  - Every note shows on all three plates, and looks the same on each. A suspect is a diamond, with
    the numeral of the plate that it was noted on. A ruled-out place is a square.
  - Ruling out a speck removes every mark on it, and marking a ruled-out speck removes that note. A
    suspect can be marked. A false alarm removes the notes of the specks whose marks it rubs out.
  - "Hide notes" hides them until it's pressed again or one changes. "Rub out all" removes them,
    after a warning, and leaves the marks.
- **The ruler** is off until it's switched on, and needs two marks.
  - With two, it rings where steady motion would put the speck on the remaining plate, rounded to
    whole units, halves upward. With three, it rings II's steady place, worked from I and III, and
    the logbook gives the distance from there to II's mark, in whole arcseconds.
  - If the place is off the plate, or the two marks that it's worked from coincide, there's no ring
    or distance, and the logbook says why.
- **The sweep** has 12 overlapping panels of 400 by 300 units, numbered in reading order. In every
  field, one of them holds the wanderer's first three places, each at least 12 units inside it.
  - "Sweep" shows the first unticked panel. "Panel done" ticks the one in view and shows the next
    unticked, wrapping round. Choosing a panel on the map shows it and unticks it. Blink carries on.
  - Panning or zooming leaves the sweep, and keeps the ticks. So does a hint whose box isn't all in
    the panel.
  - After the last tick the whole plate shows. "Sweep" then clears the ticks and starts again.

## Undo

- The Undo button, Z and Ctrl+Z (Cmd+Z on a Mac) take back the last move, and put back all that it
  replaced or removed. Pressing again takes back the one before. There's no limit and no redo.
- It takes back a mark, a note, "Rub out all", a change to the ticks, an aim, and a nudge that
  leaves its plate loose. It costs no stars, and the page says what it took back.
- These moves are **final**: a hint, a report, an exposure, giving up, and the nudge that clicks a
  plate into place. Undo neither takes one back nor reaches past it, and is disabled until you make
  another move.
- The plate in view, the zoom and Blink stay as they are, except that taking back "Panel done" shows
  that panel again.
- With nothing to take back, the button is disabled and the keys do nothing. A held key undoes once.
  The keys leave the hunt alone in a name box, in the catalog and while a dialog is open.
- A hunt resumes just as Undo left it, and you can go on undoing, even in one that an earlier
  version saved. Undoing counts as playing the hunt, which stays kept even if every move is undone.

## The owner's answers

1. **No more runs are removed.** A star is on every plate, so it can't be the wanderer, and even
   steps over uneven nights aren't steady motion. "How to play" warns of both.
2. **An unfinished hunt outlasts its tab.**
   - The browser keeps one unfinished hunt for each field, from its first move. The field's link
     resumes it exactly, slips included.
   - A new tab with no link resumes the kept hunt that was played last, or starts a bright field if
     there's none. A reload stays on its own tab's hunt, even a finished one.
   - Back and Forward show a page's hunt as that tab last played it, and play goes on from there.
     One that has ended since shows as ended, and one that "New plates" replaced starts afresh.
   - A kept hunt is dropped when it ends, or when "New plates" replaces it, after a warning. Its
     link then starts afresh in a new tab.
   - There are two limits. If two tabs play one field, only the one that moved last is kept. And you
     can give up in one and win in the other.
   - A hunt that an earlier version saved still opens. A damaged one costs no other hunt and no
     catalog entry.
   - Kept hunts need no list or limit.
3. **A name is kept as it's typed.** A valid name in the logbook's box needs no "Save name", even if
   the tab closes next. While the box is blank or too long, the world has the name it had before the
   box was edited. In the catalog, Rename's Cancel changes nothing.
4. **The catalog outlasts a crash.** An entry and its name outlast one that comes five seconds or
   more after they were saved. An unfinished hunt may lose its last minute or so, and one that ended
   in that time may come back unfinished.
   - The catalog has a backup on the disk, and what a crash took comes back a moment after the page
     opens. An earlier version's catalog keeps every entry, and is backed up as it's opened.
   - If the backup fails, the catalog says so, and so does the logbook under a world's name.
   - A tab that's still running an earlier version can't rename for good a world that this one has
     named, since the backup's name counts as the later one.

## The rules that it keeps

A plate is 800 by 600 units. A *slip* is a hint, a false alarm or a missed prediction.

The rules below are **proved**, for calls that don't panic. For all of them, three jobs are only
tested: passing each click, key or saved move to the right rule, showing the result, and saving. So
it isn't proved that a hunt has its latest marks and slips when you come back to it.

- **The wanderer is never hidden.** It takes the same step every night, and it's wholly on the
  glass on all four plates. A plate is painted from a list that has the wanderer, every light that
  shows on that plate at its own radius, and nothing else. Each of those leaves at least 6 units of
  empty sky round the wanderer. The painter sizes no spot or spike beyond its image's radius.
- **Dust is on one plate.** On the other three, no image in that list touches its outline.
- **Only the wanderer moves steadily.** A *run* is three specks, one from each of the first three
  plates and not all in one place, with the middle one within 12 units of where steady motion would
  put it. Among the dust, the variable stars and the wanderer, the only run is the wanderer's own.
  Steady stars aren't counted, so one may lie in line between two specks of dust. The sky refuses
  a light just when there's no room at its place, or it would make a second run.
- **Dust and variable stars look like the wanderer.** Their radii are within 3 units of its own.
  Dust and steady stars are as bright as it is. So is a variable star on one of the first three
  plates, and it's faint on another. That the wanderer doesn't tend to be the largest or the
  smallest of them is only tested.
- **A discovery is earned.** A report is accepted just when all three marks are on the wanderer,
  and a prediction just when it's within 14 units of the fourth place. There's no discovery without
  both. Each slip is counted once, the rating follows from their number, and the third miss loses
  the wanderer. No move changes a hunt that's over, or any hunt's sky. A field that's begun again is
  a new hunt, with no slips.
- **A mark finds the nearest speck** whose middle is on that plate, if there's one within 22 units,
  and marks or unmarks it. Within 7 units of the wanderer, that's always the wanderer.
- **A false alarm rubs out just the wrong marks,** and gives a verdict of what each was really on.
  The verdict goes when that plate is marked again.
- **A hint's box holds the wanderer** on all three plates. The last box is at most 52 units wider
  and taller than its path.
- **You can't get stuck.** Whatever has been done so far, the right moves win any hunt that isn't
  lost. A plate that's in line can't be nudged out. Carrying the accepted marks on at the same pace
  leads exactly to the fourth place. No move panics, unless the count of false alarms overflows.
- **The pencil keeps its rules.** A note goes on just the speck that a mark would find, where it
  removes a note of its own kind or replaces the other. Ruling out, marking, a false alarm and "Rub
  out all" change just the notes and marks that are given above. No speck is ever both marked and
  ruled out, and no note is at the wanderer's fourth place.
- **Notes and ticks are harmless.** They can be made only during the search. Making one changes
  neither the stage nor the rating, and the right moves still win afterwards.
- **The ruler is right.** Given the marks and the nights, and nothing of the sky, it finds the steady
  place, rounded as above. It says that the place is off the plate, or that the speck hasn't moved,
  just when that's so. From two or three of the wanderer's places it gives exactly one of the first
  three, and never the fourth. The distance in arcseconds is only tested.
- **The sweep misses nothing.** Its panels are at lefts of 0, 200 and 400 and tops of 0, 100, 200
  and 300. The next is the first that's unticked, wrapping round, and there's none just when all
  are ticked. One of them holds the wanderer's first three places 12 units inside its edges, if
  those span at most 176 units each way. That they do is tested, in all 299,997 fields.
- **Undo puts everything back.** After any move that changes the hunt and isn't final, it gives
  exactly the hunt that there was before, with every mark, note and tick, and the same moves left to
  undo. With nothing to take back, it changes nothing.
- **Undo gives back no slip, and costs nothing.** It never changes the slips, the stage, or which
  plates are in line. It stops at just the moves that changed one of those, and has nothing to take
  back once the hunt is over.
- **Replaying a hunt's moves,** undos included, gives exactly the hunt that making them one at a time
  does, and the same moves to undo, however many there are. It starts from its own field's sky and
  loose plates.
- **The catalog** gains an entry just for a discovery in a field that it doesn't have yet, with that
  hunt's rating. Entering or renaming a world loses no entry, and leaves the others as they were.
  When saved entries are read one by one, each is listed, or else kept as text because it can't be
  read or repeats a field.
- **Merging the catalog with its backup** loses no world of either and makes none up. Each has the
  name with the later time, and keeps the backup's date and rating. A rename always has a later time
  than the name that it replaces.
- **Blink's pause** between flips is over a third of a second, at every pace.

These are **only tested**:

- **A field stays the same** from one version to the next. Tests hold fingerprints of the wanderer,
  the exposures and the misalignments of all 299,997 fields, and of 36 whole skies. They also keep
  three links, a saved hunt, a game in bright-7 and a few pixels of two portraits.
- **The generator succeeds.** It places a wanderer in every field, and that moves over 19 units a
  night. In 36 skies it fits in the stars and dust that the level asks for, and a separate model
  finds just one run. In 180 skies, each size is about as common for the wanderer as for the others.
- **What the canvas paints.** In one field, page tests see that each image on a plate is painted,
  that the sky is bare just outside the larger ones and the wanderer, and that dust of the
  wanderer's size looks just like it.
- **That the player's notes don't hide the wanderer.** In three fields, page tests see that no mark,
  numeral, cross or cursor is inked over the middle of a speck during the search.
- **What the tools show.** In one field, page tests see that a crowd of notes and the ruler's ring
  leave the specks' middles bare, that a ruled-out place is the same on each plate, and that a
  suspect has its plate's numeral, and the same diamond on the wanderer as on dust. Others play each
  tool by mouse and by keys, and the pencil and the sweep by touch.
- **That the marks' numerals can be read.** In 60 fields with no notes, each is on the plate and
  clear of the rings and the other numerals. Away from the plate's edges, none is on a speck at a
  desktop's size, and at most 5% are at a phone's. In one field, a page test counts their strokes.
- **That Blink keeps to its pause,** and doesn't start by itself. Page tests count the flips.
- **That plate IV is sealed** until the hunt is over. That's checked after each event in every page
  test and in a development build, but not in a release.
- **Undo on the page:** its button and keys, its words, what it leaves in view, and undoing after a
  reload, in a second tab or in a hunt that was saved before there was an Undo.
- **That a reload keeps the hunt,** after each kind of move.
- **Which hunts the browser keeps, resumes and drops,** with several tabs, damaged or full storage,
  an earlier version's hunt and one of 5,000 moves.
- **That Back, Forward, a link and a reload show the tab's latest moves,** and that the warning
  shows just while some are unsaved. A script compares a random walk in Chromium with a model,
  both when pages come back as they were left and when they load anew.
- **That the catalog outlasts a crash.** A script kills Chromium five seconds after a name is saved.
  A page test takes storage back to each earlier moment, and others make the backup fail.
- **That a nudge too many costs nothing,** on each tested size of screen, at three scroll positions.
- **That a new hint's whole box shows,** from 45 random views, and that the view stays if it can.
- **That a name is kept as it's typed,** and is said to be saved just when storage has it.
- **That the whole plate, Flip, Blink and Undo are in view together,** on 18 sizes of screen. So are
  the pencil, "Sweep" and "Panel done", on all of those but a desktop window of 960 by 769. A script
  checks in screenshots that the catalog and two dialogs have no gray surface.
- **All else that's on the screen,** including where on the plate a click lands, how far a drag
  goes, the words of a verdict, and a world's figures. Page tests read back pixels of the marks, and
  the figures in the logbook and the catalog. They play whole fields by mouse, by keys and at a
  phone's width, and press each key that the guide lists. They try short and interrupted drags by
  finger, reloads, two tabs, and storage that's damaged or full.

These are **checked as the page runs:** that a new sky's wanderer moves and stays on the glass, and
that a catalog which is read from storage has no field twice.

## What the brief left open

- A plate clicks into place within 4 units, and nothing can be marked until both loose ones have.
- If any of a new hint's box would be out of the eyepiece, the whole plate shows. If any is scrolled
  out of the window, the page scrolls to the eyepiece. Otherwise the view stays.
- A wrong report rubs out the wrong marks, and says what they were on. You may report again.
- Three missed predictions lose the wanderer, as giving up does. Its path is then shown.
- A discovery has three stars if there were no hints, false alarms or misses, two for one or two of
  those, and otherwise one.
- An entry is saved at once, under a suggested name. If you play its field again, it keeps its
  first name and rating.
- A saved entry that can't be read is kept, and the catalog says so. If a later version can read it,
  it's listed after the others.
- An edit of a name ends when it's saved by hand or the focus leaves the box. Blanking the box after
  that goes back to that name. A box that hasn't been edited follows a name that changes elsewhere.
- A click or a key that changes nothing isn't a move, and nor is opening or reloading a hunt.
- In a tab that's already on a field, that field's link acts as a reload. In one that has moves there
  which couldn't be saved, the link resumes those, with their warning.
- If Back or Forward finds that the hunt has moved on, it opens with the zoom and the pencil reset.
  So does a page that the browser loads anew, as it does if you've since come back to the game by a
  link on another site. In a browser with no Navigation API, loading a page anew acts as a fresh
  visit to its address.
- "New plates" leaves a kept hunt alone if another tab has moved in it since. If it happens to pick
  a field that has a kept hunt, it resumes that.
- If storage is full, play goes on, and the logbook or the catalog says what couldn't be saved. The
  browser still has the hunt as it was last saved. The logbook's warning stays, through any reloads,
  until a later move saves them all or the hunt is ended or replaced. If the tab's own storage is
  full or refused too, unsaved moves last only as long as the page.
- A numeral goes where there's room by its ring, and stays there as you flip. In a crowd it has a
  gap wherever it crosses a speck. While you search, so do the rings and the cursor.
- In a short window the toolbar is beside the plate, and only the logbook scrolls.
- Making a note stops Blink, as a mark does. A note on dust or the wanderer is changed from that
  speck's own plate, since a click on another can't find it there.
- Hidden notes also come back when a mark or a false alarm changes one. Hiding them, the ruler and
  the panel in view aren't kept with the hunt.
- A note has a gap wherever it crosses a speck of any of the three plates, so that the gap doesn't
  wink. A hint dims the notes outside its box.
- The ruler measures from its ring's rounded center. Marks on other specks could put the ring near
  the fourth place by chance. It's drawn all the same, since leaving it out would give that away.
- In the sweep, the keys' cursor starts from the middle of each panel. Steering it out of the panel
  pans the view, and so leaves the sweep.
- To make room for the tools, a window under about 900 pixels tall leaves out the logbook's later
  steps during the search. On a phone, the tools and "Report a wanderer" come first in the step.
- On a phone the nudge buttons come first in their step too, in one row. So once the last plate is in
  place, a tap too many lands on a tool, and never on Hint, "Give up" or "New plates". On the
  smallest phones, the step's words are then below the fold.
- Each press of an arrow key that nudges a plate or moves the aim is a move, and is undone by itself.
- What Undo took back is said under the toolbar, until the next move. Hidden notes come back when
  it changes one. Undoing a mark also brings back a false alarm's verdict that the mark took away.
- A link, a saved hunt and a catalog entry name a field only by its level and number, so a field
  never changes. A different kind of sky needs a new level.
- Blink never goes faster than three flips a second, and never starts by itself.
- A world's distance comes from its nightly motion, as the Earth's parallax, at 2 arcseconds to a
  unit. Its portrait is made up.

## The code

| In site/src | |
|-|-|
| rules/ | The sky, its generator, the hunt, its history, the tools and the catalog, with their claims. Start at sky.stet. |
| game, session, kept | The hunt that's under way, this tab's copies of its hunts, and the browser's |
| collection | The saved catalog, and its backup |
| comparator, lens, eyepiece, keyboard | Flipping, zooming, the pointer and the keys |
| tools | How the pencil, the ruler and the sweep are set, and what their controls do |
| undoing | What Undo's button and keys do, and its words |
| paint/ | What's drawn on the canvases |
| app, views/ | The markup, with a style sheet beside each view |

It uses Stet's look, icons, tabs, dialogs, toasts, shortcuts, data table and gestures. From
extra/zoomable it takes the zoom's rules and its buttons, but not the `Zoomable` view. That takes
drags and the arrow keys for panning, which are needed here to move a plate, and the canvas is
repainted at each zoom so that it stays sharp. Tooltips were left out, since they don't help on a
touch screen and the main controls have words on them. Undo's words aren't a toast, since a few of
those in a row would cover the pencil on a phone. extra/undo was left out because it can't say which
move it would take back, and has a redo and a limit that aren't wanted here.
