# Reviews

## 2027-01-09, of 566c662

This looked where the review below didn't, by driving the site from `stet build` in Chromium. Two
more bugs were seen, and both are smaller than that review's first. The code hasn't changed since,
so its three still stand. None was seen in a proved rule.

### Bugs, worst first

**1. If the browser is killed, a world that was said to be in the catalog is gone.**

- Input: play survey-13 for two minutes or so, and win it. Name the world "Mine", and press "Save
  name", which says "Mine is in your catalog." Wait 20 seconds, and kill the browser's process with
  SIGKILL, as a crash would. Start it again with the same profile, and open the page.
- Right: the catalog has Mine. README.md says that an entry is saved at once, and names no such limit.
- Seen: the catalog is empty, with no warning. The hunt is back at the search, without its three
  marks. The world was lost in all five tries with a wait of 1 to 30 seconds. It was kept after a
  wait of 70 or 75 seconds, and when the browser was closed normally.

**2. The logbook's name box keeps an old name, and saves it over a newer one.**

- Input: win survey-13 in tab A, and leave that open. In tab B's catalog, rename Alaepe to "Other".
  Go back to A, and press "Save name" without typing.
- Right: A shows one name for the world, "Other", and a box that hasn't been edited changes nothing.
  README.md's limits for two tabs are about hunts, and not names.
- Seen: A's heading says "Other", while the box under it says "Alaepe". The press puts "Alaepe" back
  in the catalog.

The earlier bug 2 also hits a finished hunt. Win survey-13, open `?field=deep-5` in that tab and win
it, press Back, and reload. survey-13 starts again with loose plates. Its catalog entry is safe.

### For the owner to decide

Each of these was seen, and could hurt a player. README.md names the last two.

- **One nudge too many takes a hint.** At 390 by 800 or 844 by 390, seat plate II of survey-13. Tap
  "Nudge up" four times and "Nudge right" six, a little over half a second apart. The fifth seats
  plate III, and "Hint" appears under the finger, so the sixth takes one. That can't be undone, and
  a perfect hunt then earns two stars. A tap within half a second is dropped. Should Hint be
  somewhere else?
- **A hint in the sweep can show no box.** In bright-7, press "Sweep" and then "Hint". The whole
  eyepiece dims, and the logbook says that it's "inside the blue box", which is out of view. Two more
  hints show no more, and leave one star. Should a hint bring its box into view?
- **Enter can mark a speck that's out of view.** In survey-13, mark (474, 268) on I by keys, and
  steer the cursor to the dust at (778, 249). Press +, which zooms on the middle and leaves the
  cursor out of sight, and then Enter. The mark moves to the dust, so its ring vanishes while the
  logbook still says "Marked". Undo can take it back. Should zooming keep the cursor in view?
- **A note's diamond, clicked from another plate, notes a neighbor.** In survey-13, suspect
  (778, 249) on I. Flip to III, and click the diamond's middle to remove it. A star nearby is
  suspected as well.
- **A better replay shows the old rating, with no reason.** Win survey-13 with three hints, and then
  with no slips in a new tab. The logbook says "You've found a new world", over one star.

### What else was tried, and held

- 200 marks by touch in deep-5, through all twelve panels. The ruler's reading matched a separate
  model each time, including 109 distances in arcseconds.
- The catalog: Back to a page from before a later discovery, and then a rename, which lost no entry.
  Each column's sort both ways over 70 worlds, a rename on the second page, the date in five locales
  and time zones, and a name typed through an input method.
- The search at 352 sizes of window. From 480 to 2,560 pixels wide, the plate and Undo are in view and
  no control is covered. That fails only in ten windows of at most 412 by 430.
- Space after four dialogs, closed by button or Escape, and keys after the focused button is disabled
  or removed. Ctrl+Shift+Z, Ctrl+Y, Alt+H and Alt+R make no move.
- The right and middle buttons, a long press, a second finger, a drag that's let go off the plate,
  and quick taps on Flip, "Panel done" and Undo. Forced colors, and a hint on the negative.
- Eight odd links, the site in a folder with a space in its name, and a clipboard that refuses.
- Blink while its pace and the zoom change, where no pause was under 334 ms. A hunt of 5,000 aims
  opens in under a second, with the processor slowed four times.

## 2027-01-09, of c2aadc8

Three bugs were seen, and none is in Undo's own rules. The first two need the browser's real Back
button, which brings a page back as it was left. They were seen in Chromium, with the site from
`stet build` and from `stet run`. A page test's `tab.back()` didn't show the first.

### Bugs, worst first

**1. Back shows an old copy of a hunt, and the next click saves it over the real one.**

- Input, all in one tab: open `?field=survey-13` and line it up. Open `?field=deep-5`, and then
  `?field=survey-13` again. Mark (474, 268) on I and (500, 262) on II, take a hint, and tick two
  panels. Press Back twice, and click (778, 249) on I.
- Right: after Back, survey-13 has both marks, both ticks and "Hint (2)". README.md says that a
  field's link resumes its hunt exactly, slips included. Its only limits are for two tabs.
- Seen: after Back there are no marks or ticks, and it says "Hint (3)", with no warning. The click
  replaces the kept hunt's 7 moves with 3. Undo doesn't bring them back, and nor does the link in a
  new tab. The hint is forgotten too, so finishing that hunt earns three stars in place of two.
- One Back is enough: nudge a plate in a hunt with no link, open its own link in that tab, and nudge
  twice more. Go Back and nudge. The two nudges are gone.

**2. After Back, a reload goes to a different hunt.**

- Input: open the page with no link, and nudge a plate in the bright field that it gives. Open
  `?field=deep-5` in that tab, and press Back, which shows the bright field. Reload.
- Right: the bright field. README.md says that a reload stays on its own tab's hunt.
- Seen: Deep field No. 5. The bright hunt is still kept, but its number was random, and the address
  doesn't have it.

**3. A reload clears the warning that moves aren't saved, though they still aren't.**

- Input: line up survey-13, and fill the site's localStorage to its quota. Mark (474, 268) on I and
  (500, 262) on II. The logbook says "Your latest moves couldn't be saved, so keep this tab open."
  Reload, close the tab, and open the field's link.
- Right: the warning stays for as long as the marks are unsaved. README.md says that when storage is
  full, the logbook says what couldn't be saved.
- Seen: after the reload both marks show and there's no warning, so they seem to have been saved. In
  the new tab both are gone.

### For the owner to decide

README.md names each of these gaps. They were tried, and could hurt a player.

- **A forgotten tab can wipe a hunt.** Open survey-13 in tab A and leave it. Line it up and mark in
  tab B, and close that. A shows loose plates, even after a reload. One arrow key there replaces all
  of B's work, with no warning, and Undo doesn't bring it back. Giving up in A drops it too. Should
  a tab that's behind catch up, or ask first?
- **A hint makes a stray tap permanent.** Mark (474, 268) on I, tap (420, 231) by mistake, and press
  H. Undo is disabled, and the first mark is lost. This is README.md's open question about Undo.
- **Giving up shows the answer for free.** Give up on survey-13, and open its link in a new tab.
  Playing it there puts a three-star entry in the catalog.
- **A steady star can complete a run.** In survey-13, mark the dust at (632, 345) on I, the star at
  (444, 312) on II and the dust at (78, 252) on III. The ruler says that II is only 7″ out, and the
  report is a false alarm. You've ruled on this already, and "How to play" warns of it.

### What else was tried, and held

- 360 random steps in deep-77: marks, notes, ticks, hints, reports and reloads. Each of 102 undos
  gave the logbook, the ticks and the amount of pencil ink that there were before its move.
- Undo's keys with Caps Lock, on a Russian layout, held down, in the name box, and in four dialogs
  with the focus in or out of them. Undo by touch, on a phone either way up.
- Double clicks on "New plates", "Give up", "Rub out all", Report and Expose, at seven sizes.
- 60 skies against a separate model: each has one run and a clear wanderer, and is won in Chromium
  with an aim just 14 units out.
- 624 suspects in deep-77, where a flip or an undo takes about 0.1 s. A catalog of 1,000 worlds.
- Names with markup, emoji or 25 letters. Storage that's blocked, or full at a discovery.
