# Reviews

## 2027-01-09, of c2aadc8

Three bugs were seen, and none is in Undo's own rules. The first two need the browser's real Back
button, which brings a page back as it was left. They were seen in Chromium, with the site from
`stet build` and from `stet run`. A page test's `tab.back()` didn't show the first.

### Bugs, worst first

**1. Back shows an old copy of a hunt, and the next click saves it over the real one.**

- Input, all in one tab: open `?field=survey-13` and line it up. Open `?field=deep-5`, and then
  `?field=survey-13` again. Mark (474, 268) on I and (500, 262) on II, take a hint, and tick two
  panels. Press Back twice, and click (778, 249) on I.
- Right: after Back, survey-13 has both marks, both ticks and "Hint (2)". README.md says that a
  field's link resumes its hunt exactly, slips included. Its only limits are for two tabs.
- Seen: after Back there are no marks or ticks, and it says "Hint (3)", with no warning. The click
  replaces the kept hunt's 7 moves with 3. Undo doesn't bring them back, and nor does the link in a
  new tab. The hint is forgotten too, so finishing that hunt earns three stars in place of two.
- One Back is enough: nudge a plate in a hunt with no link, open its own link in that tab, and nudge
  twice more. Go Back and nudge. The two nudges are gone.

**2. After Back, a reload goes to a different hunt.**

- Input: open the page with no link, and nudge a plate in the bright field that it gives. Open
  `?field=deep-5` in that tab, and press Back, which shows the bright field. Reload.
- Right: the bright field. README.md says that a reload stays on its own tab's hunt.
- Seen: Deep field No. 5. The bright hunt is still kept, but its number was random, and the address
  doesn't have it.

**3. A reload clears the warning that moves aren't saved, though they still aren't.**

- Input: line up survey-13, and fill the site's localStorage to its quota. Mark (474, 268) on I and
  (500, 262) on II. The logbook says "Your latest moves couldn't be saved, so keep this tab open."
  Reload, close the tab, and open the field's link.
- Right: the warning stays for as long as the marks are unsaved. README.md says that when storage is
  full, the logbook says what couldn't be saved.
- Seen: after the reload both marks show and there's no warning, so they seem to have been saved. In
  the new tab both are gone.

### For the owner to decide

README.md names each of these gaps. They were tried, and could hurt a player.

- **A forgotten tab can wipe a hunt.** Open survey-13 in tab A and leave it. Line it up and mark in
  tab B, and close that. A shows loose plates, even after a reload. One arrow key there replaces all
  of B's work, with no warning, and Undo doesn't bring it back. Giving up in A drops it too. Should
  a tab that's behind catch up, or ask first?
- **A hint makes a stray tap permanent.** Mark (474, 268) on I, tap (420, 231) by mistake, and press
  H. Undo is disabled, and the first mark is lost. This is README.md's open question about Undo.
- **Giving up shows the answer for free.** Give up on survey-13, and open its link in a new tab.
  Playing it there puts a three-star entry in the catalog.
- **A steady star can complete a run.** In survey-13, mark the dust at (632, 345) on I, the star at
  (444, 312) on II and the dust at (78, 252) on III. The ruler says that II is only 7″ out, and the
  report is a false alarm. You've ruled on this already, and "How to play" warns of it.

### What else was tried, and held

- 360 random steps in deep-77: marks, notes, ticks, hints, reports and reloads. Each of 102 undos
  gave the logbook, the ticks and the amount of pencil ink that there were before its move.
- Undo's keys with Caps Lock, on a Russian layout, held down, in the name box, and in four dialogs
  with the focus in or out of them. Undo by touch, on a phone either way up.
- Double clicks on "New plates", "Give up", "Rub out all", Report and Expose, at seven sizes.
- 60 skies against a separate model: each has one run and a clear wanderer, and is won in Chromium
  with an aim just 14 units out.
- 624 suspects in deep-77, where a flip or an undo takes about 0.1 s. A catalog of 1,000 worlds.
- Names with markup, emoji or 25 letters. Storage that's blocked, or full at a discovery.
