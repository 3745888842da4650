import test_tabs { BrowserTab, css, open_blank_tab, open_tab }
import ./helpers { align, click_at, give_up, is_at, marks, open_aligned, open_field, title }
import ./rules/move { Move }
import ./rules/point { Point }
import ./rules/survey13 { test_field, true_places }

with test_tabs

fn moves_of(tab: BrowserTab) -> List<Move> { helpers.journal_of(tab).moves }

fn choose_new_plates(tab: BrowserTab) {
  tab.click("New plates")
  tab.click("Deep field")
}

fn open_and_nudge(code: Str) -> BrowserTab {
  tab = open_tab("/?field={code}")
  tab.click("Nudge right")
  tab
}

const one_nudge: List<Move> = [:nudge(:second, Point { x: 3 })]

test "a friend's link doesn't cost a half-searched field, and both hunts outlast the tab" {
  set_time_limit(120s)
  first = open_aligned()
  click_at(first, true_places[0])
  first.click("Hint (3)")
  first.visit("/?field=deep-5")
  first.click("Nudge right")
  first.close()

  tab = open_tab("/")
  expect title(tab) == "Deep field No. 5" and moves_of(tab) == one_nudge
  tab.visit("/?field=survey-13")
  expect marks(tab) == ["Marked", "Not marked yet", "Not marked yet"]
  expect tab.is_visible("Hint (2)")
  tab.click("Flip")
  helpers.mark_each(tab, true_places[1..3])
  tab.click("Report a wanderer")
  helpers.zoom_out(tab)
  helpers.expose_at(tab, true_places[3])
  expect tab.texts(css(".logbook .stars")) == ["★★☆"]
  expect title(open_tab("/")) == "Deep field No. 5" and moves_of(open_field()).is_empty()
}

test "new plates drop a kept hunt, and so does giving up, though its own tab stays on it" {
  set_time_limit(120s)
  choose_new_plates(open_aligned())
  tab = open_field()
  expect is_at(tab, "Line up the plates")
  align(tab)
  give_up(tab)
  tab.reload()
  expect tab.is_visible("This one got away")
  expect is_at(open_field(), "Line up the plates") and title(open_tab("/")).starts_with("Bright")
}

test "a new tab resumes the hunt that was moved in last, and not the one that was opened last" {
  set_time_limit(120s)
  (first, second) = (open_and_nudge("bright-2"), open_and_nudge("bright-3"))
  _ = open_and_nudge("bright-1")
  first.click("Nudge up")
  second.reload()
  second.visit("/?field=bright-4")
  expect title(open_tab("/")) == "Bright field No. 2"
  give_up(first)
  expect title(open_tab("/")) == "Bright field No. 1"
}

test "of two tabs in one field the one that moved last is kept, and each reloads as its own" {
  set_time_limit(120s)
  (first, second) = (open_aligned(), open_field())
  first.click("Hint (3)")
  click_at(second, true_places[0])

  // A reload isn't a move, and nor is a report with no marks.
  first.reload()
  first.press("r")
  expect first.is_visible("Hint (2)") and moves_of(open_field()) == moves_of(second)
  first.click("Hint (2)")
  choose_new_plates(second)
  expect moves_of(open_field()) == moves_of(first)
}

test "an undo counts as moving last, so another tab's new plates leave that hunt alone" {
  set_time_limit(120s)
  first = open_and_nudge("survey-13")
  first.click("Nudge up")
  second = open_field()
  second.click("Undo")
  choose_new_plates(first)
  expect moves_of(open_field()) == moves_of(second) and moves_of(second).last() == some(:undo)
  choose_new_plates(second)
  expect moves_of(open_field()).is_empty()
}

test "a tab that has given up doesn't disturb one that goes on to win" {
  set_time_limit(120s)
  (quitter, winner) = (open_aligned(), open_field())
  give_up(quitter)
  helpers.confirm(winner)
  click_at(quitter, true_places[0])
  quitter.reload()
  choose_new_plates(quitter)
  expect is_at(open_field(), "Predict its place")
  helpers.expose_at(winner, true_places[3])
  expect winner.texts(css(".world h4")) == ["Alaepe"]
}

test "a damaged hunt costs no other hunt and no catalog entry" {
  set_time_limit(120s)
  tab = open_field()
  helpers.discover(tab)
  _ = open_and_nudge("bright-2")
  _ = open_and_nudge("bright-1")
  for (key, text) in [
    ("speck-hunt/bright-1", `{"field": {"level": "bright", "number": 9}, "moves": ["report"]}`),
    ("speck-hunt/bright-1", `{"field": {"level": "bright", "number": 1}, "moves": ["give_up"]}`),
    ("speck-hunt/bright-1", `{"field": {"level": "bri`),
    ("speck-hunt-order", `{"oops`),
  ] {
    tab.store(:local, key, text)
    fresh = open_tab("/")
    expect title(fresh) == "Bright field No. 2" and moves_of(fresh) == one_nudge
    fresh.visit("/?field=bright-1")
    expect moves_of(fresh).is_empty() and fresh.texts(css(".badge")) == ["1"]
    fresh.close()
  }
}

test "the logbook says when a move couldn't be kept, and a later move saves them all" {
  set_time_limit(120s)
  tab = open_and_nudge("survey-13")
  tab.set_storage_full(true)
  tab.click("Nudge up")
  expect tab.has_text(css(".logbook"), "couldn't be saved")
  tab.set_storage_full(false)
  expect moves_of(open_field()) == one_nudge
  tab.click("Nudge left")
  expect not tab.has_text(css(".logbook"), "couldn't be saved") and moves_of(open_field()).size == 3
}

fn is_warning(tab: BrowserTab) -> Bool { tab.has_text(css(".logbook"), "couldn't be saved") }

test "a reload gives no warning of moves that were saved, whatever another tab has done since" {
  set_time_limit(120s)
  tab = open_and_nudge("survey-13")
  (reader, other) = (open_field(), open_field())
  other.click("Undo")
  tab.click("Nudge up")
  other.reload()
  expect not is_warning(other)
  give_up(other)
  for stale in [tab, reader] {
    stale.reload()
    expect not is_warning(stale)
  }
}

test "a hunt of thousands of moves is resumed and kept whole" {
  set_time_limit(120s)
  moves = List.filled_by(5000, i => Move.nudge(:second, Point { x: 1 - 2 * (i % 2) }))
  open_blank_tab()
    .store(:local, kept_key(test_field), json.encode(Journal { field: test_field, moves }))
  open_aligned().close()
  tab = open_tab("/")
  expect is_at(tab, "Find the wanderer") and moves_of(tab)[..5000] == moves
}

const earlier_version_hunt = `
  {"field": {"level": "survey", "number": 13}, "moves": [{"nudge": ["second", {"x": 3, "y": 0}]}]}
  `

test "a hunt that an earlier version saved opens, and outlasts its tab or a friend's link" {
  set_time_limit(120s)
  tab = open_blank_tab()
  tab.store(:session, "speck-hunt", earlier_version_hunt)
  address = each("/", "/?field=survey-13", "/?field=deep-5")
  tab.visit(address)
  expect (moves_of(tab) == one_nudge) == (address != "/?field=deep-5") and not is_warning(tab)
  tab.close()
  expect moves_of(open_field()) == one_nudge
}

test "the logbook warns of moves that an earlier version couldn't save" {
  set_time_limit(120s)
  tab = open_blank_tab()
  tab.store(:session, "speck-hunt", earlier_version_hunt)
  if each(true, false) {
    tab.store(:session, "speck-hunt-taken-over", "true")
  } else {
    tab.set_storage_full(true)
  }

  tab.visit("/")
  expect is_warning(tab)
}

test "a reload doesn't bring back a kept hunt that another tab has ended" {
  set_time_limit(120s)
  tab = open_and_nudge("survey-13")
  give_up(open_field())
  tab.reload()
  expect moves_of(tab) == one_nudge and moves_of(open_field()).is_empty()
}

const hunt_from_before_undo = `
  {"field": {"level": "survey", "number": 13}, "moves": [
    {"nudge": ["second", {"x": 17, "y": -4}]}, {"nudge": ["third", {"x": 17, "y": -13}]},
    {"mark": ["first", {"x": 474, "y": 268}]}, {"tick": 7},
    {"rule_out": ["first", {"x": 474, "y": 268}]}
  ]}
  `

test "the moves of a hunt that was saved before there was an Undo can be taken back" {
  set_time_limit(120s)
  tab = open_blank_tab()
  tab.store(:local, "speck-hunt/survey-13", hunt_from_before_undo)
  tab.visit("/?field=survey-13")
  tab.click("Undo")
  expect marks(tab)[0] == "Marked" and helpers.ticked_panels(tab) == [7]
  for _ in 0..2 { tab.click("Undo") }
  expect marks(tab)[0] == "Not marked yet" and helpers.ticked_panels(tab) == []
  expect tab.is_disabled("Undo")
}
