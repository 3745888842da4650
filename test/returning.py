#!/usr/bin/env python3
"""Checks what a tab shows when it comes back to a hunt."""
from chromium import WANDERER, Browser, expect

DUST = (778, 249)


def progress(tab):
    hint = [label for label in tab.texts("button") if label.startswith("Hint")]
    return tab.marks(), len(tab.texts(".map .ticked")), hint


def back_shows_the_latest_moves_and_play_goes_on_from_them(browser):
    tab = browser.open("survey-13")
    tab.line_up()
    tab.visit("deep-5")
    tab.visit("survey-13")
    tab.mark(1, WANDERER[0])
    tab.mark(2, WANDERER[1])
    for label in ["Hint (3)", "Sweep", "Panel done", "Panel done"]:
        tab.click(label)
    expect([tab.go(-1), tab.go(-1)], [True, True])
    expect(progress(tab), ([True, True, False], 2, ["Hint (2)"]))
    tab.mark(1, DUST)

    other = browser.open("survey-13")
    expect(progress(other), ([True, True, False], 2, ["Hint (2)"]))
    expect(other.moves()[-1], {"mark": ["first", {"x": 778, "y": 249}]})
    other.click("Undo")
    other.mark(3, WANDERER[2])
    other.finish()
    expect(other.texts(".logbook .stars"), ["★★☆"])


def a_page_with_no_link_shares_its_hunt_with_that_link(browser):
    tab = browser.open()
    field = tab.field()
    tab.click("Nudge right")
    tab.visit(field)
    tab.click("Nudge left")
    tab.click("Nudge up")
    expect(tab.go(-1), True)
    tab.click("Nudge down")
    moves = [{"nudge": ["second", {"x": x, "y": y}]} for x, y in [(3, 0), (-3, 0), (0, -3), (0, 3)]]
    expect(tab.moves(), moves)
    expect((tab.go(1), tab.moves()), (True, moves))
    expect(browser.open(field).moves(), moves)


def the_warning_lasts_until_the_moves_are_saved(browser):
    tab = browser.open("survey-13")
    tab.line_up()
    tab.fill_storage()
    tab.mark(1, WANDERER[0])
    tab.mark(2, WANDERER[1])
    for _ in range(2):
        tab.reload()
        expect((tab.marks(), tab.is_warning()), ([True, True, False], True))

    tab.make_room()
    tab.mark(3, WANDERER[2])
    expect(tab.is_warning(), False)
    tab.reload()
    expect(tab.is_warning(), False)
    expect(browser.open("survey-13").marks(), [True, True, True])


for case in [
    back_shows_the_latest_moves_and_play_goes_on_from_them,
    a_page_with_no_link_shares_its_hunt_with_that_link,
    the_warning_lasts_until_the_moves_are_saved,
]:
    with Browser() as browser:
        case(browser)
