#!/usr/bin/env python3
"""Checks what a tab shows when it comes back to a hunt."""
from chromium import DUST_ON_FIRST, WANDERER, Browser, Progress, expect, searching


def back_shows_the_latest_moves_and_play_goes_on_from_them(browser):
    tab = browser.open("survey-13")
    tab.line_up()
    tab.visit("deep-5")
    tab.visit("survey-13")
    tab.mark(1, WANDERER[0])
    tab.mark(2, WANDERER[1])
    for label in ["Hint (3)", "Sweep", "Panel done", "Panel done"]:
        tab.click(label)
    expect([tab.go(-1), tab.go(-1)], [True, True])
    expect(tab.progress(), searching((True, True, False), ticks=2, hints_left=2))
    tab.mark(1, DUST_ON_FIRST)

    other = browser.open("survey-13")
    expect(other.progress(), searching((True, True, False), ticks=2, hints_left=2))
    expect(other.moves()[-1], {"mark": ["first", {"x": 778, "y": 249}]})
    other.click("Undo")
    other.mark(3, WANDERER[2])
    other.finish()
    expect(other.texts(".logbook .stars"), ["★★☆"])


def a_page_with_no_link_shares_its_hunt_with_that_link(browser):
    tab = browser.open()
    field = tab.field()
    tab.click("Nudge right")
    tab.visit(field)
    tab.click("Nudge left")
    tab.click("Nudge up")
    expect(tab.go(-1), True)
    tab.click("Nudge down")
    moves = [{"nudge": ["second", {"x": x, "y": y}]} for x, y in [(3, 0), (-3, 0), (0, -3), (0, 3)]]
    expect(tab.moves(), moves)
    expect((tab.go(1), tab.moves()), (True, moves))
    expect(browser.open(field).moves(), moves)


def back_past_another_site_shows_the_latest_moves(browser):
    tab = browser.open("survey-13")
    tab.line_up()
    tab.visit_another_site()
    tab.visit("survey-13")
    tab.mark(1, WANDERER[0])
    tab.fill_storage()
    tab.click("Hint (3)")
    tab.go(-2)
    expect((tab.progress(), tab.is_warning()), (searching((True, False, False), hints_left=2), True))
    tab.mark(2, WANDERER[1])
    tab.go(2)
    expect((tab.progress(), tab.is_warning()), (searching((True, True, False), hints_left=2), True))


def back_to_an_ended_hunt_that_was_begun_again_seals_plate_four(browser):
    tab = browser.open("survey-13")
    tab.click("Give up")
    tab.click("Show me")
    tab.visit("bright-7")
    tab.visit("survey-13")
    tab.line_up()
    expect(tab.go(-2), True)
    expect((tab.progress(), tab.texts(".plate[aria-pressed=true] b")), (searching(), ["I"]))


def back_shows_a_won_hunt_and_its_link_starts_afresh(browser):
    def step_and_name():
        return tab.progress().step, tab.run("document.querySelector('.logbook input').value")

    tab = browser.open("survey-13")
    tab.line_up()
    tab.win()
    tab.type_name("Mine")
    tab.visit("deep-5")
    expect((tab.go(-1), step_and_name()), (True, ("Name your world", "Mine")))
    tab.reload()
    expect(step_and_name(), ("Name your world", "Mine"))
    tab.go(1)
    tab.visit("survey-13")
    expect(tab.progress(), Progress("Line up the plates"))
    tab.show_catalog()
    expect((tab.texts(".title b"), tab.texts("tbody .stars")), (["Mine"], ["★★★"]))


def back_shows_this_tabs_hunt_and_a_link_shows_the_one_that_moved_last(browser):
    tab = browser.open("survey-13")
    tab.line_up()
    tab.mark(1, WANDERER[0])
    tab.visit("bright-7")
    browser.open("survey-13").mark(2, WANDERER[1])
    tab.go(-1)
    expect((tab.marks(), tab.is_warning()), ((True, False, False), False))
    tab.go(1)
    tab.visit("survey-13")
    expect(tab.marks(), (True, True, False))


def a_tab_with_no_room_for_its_own_copy_loses_no_move(browser):
    tab = browser.open("survey-13")
    tab.line_up()
    tab.fill_storage("sessionStorage")
    tab.mark(1, WANDERER[0])
    tab.reload()
    expect((tab.marks(), tab.is_warning()), ((True, False, False), False))

    # Now only the page itself has the second mark.
    tab.fill_storage("sessionStorage")
    tab.fill_storage()
    tab.mark(2, WANDERER[1])
    tab.visit("bright-7")
    expect((tab.go(-1), tab.marks(), tab.is_warning()), (True, (True, True, False), True))


def the_warning_lasts_until_the_moves_are_saved(browser):
    tab = browser.open("survey-13")
    tab.line_up()
    tab.fill_storage()
    tab.mark(1, WANDERER[0])
    tab.mark(2, WANDERER[1])
    for _ in range(2):
        tab.reload()
        expect((tab.marks(), tab.is_warning()), ((True, True, False), True))

    tab.make_room()
    tab.mark(3, WANDERER[2])
    expect(tab.is_warning(), False)
    tab.reload()
    expect(tab.is_warning(), False)
    expect(browser.open("survey-13").marks(), (True, True, True))


for case in [
    back_shows_the_latest_moves_and_play_goes_on_from_them,
    a_page_with_no_link_shares_its_hunt_with_that_link,
    back_past_another_site_shows_the_latest_moves,
    back_to_an_ended_hunt_that_was_begun_again_seals_plate_four,
    back_shows_a_won_hunt_and_its_link_starts_afresh,
    back_shows_this_tabs_hunt_and_a_link_shows_the_one_that_moved_last,
    a_tab_with_no_room_for_its_own_copy_loses_no_move,
    the_warning_lasts_until_the_moves_are_saved,
]:
    with Browser() as browser:
        case(browser)
