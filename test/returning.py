#!/usr/bin/env python3
"""Checks what a tab shows when it comes back to a hunt."""
from chromium import WANDERER, Browser, expect


def the_warning_lasts_until_the_moves_are_saved(browser):
    tab = browser.open("survey-13")
    tab.line_up()
    tab.fill_storage()
    tab.mark(1, WANDERER[0])
    tab.mark(2, WANDERER[1])
    for _ in range(2):
        tab.reload()
        expect((tab.marks(), tab.is_warning()), ([True, True, False], True))

    tab.make_room()
    tab.mark(3, WANDERER[2])
    expect(tab.is_warning(), False)
    tab.reload()
    expect(tab.is_warning(), False)
    expect(browser.open("survey-13").marks(), [True, True, True])


for case in [the_warning_lasts_until_the_moves_are_saved]:
    with Browser() as browser:
        case(browser)
