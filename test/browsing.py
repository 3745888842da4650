#!/usr/bin/env python3
"""Uses one tab at random, and compares what it shows after each step with a plain model.

The model knows only what a player would: how far each hunt has got, and how much of that was played
while there was room to save it.
"""
import random
import sys
from collections import defaultdict
from dataclasses import replace

from chromium import DRAGS, NO_PAGES_KEPT, Browser, Progress, expect, searching

FRESH = Progress()
LOST = Progress("This one got away")
ELSEWHERE = "another site"


class Walk:
    def __init__(self, browser, seed):
        self.browser, self.random = browser, random.Random(seed)
        self.played, self.saved = defaultdict(Progress), defaultdict(Progress)
        self.field, self.is_full = "survey-13", False
        self.tab = browser.open(self.field)

        # The field that each page of the tab's history was left on.
        self.pages = {self.tab.position(): self.field}

    def play(self):
        hunt = self.played[self.field]
        if hunt == LOST or hunt.ticks == 12 or self.field not in DRAGS:
            return

        # A hunt that has been dropped leaves some room.
        if self.is_full:
            self.tab.fill_storage()
        if hunt == FRESH:
            self.tab.line_up()
            hunt = searching()
        elif hunt.hints_left > 0 and self.random.random() < 0.3:
            self.tab.click(f"Hint ({hunt.hints_left})")
            hunt = replace(hunt, hints_left=hunt.hints_left - 1)
        else:
            self.tab.click("Sweep")
            self.tab.click("Panel done")
            hunt = replace(hunt, ticks=hunt.ticks + 1)
        self.played[self.field] = hunt
        if not self.is_full:
            self.saved[self.field] = hunt

    def fill_or_make_room(self):
        self.is_full = not self.is_full
        self.tab.make_room()

    def reload(self):
        self.tab.reload()

    def open_link(self):
        field = self.random.choice(list(DRAGS))
        if field != self.field and self.played[field] == LOST:
            self.played[field] = FRESH
        self.visit(field)
        self.field = field

    def open_link_from_another_site(self):
        self.tab.visit_another_site()
        self.pages[self.tab.position()] = ELSEWHERE
        self.open_link()

    def open_without_link(self):
        self.visit(None)

    def visit(self, field):
        self.tab.visit(field)
        self.pages = {at: left for at, left in self.pages.items() if at <= self.tab.position()}

    def back(self):
        self.go(-self.random.randint(1, 2))

    def forward(self):
        self.go(self.random.randint(1, 2))

    def go(self, step):
        if self.tab.position() + step in self.pages:
            self.tab.go(step)
            if self.pages[self.tab.position()] == ELSEWHERE:
                self.tab.go(1 if step > 0 else -1)
            self.field = self.pages[self.tab.position()]

    def new_plates(self):
        self.tab.click("New plates")
        self.tab.click("Bright field")
        self.played[self.field] = self.saved[self.field] = FRESH
        self.field = self.tab.field()

    def give_up(self):
        if self.played[self.field] != LOST:
            self.tab.click("Give up")
            self.tab.click("Show me")
            self.played[self.field], self.saved[self.field] = LOST, FRESH

    def open_second_tab(self):
        other = self.browser.open(self.field)
        expect((other.progress(), other.is_warning()), (self.saved[self.field], False))
        other.close()

    def take(self, count):
        weights = {self.play: 6, self.fill_or_make_room: 2, self.reload: 3, self.open_link: 4,
                   self.open_link_from_another_site: 2, self.open_without_link: 1, self.back: 5,
                   self.forward: 2, self.give_up: 0.7, self.new_plates: 0.5, self.open_second_tab: 1}
        for step in self.random.choices(list(weights), list(weights.values()), k=count):
            step()
            self.pages[self.tab.position()] = self.field
            hunt = self.played[self.field]
            print(step.__name__, self.field, hunt)
            expect((self.tab.field(), self.tab.progress()), (self.field, hunt))
            expect(self.tab.is_warning(), hunt not in [LOST, self.saved[self.field]])


# A browser may bring a page back as it was left, or load it anew. Pass seeds to try other walks.
for seed in sys.argv[1:] or ["3"]:
    for flags in [[], [NO_PAGES_KEPT]]:
        with Browser(*flags) as browser:
            Walk(browser, seed).take(80)
