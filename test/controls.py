#!/usr/bin/env python3
"""Checks the two controls that a page test can't work: the wheel with Ctrl, and a refused copy."""
import time

from chromium import Browser, expect, site

CTRL = 2


def turn_wheel_up(tab, modifiers=0):
    box = tab.run("document.querySelector('#viewer').getBoundingClientRect().toJSON()")
    tab.call("Input.dispatchMouseEvent", type="mouseWheel", x=box["x"] + 200, y=box["y"] + 200,
             deltaX=0, deltaY=-100, modifiers=modifiers)
    tab.settle()


def the_wheel_begins_a_zoom_only_with_ctrl(tab):
    is_zoomed = "document.querySelector('[aria-label=\"Zoom out\"]').ariaDisabled == 'false'"
    tab.line_up()
    turn_wheel_up(tab)
    expect(tab.run(is_zoomed), False)
    turn_wheel_up(tab, CTRL)
    tab.wait_until(is_zoomed)
    tab.click("Show all")
    expect(tab.run(is_zoomed), False)


def a_link_that_the_clipboard_refuses_stays_on_the_page(tab):
    words = f"This browser wouldn't copy the link, which is {site()}/?field=survey-13"
    is_shown = f"document.body.innerText.split('\\n').includes({words!r})"
    tab.run("navigator.clipboard.writeText = () => Promise.reject(new DOMException('', 'NotAllowedError'))")
    tab.click("Copy link")
    tab.wait_until(is_shown)
    time.sleep(12)
    expect(tab.run(is_shown), True)


for case in [the_wheel_begins_a_zoom_only_with_ctrl, a_link_that_the_clipboard_refuses_stays_on_the_page]:
    with Browser() as browser:
        case(browser.open("survey-13"))
