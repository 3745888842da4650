#!/usr/bin/env python3
"""Kills the browser five seconds after a world is named, and looks for it in the catalog."""
import json
import time

from chromium import Browser, expect

# As it was saved before the catalog had a backup.
EARLIER = {"entries": [
    {"field": {"level": "deep", "number": 7}, "name": "Slowcoach", "found_on": "2027-01-02", "rating": 1, "motion": 40},
    {"field": {"level": "bright", "number": 90}, "name": "Zip", "found_on": "2027-01-03", "rating": 3, "motion": 100},
], "unread": []}

with Browser() as browser:
    tab = browser.open("bright-7")
    tab.run(f"localStorage['speck-catalog'] = {json.dumps(json.dumps(EARLIER))}")
    browser.close()
    browser.start()

    # Chromium writes localStorage to disk after five seconds, and from then on about once a minute.
    tab = browser.open("survey-13")
    tab.line_up()
    time.sleep(7)
    tab.win()
    tab.type_name("Mine")
    tab.click("Save name")
    tab.wait_until("document.body.textContent.includes('Mine is in your catalog.')")
    time.sleep(5)
    browser.kill()
    browser.start()

    tab = browser.open()
    tab.show_catalog()
    tab.wait_until("document.querySelector('.badge').textContent == '3'")
    expect(tab.texts(".title b"), ["Mine", "Zip", "Slowcoach"])
    expect(tab.texts("tbody .stars"), ["★★★", "★★★", "★☆☆"])
