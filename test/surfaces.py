#!/usr/bin/env python3
"""Checks that each dark surface is the page's own blue, and not the gray that Stet's parts come in.

A page test can read only a canvas's colors, so this reads screenshots.
"""
import collections
import struct
import subprocess
import sys
import zlib

SCENES = {
    "catalog": 'tab.resize(1280, 500)',
    "catalog-hovered": 'tab.resize(844, 390); tab.hover("Rename Zip")',
    "catalog-phone": 'tab.resize(390, 800)',
    "rename": 'tab.resize(844, 390); tab.click("Rename Zip")',
    "guide": 'tab.resize(700, 800); tab.click("How to play")',
}


def paeth(left, above, corner):
    guess = left + above - corner
    return min((left, above, corner), key=lambda byte: abs(guess - byte))


def count_colors(path):
    with open(path, "rb") as file:
        png = file.read()
    width, height, _, kind = struct.unpack(">IIBB", png[16:26])
    channels = {2: 3, 6: 4}[kind]
    packed, at = b"", 8
    while at < len(png):
        size, name = struct.unpack(">I4s", png[at:at + 8])
        if name == b"IDAT":
            packed += png[at + 8:at + 8 + size]
        at += size + 12

    data, colors = iter(zlib.decompress(packed)), collections.Counter()
    previous = [0] * channels * (width + 1)
    for _ in range(height):
        method, row = next(data), [0] * channels
        for i in range(channels * width):
            left, above = row[i], previous[i + channels]
            if method == 4:
                guess = paeth(left, above, previous[i])
            else:
                guess = (0, left, above, (left + above) // 2)[method]
            row.append((next(data) + guess) % 256)
        colors.update(tuple(row[i:i + 3]) for i in range(channels, len(row), channels))
        previous = row
    return colors


lines = [
    f'tab = open_catalog(two_worlds); {steps}; tab.screenshot("surface-{name}")'
    for name, steps in SCENES.items()
]
subprocess.run(["stet", "eval", "--for", "5m", "site/src/views/catalog_page.tests", *lines], check=True)

faults = []
for name in SCENES:
    colors = count_colors(f"tmp/screenshots/surface-{name}.png")
    total = sum(colors.values())
    for (red, green, blue), count in colors.items():
        if count > total / 100 and red < 80 and blue < 1.3 * red:
            faults.append(f"{name}: {count / total:.0%} of the screen is rgb({red} {green} {blue})")
sys.exit("\n".join(faults) or None)
