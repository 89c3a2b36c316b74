#!/usr/bin/env python3
"""No pinch on a trackpad magnifies the page. A page test has only fingers on the screen."""
from chromium import open_paused_valley


def pinch_each(tab, selector, across=0.5):
    for x, y in tab.points(selector, across):
        tab.send("Input.synthesizePinchGesture", x=x, y=y, scaleFactor=3, relativeSpeed=4000, gestureSourceType="mouse")
        tab.next_frame()
        scale = tab.ask("visualViewport.scale")
        assert scale == 1, f"a pinch at ({x:.0f}, {y:.0f}) magnified the page {scale:.1f} times"


with open_paused_valley() as tab:
    pinch_each(tab, "[aria-label='Zoom in'], .sign.gorge, h1, .tally")

    opening_view = tab.points(".sign.dam")
    pinch_each(tab, ".sign.mill.amber")
    assert tab.points(".sign.dam") != opening_view, "a pinch on the map didn't zoom it"

    # On Help, and outside it.
    tab.click(*tab.points("[aria-label=Help]"))
    tab.wait_for("dialog")
    pinch_each(tab, "dialog h2, h1", across=0.1)
