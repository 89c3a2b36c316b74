#!/usr/bin/env python3
"""No words are left highlighted. A page test can't see what's selected."""
from chromium import CTRL, open_paused_valley

MIDDLE = (512, 384)


def expect_no_selection(tab, after):
    words = tab.ask("getSelection().toString()").split()
    assert not words, f"{after} selected {len(words)} words: {' '.join(words[:5])}"


def select_all(tab):
    tab.press("a", 65, CTRL)


def test_panel(tab):
    tab.drag(*tab.points("h1", across=0.01), MIDDLE)
    expect_no_selection(tab, "a drag from the title")
    tab.click(*tab.points(".advice"), times=3)
    expect_no_selection(tab, "three clicks on the advice")
    select_all(tab)
    expect_no_selection(tab, "Ctrl+A")


def test_signs_and_map_still_work(tab):
    tab.click(*tab.points(".sign.dam.amber"))
    tab.wait_for(".sign.dam.amber[aria-label^=Shut]")

    tab.click(*tab.points("[aria-label='Zoom in']"))
    [(before, _)] = tab.points(".sign.hogback")
    tab.drag((700, 300), (760, 300))
    [(after, _)] = tab.points(".sign.hogback")
    assert round(after - before) == 60, f"a drag of 60 pixels moved the map {after - before}"


for test in [test_panel, test_signs_and_map_still_work]:
    with open_paused_valley() as tab:
        test(tab)
