#!/usr/bin/env python3
"""No words are left highlighted. A page test can't see what's selected."""
from chromium import CTRL, open_paused_valley

MIDDLE = (512, 384)


def expect_no_selection(tab, after):
    words = tab.ask("getSelection().toString()").split()
    assert not words, f"{after} selected {len(words)} words: {' '.join(words[:5])}"


def select_all(tab):
    tab.press("a", 65, CTRL)


def test_panel(tab):
    tab.drag(*tab.points("h1", across=0.01), MIDDLE)
    expect_no_selection(tab, "a drag from the title")
    tab.click(*tab.points(".advice"), times=3)
    expect_no_selection(tab, "three clicks on the advice")
    select_all(tab)
    expect_no_selection(tab, "Ctrl+A")


def test_everything_over_the_map(tab):
    # A pluck and a preview bring up both kinds of label.
    for sign, label in [(".needle", ".preview"), (".needle", ".release"), (".gorge", ".preview")]:
        tab.click(*tab.points(sign))
        tab.wait_for(label)
    select_all(tab)
    expect_no_selection(tab, "Ctrl+A")

    [corner] = tab.points("tbody tr:last-child td:last-child", across=0.9)
    for point in tab.points(".callout, .sign, .panel :is(h1, p, tr)", across=0.1):
        for end in [MIDDLE, corner]:
            tab.drag(point, end)
            expect_no_selection(tab, f"a drag from {point} to {end}")
        for times in [2, 3]:
            tab.click(point, times)
            expect_no_selection(tab, f"{times} clicks at {point}")


def test_notices(tab):
    for select in [select_all, lambda tab: tab.drag(*tab.points("dialog h2", across=0.1), *tab.points("h1"))]:
        for button in ["[aria-label=Help]", ".stick", ".shift button"]:
            tab.click(*tab.points(button))
            tab.wait_for("dialog")
            expect_no_selection(tab, f"opening {button}")
            select(tab)
            tab.press("Escape", 27)
            tab.wait_for("main:not(:has(dialog))")
            expect_no_selection(tab, f"selecting in {button} and closing it")


def test_signs_and_map_still_work(tab):
    tab.click(*tab.points(".sign.dam.amber"))
    tab.wait_for(".sign.dam.amber[aria-label^=Shut]")

    tab.click(*tab.points("[aria-label='Zoom in']"))
    [(before, _)] = tab.points(".sign.hogback")
    tab.drag((700, 300), (760, 300))
    [(after, _)] = tab.points(".sign.hogback")
    assert round(after - before) == 60, f"a drag of 60 pixels moved the map {after - before}"


for test in [test_panel, test_everything_over_the_map, test_notices, test_signs_and_map_still_work]:
    with open_paused_valley() as tab:
        test(tab)
