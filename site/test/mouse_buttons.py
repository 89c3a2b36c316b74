#!/usr/bin/env python3
"""Only the left button plucks a log. A page test's pointer has no other."""
import re

from chromium import open_paused_valley

IN_THE_GORGE = (806, 206)


def number_in(tab, selector):
    return int(re.sub(r"\D", "", tab.text(selector)))


with open_paused_valley(1440, 810) as tab:
    tab.mouse("mouseMoved", IN_THE_GORGE)
    tab.wait_for(".preview")
    previewed, jammed = number_in(tab, ".preview"), number_in(tab, ".gorge .count")
    assert 0 < previewed < jammed, f"the label gives {previewed} of {jammed} logs"

    for button in ["right", "middle"]:
        tab.click(IN_THE_GORGE, button=button)
        tab.next_frame()
        assert not tab.has(".release") and number_in(tab, ".gorge .count") == jammed, f"the {button} button plucked"
        assert tab.has(".preview") and number_in(tab, ".preview") == previewed, f"the {button} button changed the label"

    tab.click(IN_THE_GORGE)
    tab.wait_for(".release")
    freed, left = number_in(tab, ".release"), number_in(tab, ".gorge .count")
    assert (freed, left) == (previewed, jammed - previewed), f"{previewed} of {jammed} were shown, {freed} came free and {left} stayed"
