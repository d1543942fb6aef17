#!/usr/bin/env -S python3 -B
"""Nothing starts while the player is in another window, though this one is still on the screen."""
import json
import time

from chromium import expect, open_page


# A headless window never loses the focus, so these send what the browser would.
def leave(tab):
    tab.run("dispatchEvent(new FocusEvent('blur'))")


def come_back(tab):
    tab.run("dispatchEvent(new FocusEvent('focus'))")


def expect_to_wait_while_away(tab):
    clock = tab.text("[role=timer]")
    leave(tab)
    for y in [600, 442, 200, 0]:
        tab.point(610, y)

    # This is longer than a countdown.
    time.sleep(3)
    expect((tab.has(".phase-marks"), tab.text("[role=timer]")), (True, clock))

    come_back(tab)
    tab.point(610, 442)
    tab.wait_for(".phase-racing")


results = [
    [{"time": 19_000 + place, "tail": 914_400} for place in places]
    for places in [[1, 2, 3, 4], [1, 4, 3, 2]]
]
two_wins = json.dumps({"championship": {"seed": 7, "wet_patch": 150, "final_patch": 150, "results": results}})

with open_page(1100, 700) as tab:
    tab.run(f"localStorage.setItem('championship', {two_wins!r})")
    tab.reload()
    tab.run("document.querySelector('.championship .go').focus()")
    tab.press("Enter")
    expect(tab.text(".order h2"), "The Final · 3/3")
    expect_to_wait_while_away(tab)

    leave(tab)
    tab.wait_for(".phase-paused")
    come_back(tab)
    tab.press("p")
    expect_to_wait_while_away(tab)
    expect(json.loads(tab.run("localStorage.getItem('championship')"))["championship"]["results"], results)
