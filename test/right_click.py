#!/usr/bin/env -S python3 -B
"""The browser's menu takes the arrow keys, so it stays shut while they lead her."""
from chromium import expect, open_page


def opens_the_menu(tab):
    click = "new PointerEvent('contextmenu', { bubbles: true, cancelable: true })"
    return tab.run(f"document.querySelector('.picture').dispatchEvent({click})")


with open_page(1100, 700) as tab:
    tab.press("Enter")
    expect(opens_the_menu(tab), True)
    tab.press("ArrowRight")
    expect(opens_the_menu(tab), False)
    tab.wait_for(".phase-racing")
    expect(opens_the_menu(tab), False)
    tab.press("r")
    expect(opens_the_menu(tab), True)
