#!/usr/bin/env -S python3 -B
"""A phone that has been zoomed in can always be pinched back out, except while she's being led."""
from chromium import expect, open_page

WIDTH, HEIGHT = 390, 800
RING = (216, 512)


def pinch(tab, start, end):
    """Two fingers come down one after the other, and slide from one pair of points to the other."""
    tab.touch("touchStart", *start)
    for step in range(1, 11):
        tab.touch("touchMove", *[
            (x + (to_x - x) * step / 10, y + (to_y - y) * step / 10)
            for (x, y), (to_x, to_y) in zip(start, end)
        ])
        tab.settle()
    tab.touch("touchEnd")
    tab.settle()


def on_screen(tab, point):
    left, top = tab.run("[visualViewport.offsetLeft, visualViewport.offsetTop]")
    return ((point[0] - left) * tab.zoom(), (point[1] - top) * tab.zoom())


def tap(tab, selector):
    box = tab.run(f"document.querySelector({selector!r}).getBoundingClientRect().toJSON()")
    x, y = on_screen(tab, (box["x"] + box["width"] / 2, box["y"] + box["height"] / 2))
    assert 0 < x < WIDTH and 0 < y < HEIGHT, f"{selector} is off the screen"
    tab.touch("touchStart", (x, y))
    tab.touch("touchEnd")


def pinch_out(tab):
    pinch(tab, [(300, 60), (300, 700)], [(300, 330), (300, 430)])


with open_page(WIDTH, HEIGHT, is_phone=True) as tab:
    pinch(tab, [(30, 190), (30, 330)], [(30, 70), (30, 450)])
    assert 2.0 < tab.zoom() < 2.4, tab.zoom()
    tap(tab, ".offers > :first-child .go")
    tab.wait_for(".phase-marks")
    pinch_out(tab)
    expect((tab.zoom(), tab.has(".phase-marks")), (1, True))
    tab.touch("touchStart", RING)
    tab.wait_for(".phase-racing")
