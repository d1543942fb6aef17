#!/usr/bin/env -S python3 -B
"""A phone that has been zoomed in can always be pinched back out, except while she's being led."""
from chromium import expect, open_page

WIDTH, HEIGHT = 390, 800
RING = (216, 512)


def pinch(tab, start, end):
    """Two fingers come down, and slide from one pair of points to the other."""
    tab.touch("touchStart", *start)
    for step in range(1, 7):
        tab.touch("touchMove", *[
            (x + (to_x - x) * step / 6, y + (to_y - y) * step / 6)
            for (x, y), (to_x, to_y) in zip(start, end)
        ])
        tab.settle()
    tab.touch("touchEnd")
    tab.settle()


def on_screen(tab, point):
    left, top = tab.run("[visualViewport.offsetLeft, visualViewport.offsetTop]")
    return ((point[0] - left) * tab.zoom(), (point[1] - top) * tab.zoom())


def tap(tab, selector):
    box = tab.run(f"document.querySelector({selector!r}).getBoundingClientRect().toJSON()")
    x, y = on_screen(tab, (box["x"] + box["width"] / 2, box["y"] + box["height"] / 2))
    assert 0 < x < WIDTH and 0 < y < HEIGHT, f"{selector} is off the screen"
    tab.touch("touchStart", (x, y))
    tab.touch("touchEnd")


def pinch_out(tab):
    pinch(tab, [(300, 60), (300, 700)], [(300, 330), (300, 430)])


def zoom_to(tab, scale):
    tab.send("Emulation.setPageScaleFactor", pageScaleFactor=scale)
    tab.settle()
    tab.settle()


def what_is_showing(tab):
    return (tab.run("document.querySelector('main').className.match(/phase-(\\w+)/)[1]"), tab.text("dialog h2"))


def expect_a_way_out(tab):
    """Wherever the fingers land, even on the ring, a pinch zooms out and does nothing else."""
    showing = what_is_showing(tab)
    for pair in [[(300, 40), (300, 770)], [(20, 700), (380, 760)], [RING, (60, 60)], [(60, 60), RING]]:
        zoom_to(tab, 1.3)
        start = [on_screen(tab, point) if point == RING else point for point in pair]
        (x, y), (other_x, other_y) = start
        pinch(tab, start, [(x + (other_x - x) * part, y + (other_y - y) * part) for part in [0.35, 0.65]])
        expect((pair, tab.zoom(), what_is_showing(tab)), (pair, 1, showing))


def expect_no_zoom_while_leading(tab, scale):
    """A second finger, on the grass or on a button, neither zooms nor leads her."""
    for phase in ["countdown", "racing"]:
        for second in [(380, 300), (30, 780)]:
            tab.press("r")
            zoom_to(tab, scale)
            zoom, first = tab.zoom(), on_screen(tab, RING)
            tab.touch("touchStart", first)
            tab.wait_for(f".phase-{phase}")
            pinch(tab, [first, second], [first, (380, 20)])
            expect((tab.zoom(), tab.has(".phase-marks, .close-up.sliding")), (zoom, False))


with open_page(WIDTH, HEIGHT, is_phone=True) as tab:
    pinch(tab, [(30, 190), (30, 330)], [(30, 70), (30, 450)])
    assert 2.0 < tab.zoom() < 2.4, tab.zoom()
    tap(tab, ".offers > :first-child .go")
    tab.wait_for(".phase-marks")
    pinch_out(tab)
    expect((tab.zoom(), tab.has(".phase-marks")), (1, True))
    tab.touch("touchStart", RING)
    tab.wait_for(".phase-racing")
    tab.touch("touchEnd")

    tab.press("p")
    expect_a_way_out(tab)
    tab.press("p")
    expect_a_way_out(tab)
    tab.press("r")
    expect_a_way_out(tab)

    tab.point(*RING)
    tab.wait_for(".phase-racing")
    tab.point(389, 512)
    tab.wait_for(".phase-replay")
    tab.press("p")
    expect_a_way_out(tab)
    tap(tab, ".next > :first-child")
    tab.wait_for("dialog")
    expect_a_way_out(tab)
    tab.reload()
    expect_a_way_out(tab)

    for scale in [1, 1.3]:
        expect_no_zoom_while_leading(tab, scale)
