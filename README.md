# Keep Up With the Goat

Live coverage of a goat racing final at Buccoo, Tobago. Madam Speaker follows your pointer. Her
jockey, Kerwin Baptiste, follows her on a rope, with 36 inches of it to spare. Get them both over
the line before three rival pairs, and then see your pointer's trail chalked over the replay.

It's a web page in Stet, drawn on a 2D canvas. Stet's pages are experimental, and this one has been
tried only in Chromium. The goats, jockeys and sponsors are invented.

    stet run --watch    # serves the page, and prints its address
    stet test           # runs the tests, some of them in Chromium
    stet prove          # proves the claims

## How to play

Point at the ring to start the countdown. The further ahead of her you point, the faster she runs.

- **Draw ahead smoothly.** The ring round the pointer fills with the strain on his grip. Keep it
  gold, and his stride opens, so you can draw a little further. Alone he can run at 20 mph, and on
  the rope at over 30.
- **Snatch,** and the ring turns red as the rope slides. Lost inches don't come back.
- **Dawdle,** and she looks at the camera. The stewards wait 45 seconds.

A finger works too, and so do the arrow keys. P pauses, R restarts, and M turns the sound on or off.
The race pauses if you leave the window, and waits for the pointer to return to where it was. The
browser keeps your best time.

## Where the brief was silent

- The course is a furlong, which is longer than the real one, to give a stride time to open.
- A goat veers after the pointer only within her lane, and never runs backward.
- A pair finishes when her nose crosses the line. Pairs level to the millisecond share a place.
- The rivals run by the same rules as you do, but try harder when they're behind you and coast when
  they're well ahead. So a place is partly a matter of tactics, while your time is all your own.
- The chalk trail is measured from the goat, so it has the shape that your hand drew on the screen.
  A pointer that's over about 5.5 meters from her, or far above or below her, counts as being at that
  limit. In the replay's tight shots, part of the trail is out of the picture.

## The rules that it keeps

The race is worked out in site/src/rules, a hundred ticks a second. The proofs are about that code,
for calls that return. They don't rule out a panic, and nothing that's drawn is proved.

| Rule | Proved | Only tested |
|-|-|-|
| Feet and hooves don't skate | One that's on the grass for two ticks running is on the same spot, for all eight runners. | That feet do come down, that they hold still between ticks in slow motion, and that the drawn legs reach them. |
| The rope pulls only when taut | It pulls only while it's held and stretched past the length that's out, and it never pushes. Without a pull, she runs as if it weren't there, and he can't gain speed beyond his own best. | Measuring the distance from fist to collar, which is done over the ground. That the rope is drawn straight when it pulls, and sags when it's slack. |
| A finish counts only while he holds the rope | Crossing the line is a finish exactly when he holds it at the end of that tick. A verdict never changes, and only a finish gets a place. The count of inches is 0 exactly when the rope is gone. | The times, the running order, the result's table and the close-up's picture. |
| The replay shows exactly what happened | The tape has every tick. Each frame is what the rules made of the one before and of the recorded pointer, and recording never changes an earlier frame. | That the page shows the same figures and sampled pixels in the replay as it did live, that the chalk lies where the pointer went, and the analyst's numbers. |
| No goat comes to harm | The rope's pull never exceeds a fixed grip, since it slides first. A goat keeps to her lane, at least 1.2 meters from any other. His fist stays at least 1.3 meters behind her collar. | That a loose goat pulls up after the line. |

The sound's cues are tested, and a race runs with it on, but nobody has yet listened to it.

## The code

- site/src/rules has the race, its tape and its commentary, with no vars or views.
- site/src/draw paints any instant of a tape, through any camera.
- The rest of site/src is the page. broadcast.stet and replay.stet hold its state.

It uses Stet's look, icons, dialog, tooltips and shortcuts, and extra/data_table for the result. The
live running order is a plain list and not a data table, since it has no headings and the pointer
has to pass through it. The arrow keys aren't shortcuts, since that widget doesn't hear a release.
