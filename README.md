# Keep Up With the Goat

Live coverage of a goat racing final at Buccoo, Tobago. Madam Speaker follows your pointer. Her
jockey, Kerwin Baptiste, follows her on a rope, with 36 inches of it to spare. Get them both over
the line before three rival pairs, and then see your pointer's trail chalked over the replay. Run a
single race, or the Easter Championship, which is three races on one rope.

It's a web page in Stet, drawn on a 2D canvas. Stet's pages are experimental, and this one has been
tried only in Chromium. The goats, jockeys and sponsors are invented.

    stet run --watch    # serves the page, and prints its address
    stet test           # runs the tests, some of them in Chromium
    stet prove          # proves the claims

## How to play

Point at the ring, and stay there through the countdown. Then the further ahead of her you point,
the faster she runs.

- **Draw ahead smoothly.** The ring round the pointer fills with the strain on his grip. Keep it
  gold, and his stride opens, so you can draw a little further. Alone he can run at 20 mph, and on
  the rope at over 30.
- **Snatch,** and the ring turns red as the rope slides. Lost inches don't come back.
- **Dawdle,** and she looks at the camera. The stewards wait 45 seconds, and the clock counts down
  the last ten. Then the runners are held where they are, under "Out of time", for three seconds.

A finger works too, and so do the arrow keys. P pauses and resumes, R restarts, and M turns the
sound on or off. They work in the pause and the result too, except that P does nothing in the
result. The race pauses if you switch to another window, and once it's resumed, waits for the
pointer to return to where it was. The browser keeps your best time. A stored one under 10.000
seconds or over 45.000 counts as none, and the next finish replaces it. The pause and the result
both lead back to the title card. In the replay, the chalk is red wherever the rope was sliding.

## The record line

Once you have a best time, single races and the Opener draw it on the grass, live and in the replay.
Races with soft ground have neither the line nor the gap.

- **The line** crosses all four lanes, under the runners, labeled as in "Best 19.214". It lies where
  her nose was at the same time on the clock in your best run, and goes once it reaches the finish.
  It's only a picture, and changes no runner, time, place or points.
- **The gap** is under the clock, to the nearest tenth of a yard: "2.4 yd up on your best", "0.9 yd
  down on your best" or "Level with your best". It shows until your race is decided or the line has
  gone.
- **The run** is kept with each new best time, and the two always come from the same race. Equaling
  your best leaves the earlier run. A best that's stored without a run, or with one that goes
  backward or doesn't reach the finish at that time, is still your best. Its line moves at an even
  pace.

## The Easter Championship

The same pairs run three furlongs: the Opener, which is the single race, then the Wet and the Final.

- **One rope.** Each pair starts the Opener with 36 inches, and each later race with exactly what it
  had at the line, or when time ran out. The stewards make a shorter or lost rope up to 12 inches.
  The running order shows everyone's inches.
- **Soft ground.** The Wet and the Final each have a patch 20 yards long, which begins at a whole
  yard from 120 to 180. While a jockey's fist is over it, the best that he can do for himself is
  2 m/s² less, so ease back. Goats don't mind it. Her last 40 yards to it are counted down. A race
  with a patch can't set a best time.
- **Rivals** run harder in the Final, gamble their rope, and sometimes lose it.
- **Points** are 5, 3, 2 and 1, and none without a finish. Pairs who share a place each get its
  points. Level totals share a position until the Final. Then the better place in the Final settles
  them, a finish beats none, and pairs still level share. Only the title makes anyone champions, and
  the title card counts yours, shared ones too.
- **Counting.** Until your race is decided, R or a reload runs it again, with the same ropes, patch
  and rivals' form. From that instant it counts, with every rival's outcome. R and "Next race" then
  go on, and after the Final they begin a new championship. The browser keeps your progress, for
  "Continue" or "Start over". A race that another tab has counted doesn't count again. Stored
  progress that breaks these rules counts as none. Single races never touch the championship.

## Where the brief was silent

- The course is a furlong, which is longer than the real one, to give a stride time to open.
- A goat veers after the pointer only within her lane, and never runs backward.
- A pair finishes when her nose crosses the line. Pairs level to the millisecond share a place,
  and the next place is skipped. The result gives the rope that they had at the line.
- The judge looks at the rope at the end of the hundredth of a second in which she crosses. So a rope
  that runs out just after the line, in that same hundredth, is no finish.
- A dawdle is a pointer under 45 centimeters ahead of her, or five seconds with it under 135, which
  is about the slowest pace that gets her home in time.
- At the start and after a pause, she sets off with the lead of the ring's center, wherever in it you
  point. The difference is made up at 10 centimeters a second, and the ring and the chalk show what
  she's chasing. Going ahead of the ring or behind it stops the countdown.
- The rivals run by the same rules as you do, but try harder when they're behind you and coast when
  they're well ahead. So a place is partly a matter of tactics, while your time is all your own.
- The chalk trail is measured from the goat, so it has the shape that your hand drew on the screen.
- Each shot of the replay is shrunk or shifted just enough to keep the trail, its ring, its numbered
  marks, Madam Speaker and Kerwin between the graphics and the desk. So if she runs off without him,
  the camera pulls back. This needs a window of at least 568 by 320 pixels, or 320 by 568 upright. In
  a smaller one, the panels may cover chalk.
- Her thought bubble moves out of the way of every runner and panel. It's left out while they leave
  it no room, and lies under the trail if it can't avoid that.
- A slide under a pointer that's standing still is chalked as a red blot. Red lies on top of yellow,
  and the chalk's ring is red only while rope is sliding.
- The goat cam sits on the grass ahead of her, below the rivals' lanes.
- The running order gives inches in a single race too. Past the line, they're those at the line.
- A single race is still billed as "Buccoo · The Final", and its winners as champions. The
  championship's races are numbered, as in "The Final · 3/3". On the title card, R goes to a single
  race.
- In the Final, each rival gambles over the last 90 yards, whatever you do. A rival's loose goat
  pulls up at once, where yours follows the pointer to the line.
- Leaving an undecided race for the title card is like a reload, so it can be run again. "Start
  over" doesn't ask first, and keeps your titles.
- A run that doesn't count, because another tab got there first, says so in its result. It shows the
  table as it really stands, or none if that tab has begun a new championship. R and "Next race"
  always go to whichever race is now due.
- Broken progress doesn't take your titles with it. If the browser can't save, a championship lasts
  until the page is closed or reloaded.
- A race keeps the record line that it went to the start with. So the replay of a new best shows the
  line that you beat, or none if it was your first. A best from another tab waits for your next
  start, or restart.
- The line and the gap are there on the marks, at 0.00, but not behind the title card. The replay
  isn't reframed for the line, so one that's far from her is out of the picture, as it is live.
- The line is cyan with a dark edge. Its label is at the near end, and slides up it to stay in the
  picture, and above the caption or the desk. The gap turns cyan while she's up.
- A stored run also counts as none if it can't be read, doesn't begin on the starting line, or goes
  on after the hundredth of a second in which it finishes. It has to finish in the very millisecond.
- The ring and the chalk stop 5.5 meters ahead of her nose, 5.3 behind it, 3.75 above and 2.35 below.
  A pointer beyond one of those limits counts as being at it.

## The rules that it keeps

The race is worked out in site/src/rules, a hundred ticks a second. Most proofs are about that code,
and hold for all four pairs, on any rope and on soft ground. They cover calls that return, so they
don't rule out a panic, and none says what a picture looks like.

| Rule | Proved | Only tested |
|-|-|-|
| Feet and hooves don't skate | One that's on the grass for two ticks running is on the same spot, and one that's off it is at least 2 centimeters up. Once it lands it stays for at least 2 ticks, and once it lifts, for at least 10. | That feet do come down, are picked well up, and stay down while the runner passes over them. That they neither slide nor skim between ticks in slow motion, and that the drawn legs reach them. |
| You reach him only through her | Two pointers that take her to the same spot in a tick leave him, his feet and the rope the same. Neither of them ever runs backward. | That she follows the pointer, that a steady pull opens his stride, and that a dawdle makes her stare. |
| The rope pulls only when taut | It pulls only while it's held and his fist is further from her collar, measured over the ground, than the length that's out. It never pushes, and lost rope never comes back. Without a pull, she runs as if it weren't there, and he can't gain speed beyond his own best. | That a pull does take him past his best. That the rope is drawn straight when it pulls, and sags when it's slack. |
| A finish counts only while he holds the rope | Crossing the line is a finish exactly when he holds it at the end of that tick, and a verdict never changes. The count of inches is 0 exactly when the rope is gone. The official result keeps every verdict on the tape, and can't give you a finish after the coverage has ended. No finisher's line of it says "0 in". | That the result's inches are those at the line, and the close-up's picture. |
| Nothing after 45.000 seconds is a finish | Neither the tape nor the official result ever gives you a later time. There's a count of the seconds left exactly while you're racing from 35.00 until 45.00, and it's rounded up. You're out of time exactly when you're still racing at 45.00. | That the rivals are all done within 30 seconds, which is what keeps them from a late finish. That the warning, the banner and the analyst's reason are shown. |
| Times and places are fair | A time falls within the tick in which her nose crossed, at the last millisecond when it wasn't past the line. Only a finish gets a place, which is one more than the number of quicker finishes, and no later finish changes it. The running order has each pair once: finishers by time, then those still racing and then the rest, each by distance. | The words and figures that show these, the gaps, and the result's table, with dead heats. |
| The rivals run by your rules | All start from rest on the same line, each with the rope that the race's terms give it, and 6 centimeters of slack. Each tick moves a rival by the same function as moves you, and its tactic chooses only the lure. | That their tactics make a close race. Over 200 Finals, their pace and how often they run short of rope or lose it. |
| The replay shows exactly what happened | The tape has every tick from the start, and none after the race is over. Each frame is what the rules made of the one before and of the recorded pointer, and recording never changes an earlier frame. No two highlights share a tick. | That the replay has the same figures and sampled pixels as were live at instants between ticks: in a snatch at 60 and 144 frames a second, and in a whole race with a stare, a pause and a finish. Pixels are compared only where the replay uses the live camera, as it was or shifted, and not where it's shrunk or in its other shots. That shrinking moves every point of the picture alike, and that the chalk lies where the pointer went. That each highlight can be called up, and the analyst's numbers. |
| The replay hides none of your trail | Nothing. | That the trail is red exactly where rope slid. That the trail, its ring, its marks and your pair are on the screen and clear of the panels, and that her thought covers no runner, for generated races in six windows. That the gap under the clock hides none of the trail either. That Chromium draws a low trail and a high one clear of the real panels, in five. That a smooth, level race keeps the runners' size. |
| No goat comes to harm | The rope's pull never exceeds 3 m/s², and she never slows by more than 5 m/s², except to stop from under 15 centimeters a second. She keeps to her lane, at least 1.2 meters from any other goat or jockey. His fist stays at least 1.3 meters behind her collar. | That your loose goat pulls up after the line, and a rival's at once. |
| Soft ground slows only the jockey on it | His best push is 2 m/s² less exactly while his fist is within the 20 yards. In any tick, the patch makes no difference to a goat, nor to a jockey who isn't over it. There's a count to it exactly while her nose is within 40 yards of it, and it's rounded up. | That each yard from 120 to 180 is drawn. The picture, the splashes, the mark on the progress bar, the commentary and the highlight. |
| No pair gains rope | No rope grows in any tick. A championship's race starts with 36 inches for the Opener, and then with exactly what the judge saw in the last one, made up to 12. No championship has a result with more rope than was carried into it. | That a pair who are out of time are judged at 45.00, and the inches that are shown. |
| No race counts twice | A race counts exactly when it was run on the terms of the one that's due. It then adds one result, with each pair's own time and rope, and is no longer due. Any other race, or a single one, changes nothing. Going on leaves a championship that's under way as it was. Your titles rise by one exactly when a race that counts makes you a champion. | That a race does count at the instant that it's decided, with the outcome that its result shows later. That this survives a reload, and holds between tabs. That stored progress which breaks the rules is none. |
| The table is what its results earned | Each race earns 5, 3, 2 or 1 by the number of quicker finishes, and 0 without a finish, and a total is their sum. One pair stands above another exactly when it has more points, or is level after the Final and beat it there. There's a champion exactly when three races have counted, and nobody has more points than a champion. | The numbers of the positions below first, against a plain model. The rows and the celebration that are shown, and that they fit a phone. |
| The record line follows your best run | The run that's taken from a tape is where her nose was at each tick, and a real finish's run is always accepted for its time. The line follows an accepted run tick for tick, and otherwise keeps an even pace. Whatever numbers were stored, it leaves from the start, never goes backward, and reaches the finish within a tick of your best time, when it goes. There's a gap exactly while there's a line and your race is undecided, and it's right to the nearest tenth of a yard. | That a run which is a millisecond out is passed over. That the line moves smoothly between ticks, and is drawn in its place, across four lanes and under the runners. Its label, the gap's words, and that both can be seen on a phone. |

Seven rules are proved of the page itself, by the claims in app.stet, broadcast.stet, keys.stet,
replay.stet and record_book.stet. These proofs also rest on Stet's model of a page's vars, which is
experimental.

| Rule | Proved | Only tested |
|-|-|-|
| A pause and the replay leave the tape alone | Whatever the handler, a tick is recorded only during the live race, and only going to the start or to the title card makes a new tape. The functions that pause, resume, play, wind and call up a highlight leave the tape as it was, and the race's clock stands still in a pause. The runners and the chalk are always drawn from that tape, at that clock's instant. | That each button and key calls the right function, that the clock keeps real time, and that the pointer's place on the screen becomes the right lure. |
| A pause holds, and its end isn't a snatch | Pausing a countdown or an undecided race always pauses it, and moving the pointer can't undo that. The commands for P and R both take a pause to the marks, where the race waits for the pointer. Wherever the pointer moves in a countdown, her lead stays as she last had it, or the countdown stops. | That M leaves a pause alone, and a held P counts once. That the lead is right in a countdown that a key began, that a countdown does start and finish, and that she then comes gently round to the pointer. One that's left too far ahead still costs rope in the end. |
| The replay never cuts in on a race | It begins only once the tape has ended, and if you were still racing, only when the live picture has run to 48 seconds. A race that's out of time can't be paused. | That it does then begin, and that the clock shows 45.00 meanwhile. |
| A best time comes only from a finish that counted | The record book is only ever given the time of your own finish on the tape, in a race with no patch, and that's always from 10.000 to 45.000 seconds. A stored best counts exactly when it's in that range. Noting a time in the book keeps the quicker of it and any old best that counts. | That the time then reaches the browser's storage and is read back, even for a race that you didn't win. That another tab's better time is kept, and that full storage doesn't stop the replay. |
| A best time and its run come from the same race | The record book is only ever given a time along with the run on that same tape, from the start to that finish. Noting them replaces both or neither, and an equal time replaces neither. | That the two reach the browser's storage as one value and are read back, even with another tab's best there. That a run which can't be read leaves the time standing. |
| The record line is only a picture | A tape follows from its terms and your pointer alone, as above. A line is made only on going to the start. The record book gives one exactly when you have a best and the terms have no patch, and it has that time. Its place is read only to draw it, to describe the picture and to work out the gap. | That each race takes its line from the book, with the stored run. That the same race gives the same result and points with a line and without. That the replay has the line and the gap that were live, even after a new best. |
| Only a decided race of the championship is counted | The page saves in four places: for a best time, to go on with a championship, to start over, and to count a race. The last is only ever given a race of the championship, once yours is decided, as its own tape plays out. Going from a single race or the title card to a single race gives 36 inches and no patch. | That a single race leaves the stored championship as it was, and that each button goes to the right race. |

A browser has no lock on its storage. Two tabs that decide the same race within a few milliseconds
may each say that theirs counted, though only one result is kept.

That the goat cam covers no runner is only tested, in six windows. The sound's cues are tested, and
a race runs with it on, but nobody has yet listened to it.

## The code

- site/src/rules has the race, its tape, its commentary, the best run and the championship, with no
  vars or views.
- site/src/draw paints any instant of a tape, through any camera.
- The rest of site/src is the page. broadcast.stet, replay.stet and progress.stet hold its state.

It uses Stet's look, icons, dialog, tooltips and shortcuts, and extra/data_table for the result and
the points. The live running order is a plain list and not a data table, since it has no headings
and the pointer has to pass through it. The arrow keys aren't shortcuts, since that widget doesn't
hear a release.
