# Keep Up With the Goat

Live coverage of a goat racing final at Buccoo, Tobago. Madam Speaker follows your pointer. Her
jockey, Kerwin Baptiste, follows her on a rope, with 36 inches of it to spare. Get them both over
the line before three rival pairs, and then see your pointer's trail chalked over the replay. Run a
single race, or the Easter Championship, which is three races on one rope.

It's a web page in Stet, drawn on a 2D canvas. Stet's pages are experimental, and this one has been
tried only in Chromium. The goats, jockeys and sponsors are invented.

    stet run --watch       # serves the page, and prints its address
    stet test              # runs the tests, some of them in Chromium
    stet test --scripts    # also runs test/, which drives the built page and needs Python
    stet prove             # proves the claims

## How to play

Point at the ring, and stay there through the countdown. Then the further ahead of her you point,
the faster she runs.

- **Draw ahead smoothly.** The ring round the pointer fills with the strain on his grip. Keep it
  gold, and his stride opens, so you can draw a little further. Alone he can run at 20 mph, and on
  the rope at over 30.
- **Snatch,** and the ring turns red as the rope slides. Lost inches don't come back.
- **Dawdle,** and she looks at the camera. The stewards wait 45 seconds, and the clock counts down
  the last ten. Then the runners are held where they are, under "Out of time", for three seconds.

A finger works too, and so do the arrow keys. If an arrow key begins the countdown, the keys alone
lead her until she's next on the marks. Until then the picture ignores a mouse or a finger, and
doesn't open the browser's menu, but the buttons still work.

P pauses and resumes, R restarts, and M turns the sound on or off. They work in the pause and the
result too, except that P does nothing in the result. A held P or R counts once. The race pauses if
you switch to another window, and once it's resumed, waits for the pointer to return to where it
was. No countdown starts until you're back in the window.

The cards can be zoomed. While the page is zoomed in, a pinch on the picture takes it back out,
except in a countdown or a race, where a second finger neither zooms nor leads her.

The browser keeps your best time. A stored one under 10.000 seconds or over 45.000 counts as none,
and the next finish replaces it. The pause and the result both lead back to the title card. In the
replay, the chalk is red wherever the rope was sliding.

## The record line

Once you have a best time, single races and the Opener draw it on the grass, live and in the replay.
Races with soft ground have neither the line nor the gap.

- **The line** crosses all four lanes, under the runners, labeled as in "Best 19.214". It lies where
  her nose was at the same time on the clock in your best run, and goes once it reaches the finish.
  It's only a picture, and changes no runner, time, place or points.
- **The gap** is under the clock, to the nearest tenth of a yard: "2.4 yd up on your best", "0.9 yd
  down on your best" or "Level with your best". It shows until your race is decided or the line has
  gone.
- **The run** is kept with each new best time, and the two always come from the same race. Equaling
  your best leaves the earlier run. A best that's stored without a run, or with one that goes
  backward or doesn't reach the finish at that time, is still your best. Its line moves at an even
  pace.

## The Easter Championship

The same pairs run three furlongs: the Opener, which is the single race, then the Wet and the Final.

- **One rope.** Each pair starts the Opener with 36 inches, and each later race with exactly what it
  had at the line, or when time ran out. The stewards make a shorter or lost rope up to 12 inches.
  The running order shows everyone's inches.
- **Soft ground.** The Wet and the Final each have a patch 20 yards long, which begins at a whole
  yard from 120 to 180. While a jockey's fist is over it, the best that he can do for himself is
  2 m/s² less, so ease back. Goats don't mind it. Her last 40 yards to it are counted down. A race
  with a patch can't set a best time.
- **Rivals** run harder in the Final, gamble their rope, and sometimes lose it.
- **Points** are 5, 3, 2 and 1, and none without a finish. Pairs who share a place each get its
  points. Level totals share a position until the Final. Then the better place in the Final settles
  them, a finish beats none, and pairs still level share. Only the title makes anyone champions, and
  the title card counts yours, shared ones too.
- **Counting.** Until your race is decided, R or a reload runs it again, with the same ropes, patch
  and rivals' form. From that instant it counts, with every rival's outcome. R and "Next race" then
  go on. The browser keeps your progress, for "Continue" or "Start over". A race that another tab
  has counted doesn't count again. Stored progress that breaks these rules counts as none. Single
  races never touch the championship.
- **The last result.** Once the Final has counted, R and "Next race" first open its official result,
  live or in the replay, unless you've already seen it. From then on they begin a new championship,
  and the button says "New championship".
- **Starting over** asks first, and keeps your titles. Enter and Escape both choose "Keep it", and
  "Erase it" never lies where "Start over" was.

## Where the brief was silent

- The course is a furlong, which is longer than the real one, to give a stride time to open.
- A goat veers after the pointer only within her lane, and never runs backward.
- A pair finishes when her nose crosses the line. Pairs level to the millisecond share a place,
  and the next place is skipped. The result gives the rope that they had at the line.
- The judge looks at the rope at the end of the hundredth of a second in which she crosses. So a rope
  that runs out just after the line, in that same hundredth, is no finish.
- A dawdle is a pointer under 45 centimeters ahead of her, or five seconds with it under 135, which
  is about the slowest pace that gets her home in time.
- At the start and after a pause, she sets off with the lead of the ring's center, wherever in it you
  point. The difference is made up at 10 centimeters a second, and the ring and the chalk show what
  she's chasing. Going ahead of the ring or behind it stops the countdown.
- On a zoomed page, a finger on the ring starts the countdown up to 0.3 seconds late, in case it's
  the first of a pinch.
- The rivals run by the same rules as you do, but try harder when they're behind you and coast when
  they're well ahead. So a place is partly a matter of tactics, while your time is all your own.
- The chalk trail is measured from the goat, so it has the shape that your hand drew on the screen.
- Each shot of the replay is shrunk or shifted just enough to keep the trail, its ring, its numbered
  marks, Madam Speaker and Kerwin between the graphics and the desk. So if she runs off without him,
  the camera pulls back. This needs a window of at least 568 by 320 pixels, or 320 by 568 upright. In
  a smaller one, the panels may cover chalk.
- In a window smaller than that, or in a small one with larger text, the panels may hide the clock,
  the ring or the goat.
- Her thought bubble moves out of the way of every runner and panel. It's left out while they leave
  it no room, and lies under the trail if it can't avoid that.
- A slide under a pointer that's standing still is chalked as a red blot. Red lies on top of yellow,
  and the chalk's ring is red only while rope is sliding.
- The goat cam sits on the grass ahead of her, below the rivals' lanes.
- The running order gives inches in a single race too. Past the line, they're those at the line.
- A single race is still billed as "Buccoo · The Final", and its winners as champions. The
  championship's races are numbered, as in "The Final · 3/3". On the title card, R goes to a single
  race.
- In the Final, each rival gambles over the last 90 yards, whatever you do. A rival's loose goat
  pulls up at once, where yours follows the pointer to the line.
- Leaving an undecided race for the title card is like a reload, so it can be run again.
- A run that doesn't count, because another tab got there first, says so in its result. It shows the
  table as it really stands, or none if that tab has begun a new championship. Going on always
  leads to whichever race is now due, so "New championship" joins one that another tab has begun.
- If the last result is opened live, the runners pull up behind it, and the replay waits until it's
  closed. An Enter that's still held doesn't press its buttons.
- Broken progress doesn't take your titles with it. If the browser can't save, a championship lasts
  until the page is closed or reloaded.
- A race keeps the record line that it went to the start with. So the replay of a new best shows the
  line that you beat, or none if it was your first. A best from another tab waits for your next
  start, or restart.
- The line and the gap are there on the marks, at 0.00, but not behind the title card. The replay
  isn't reframed for the line, so one that's far from her is out of the picture, as it is live.
- The line is cyan with a dark edge. Its label is at the near end, and slides up it to stay in the
  picture, and above the caption or the desk. The gap turns cyan while she's up.
- A stored run also counts as none if it can't be read, doesn't begin on the starting line, or goes
  on after the hundredth of a second in which it finishes. It has to finish in the very millisecond.
- The ring and the chalk stop 5.5 meters ahead of her nose, 5.3 behind it, 3.75 above and 2.35 below.
  A pointer beyond one of those limits counts as being at it.

## The rules that it keeps

The race is worked out a hundred times a second, and each step is a *tick*. The *tape* is the record
of every tick, from which both the live picture and the replay are drawn.

No proof rules out a panic, or says what appears on the screen. So wherever a figure or a position
is proved below, it's only tested that the page shows it.

### The race

These proofs are about site/src/rules. They hold on any rope and on soft ground, and for all four
pairs unless they say "you".

- **Feet and hooves don't skate.**
  - Proved: A foot stays on its spot while it's on the grass, and is otherwise at least 2 centimeters
    up. It stays down for at least 2 ticks, and up for at least 10.
  - Only tested: Feet do come down, are picked well up, and stay down while the runner passes over
    them. They neither slide nor skim between ticks in slow motion, and the drawn legs reach them.
- **You reach him only through her.**
  - Proved: Two pointers that take her to the same spot in a tick leave him, his feet and the rope
    the same. Neither she nor he ever runs backward.
  - Only tested: She follows the pointer, a steady pull opens his stride, and a dawdle makes her
    stare.
- **The rope pulls only when taut.**
  - Proved: It pulls only while he holds it and it has no slack, measured over the ground. It never
    pushes. Without a pull, she runs as if it weren't there, and he can't speed up past his own best.
  - Only tested: A pull does take him past his best. The rope is drawn straight when it pulls, and
    sags when it's slack.
- **A finish counts only while he holds the rope.**
  - Proved: Crossing the line is a finish exactly when he holds the rope at the end of that tick.
    That verdict never changes, even in the official result, and you can't finish after the tape has
    ended. The count of inches is 0 exactly when the rope is gone, so no finisher is given "0 in".
  - Only tested: The result's inches are those at the line.
- **Nothing after 45.000 seconds is a finish.**
  - Proved: You're never given a later time, and you're out of time exactly when you're still racing
    at 45.00. The seconds left are counted, rounded up, exactly while you're racing from 35.00 until
    then.
  - Only tested: The rivals are all done within 30 seconds, which is what keeps them from a late
    finish.
- **Times and places are fair.**
  - Proved: A time is the last millisecond at which her nose wasn't past the line. Only a finish gets
    a place, which is one more than the number of quicker finishes, and no later finish changes it.
    The running order has each pair once: finishers by time, then those still racing by distance,
    and then the rest by distance.
  - Only tested: The gaps between pairs, and the result's table.
- **The rivals run by your rules.**
  - Proved: All start from rest on the same line, each with its rope for that race and 6 centimeters
    of slack. A rival moves just as you would, and its tactics choose only where its own unseen
    pointer is.
  - Only tested: Their tactics make a close race. Their pace, and how often they run short of rope or
    lose it, are measured over 200 Finals.
- **No goat comes to harm.**
  - Proved: The rope's pull never exceeds 3 m/s². She never slows by more than 5 m/s², except to stop
    from under 15 centimeters a second. She keeps to her lane, at least 1.2 meters from every other
    pair, and her own jockey's fist stays at least 1.3 meters behind her collar.
  - Only tested: Your loose goat pulls up after the line, and a rival's at once.
- **The replay shows exactly what happened.**
  - Proved: The tape has every tick from the start, and none after the race is over. Each follows by
    the rules from the one before and your pointer, and is never changed. No two highlights share a
    tick.
  - Only tested: The replay has the figures that were live, even between ticks, at 60 and 144 frames
    a second. Sampled pixels match too, but are compared only where the replay uses the live camera
    at full size. Shrinking a shot moves all of it alike, the chalk lies where the pointer went, each
    highlight can be called up, and the analyst's numbers are right.
- **The replay hides none of your trail.**
  - Proved: Nothing.
  - Only tested: The trail is red exactly where rope slid. The trail, its ring, its marks and your
    pair are on the screen, and clear of the panels and the gap, and her thought covers no runner.
    That's tried on generated races in six windows, and on two trails in Chromium in five. A smooth,
    level race keeps the runners' size.
- **The record line follows your best run.**
  - Proved: A run is where her nose was at each tick, and a real one is never taken for a broken one.
    The gap is measured against that run, or against an even pace if there's none. Whatever was
    stored, that pace leaves from the start, never goes backward, and reaches the finish within a
    tick of your best time. The gap is right to the nearest tenth of a yard, and there is one exactly
    until your race is decided or your best time is up.
  - Only tested: All of the line that you see, since its place is worked out separately from the gap.
    It lies on your best run, moves smoothly, goes at the finish, crosses four lanes and lies under
    the runners. Its label and the gap can be seen on a phone. A stored run that's a millisecond out
    is passed over.

### The championship

These proofs are about site/src/rules too.

- **Soft ground slows only the jockey on it.**
  - Proved: The best that he can do for himself is 2 m/s² less exactly while his fist is over the
    patch. For the same pointer, the patch changes nothing in that tick for a goat, or for a jockey
    who isn't over it. Her yards to it are counted, rounded up, exactly over the last 40.
  - Only tested: That weaker push really does slow him, and costs rope. A patch can begin at any
    yard from 120 to 180. It has its splashes, commentary and highlight.
- **No pair gains rope.**
  - Proved: No rope ever grows during a race. The Opener is set with 36 inches each, and a later race
    with exactly what the judge saw in the last one, made up to 12. No result has more rope than was
    carried into it.
  - Only tested: A pair who are out of time are judged at 45.00.
- **No race counts twice.**
  - Proved: A race counts exactly when it's the one that's due, with the same ropes, patch and
    rivals' form. It then adds one result, with each pair's own time and rope, and is no longer due.
    Any other race changes nothing, and nor does going on with a championship that's under way. Your
    titles rise by one exactly when a race that counts makes you a champion.
  - Only tested: A race does count at the instant that it's decided, with the outcome that its result
    shows later. That survives a reload, and holds between tabs. Stored progress that breaks the
    rules counts as none.
- **The table is what its results earned.**
  - Proved: Each race earns 5, 3, 2 or 1 by the number of quicker finishes, and 0 without a finish,
    and a total is their sum. One pair stands above another exactly when it has more points, or is
    level after the Final and beat it there. There's a champion exactly when three races have
    counted, and nobody has more points than a champion.
  - Only tested: The numbers of the positions below first. The table fits a phone.

### The page

These proofs are in app.stet, broadcast.stet, keys.stet, replay.stet and record_book.stet. They also
rest on Stet's model of a page, which is experimental.

Two gaps run through them all. It's only tested that each button and key does the right thing. And
the proofs say what may be saved, but it's only tested that it does reach the browser's storage, and
is read back.

- **A pause and the replay leave the tape alone.**
  - Proved: A tick is recorded only during the live race, and only going to the start or the title
    card makes a new tape. Pausing, resuming, playing, winding and calling up a highlight don't change
    it, and the clock stands still in a pause. The code that draws the runners and the chalk is always
    given that tape, and the clock's instant.
  - Only tested: The clock keeps real time, and she chases the place on the screen where you point.
- **A pause holds, and its end isn't a snatch.**
  - Proved: Pausing a countdown or an undecided race always works, and moving the pointer can't undo
    it. P and R both lead from a pause to the marks, where the race waits. If the pointer moves in a
    countdown, either her lead stays as she last had it, or the countdown stops. One that a key
    begins has that lead too.
  - Only tested: M leaves a pause alone, and a held P counts once. A countdown does start and finish.
    She then comes round to the pointer gently, though one that's left too far ahead still costs rope
    in the end.
- **No countdown or undecided race runs while you're in another window.**
  - Proved: Leaving pauses either one, and no countdown starts until you're back.
  - Only tested: Nothing else sets one going meanwhile, and one can start once you're back. The page
    hears you leave and return, which is tried with the browser's events and not a second window.
- **A race that you began by the keys is the same whatever a mouse or a finger does on the picture.**
  - Proved: An arrow key gives the keys the lead exactly when it begins a countdown, and the marks
    take it back. While they have it, pointing changes neither her lead, the countdown nor the tape.
  - Only tested: They keep it for the whole race, and her figures are those of an undisturbed one.
- **The replay never cuts in on a race.**
  - Proved: It begins only once the tape has ended, and if you ran out of time, only after three more
    seconds. A race that's out of time can't be paused.
  - Only tested: It does then begin, and the clock shows 45.00 meanwhile.
- **A best time comes only from a finish that counted.**
  - Proved: The only time that's ever offered as a best is your own finish, in a race with no patch.
    It's always from 10.000 to 45.000 seconds, and a stored best counts exactly when it's in that
    range. Of the offered time and the old best, the quicker is kept.
  - Only tested: Every quicker finish is offered, even one that didn't win. Another tab's better time
    is kept, and full storage doesn't stop the replay.
- **A best time and its run come from the same race.**
  - Proved: A time is only ever offered with the run from the same tape, from the start to that
    finish. They replace both the old time and its run, or neither. An equal time replaces neither.
  - Only tested: The two are stored as one value, even with another tab's best there. A run that
    can't be read leaves the time standing.
- **The record line is only a picture.**
  - Proved: Each tick follows from the one before, your pointer and the rivals' tactics alone. A line
    is made only on going to the start, and its place is read only for the picture and the gap. A
    race is offered a line, with your best time, exactly when you have one and there's no patch.
  - Only tested: The line affects neither the pointer nor the tactics, so a race has the same result
    and points with it and without. Each race takes the line that it's offered, with the stored run.
    The replay has the line and the gap that were live, even after a new best.
- **Only a decided race of the championship is counted.**
  - Proved: The page saves only to keep a best, go on with a championship, start over or count a
    race. It counts only a championship's race, once yours is decided, and with the outcome of that
    very tape. A single race that you start from the title card, or after another, has 36 inches and
    no patch.
  - Only tested: A single race leaves the stored championship as it was. A championship's race starts
    with the ropes and the patch that were set for it, and a rerun has the same rivals' tactics.
- **A championship that's under way is erased only when you've confirmed it.**
  - Proved: The page starts over only after a yes to its question. Going on with a championship
    that's under way changes nothing, and a race that counts only adds its result.
  - Only tested: What the question says, and that Enter and Escape answer no. "Erase it" is well to
    the left of "Start over" in nine windows, and repeated taps erase nothing in five.
- **You see how a championship ended.**
  - Proved: While the page holds that a counted Final's result is unseen, only a button on the title
    card, the pause or the result can put in a new tape.
  - Only tested: It does hold that from the instant that the Final counts until the result opens,
    and none of those cards is there meanwhile. R and "Next race" open it, with the outcome that was
    counted, and a held R counts once.
- **A zoomed phone is never stuck.**
  - Proved: Nothing.
  - Only tested: One pinch zooms out of the title card, the marks, the pause, the replay and the
    result, even from the ring. That's in Chromium's emulation of a phone, and not on a real one.

A browser has no lock on its storage. Two tabs that decide the same race within a few milliseconds
may each say that theirs counted, though only one result is kept.

That the goat cam covers no runner is only tested, in six windows. The sound's cues are tested, and
a race runs with it on, but nobody has yet listened to it.

## The code

- site/src/rules has the race, its tape, its commentary, the best run and the championship, with no
  vars or views.
- site/src/draw paints any instant of a tape, through any camera.
- The rest of site/src is the page. broadcast.stet, replay.stet and progress.stet hold its state.
- test/ has scripts for what a page test can't do, such as leaving the window or keeping a zoom.

It uses Stet's look, icons, dialog, tooltips and shortcuts, and extra/data_table for the result and
the points. The live running order is a plain list and not a data table, since it has no headings
and the pointer has to pass through it. The arrow keys aren't shortcuts, since that widget doesn't
hear a release.
