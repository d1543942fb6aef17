# Keep Up With the Goat

This is a goat racing game, covered live like a championship final at Buccoo, Tobago. Madam Speaker
follows your pointer. Her jockey, Kerwin Baptiste, follows her on a rope, with 36 inches of it to
spare. Get them both over the line before three rival pairs, and then see your pointer's trail
chalked over the replay. You can run a single race, or the Easter Championship, which is three races
on one rope. The goats, jockeys and sponsors are invented.

It's a web page in Stet, drawn on a 2D canvas. Stet's pages are experimental, and this one has been
tried only in Chromium.

## Run a first race

Start the game from this folder, and open the address that it prints.

    stet run --watch

1. Press Enter, which chooses "Go to the start".
2. Hold down the right arrow. A countdown runs, and they're off.
3. Let go when the clock reads about 3.00, and watch.

They finish in 22 or 23 seconds with all 36 inches, and the replay follows. Press R to race again,
and this time use the mouse. Point at the ring, stay there through the countdown, and then draw
slowly to the right. A win takes about 19 seconds.

The rules follow by subject, and then the [known limits](#known-limits) and [the code](#the-code).

## How the rules are checked

The race is worked out a hundred times a second, and each step is a *tick*. The *tape* is the record
of every tick, from which both the live picture and the replay are drawn. Your race is *decided*
once you finish, lose the rope or run out of time. The pairs are *on the marks* while it waits for a
countdown.

Each subject ends with what's proved and what's only tested. Some of its finer rules are given only
there, and nothing else is proved.

- **Proved** marks the proofs about site/src/rules. They hold on any rope and on soft ground, and
  for all four pairs unless they say "you".
- **Proved of the page** marks those that also rest on Stet's experimental model of a page. It's
  only tested that each button and key does the right thing. These proofs say what may be saved, but
  it's only tested that it reaches the browser's storage and is read back.

No proof rules out a panic, or says what appears on the screen. So wherever a figure or a position
is proved, it's only tested that the page shows it.

## Playing

### Leading her

The further ahead of her you point, the faster she runs. She veers after the pointer too.

- **Draw ahead smoothly.** The ring round the pointer fills with the strain on his grip. Keep it
  gold, and his stride opens, so you can draw a little further. Alone he can run at 20 mph, and on
  the rope at over 30.
- **Snatch,** and the ring turns red as the rope slides through his fist.
- **Dawdle,** and she looks at the camera. That's a pointer under 45 centimeters ahead of her, or
  five seconds with it under 135, which is about the slowest pace that gets her home in time. The
  goat cam then appears on the grass ahead of her, below the rivals' lanes.

The ring and the chalk stop 5.5 meters ahead of her nose, 5.3 behind it, 3.75 above and 2.35 below.
A pointer beyond one of those limits counts as being at it.

- **Proved.** You reach him only through her: two pointers that take her to the same spot in a tick
  leave him, his feet and the rope the same. Neither she nor he ever runs backward.
- **Only tested.** She chases the place on the screen where you point, a steady pull opens his
  stride, and a dawdle makes her stare. The goat cam covers no runner, in six windows.

### Keys and fingers

P pauses and resumes, R restarts, and M turns the sound on or off. They work in the pause and the
result too, except that P does nothing in the result. On the title card, R goes to a single race.
The pause and the result both have a button back to that card.

The arrow keys move the ring. If one of them begins the countdown, the keys alone lead her until
she's next on the marks. Until then the picture ignores a mouse or a finger, and doesn't open the
browser's menu, but the buttons still work.

A finger leads her as a mouse does. In a countdown or a race, a second finger neither zooms nor
leads her. The cards can be zoomed, and at any other time a pinch on the picture takes a zoomed page
back out. So on a zoomed page, a finger on the ring starts the countdown up to 0.3 seconds late, in
case it's the first of a pinch.

- **Proved of the page.** The keys gain the lead exactly when an arrow begins a countdown, and the
  marks take it back. Meanwhile, pointing changes neither her lead, the countdown nor the tape.
- **Only tested.** The keys keep the lead for the whole race, and her figures are those of an
  undisturbed one. A held P or R counts once. One pinch zooms out of the title card, the marks, the
  pause, the replay and the result, even from the ring. The sound has its cues, and a race runs with
  it on.

### Starting and pausing

At the start and after a pause, the race waits on the marks for you to point at the ring, which is
where she last saw the pointer. Going ahead of the ring or behind it stops the countdown. She sets
off with the lead of the ring's center, wherever in it you point. The difference is made up at 10
centimeters a second, and the ring and the chalk show what she's chasing.

- **Proved of the page.** Pausing a countdown or an undecided race always works, and moving the
  pointer can't undo it. The clock stands still in a pause, and P and R both lead from it to the
  marks, where the race waits. If the pointer moves in a countdown, either her lead stays as she
  last had it, or the countdown stops. One that a key begins has that lead too. Switching to another
  window pauses a countdown or an undecided race, and no countdown starts until you're back.
- **Only tested.** A countdown does start and finish, and the clock then keeps real time. She comes
  round to the pointer gently, though one that's left too far ahead still costs rope in the end. M
  leaves a pause alone. Nothing else sets a race going while you're away, and one can start once
  you're back. The page hears you leave and return, which is tried with the browser's events and not
  a second window.

## The race

The course is a furlong, which is longer than the real one, to give a stride time to open. A single
race is billed as "Buccoo · The Final", and its winners as champions.

### The runners and the rope

- **Proved.**
  - Feet and hooves don't skate. A foot stays on its spot while it's on the grass, and is otherwise
    at least 2 centimeters up. It stays down for at least 2 ticks, and up for at least 10.
  - The rope pulls only while he holds it and it has no slack, measured over the ground. It never
    pushes. Without a pull, she runs as if it weren't there, and he can't speed up past his own
    best.
  - Lost inches don't come back, since no rope ever grows during a race.
  - No goat comes to harm. The rope's pull never exceeds 3 m/s². She never slows by more than 5
    m/s², except to stop from under 15 centimeters a second. She keeps to her lane, at least 1.2
    meters from every other pair, and her own jockey's fist stays at least 1.3 meters behind her
    collar.
- **Only tested.**
  - Feet do come down, are picked well up, and stay down while the runner passes over them. They
    neither slide nor skim between ticks in slow motion, and the drawn legs reach them.
  - A pull does take him past his best. The rope is drawn straight when it pulls, and sags when it's
    slack.
  - Your loose goat follows the pointer to the line and then pulls up. A rival's pulls up at once.

### Finishing

A pair finishes when her nose crosses the line, if he still holds the rope. The judge looks at the
rope at the end of that tick, so one that runs out just after the line, in the same hundredth of a
second, is no finish. The running order shows everyone's inches in every race. Past the line, it and
the result give those that the pair had at the line.

The stewards wait 45 seconds. Then the runners are held where they are, under "Out of time", for
three more.

- **Proved.**
  - The judge follows that rule exactly. A verdict never changes, even in the official result, and
    you can't finish after the tape has ended. The count of inches is 0 exactly when the rope is
    gone, so no finisher is given "0 in".
  - A time is the last millisecond at which her nose wasn't past the line. Only a finish gets a
    place, and no later finish changes it. It's one more than the number of quicker finishes, so
    pairs with one time share a place, and the next place is skipped.
  - The running order has each pair once: finishers by time, then those still racing by distance,
    and then the rest by distance.
  - You're never given a time over 45.000, and you're out of time exactly when you're still racing
    at 45.00. The last ten seconds are counted down, rounded up, exactly while you're racing in
    them.
- **Proved of the page.** A race that's out of time can't be paused.
- **Only tested.** The result's inches, the rest of its table and the gaps between pairs are right.
  The clock shows 45.00 under "Out of time". The rivals are all done within 30 seconds, which is
  what keeps them from a late finish.

### The rivals

The rivals try harder when they're behind you, and coast when they're well ahead. So a place is
partly a matter of tactics, while your time is all your own. In a championship's Final they run
harder, and each gambles its rope over the last 90 yards, whatever you do. Sometimes they lose it.

- **Proved.** All four pairs start from rest on the same line, each with its rope for that race and
  6 centimeters of slack. A rival moves just as you would, and its tactics choose only where its own
  unseen pointer is.
- **Only tested.** Their tactics make a close race. Their pace, and how often they run short of rope
  or lose it, are measured over 200 Finals.

## The replay

The replay shows exactly what happened, in slow motion, with your pointer's trail in chalk. The
trail is measured from the goat, so it has the shape that your hand drew on the screen. It's red
wherever the rope was sliding, and red lies on top of yellow. A slide under a still pointer leaves a
red blot, and the chalk's ring is red only while rope is sliding.

Each shot is shrunk or shifted just enough to keep the trail, its ring, its numbered marks, Madam
Speaker and Kerwin between the graphics and the desk. So if she runs off without him, the camera
pulls back. Her thought bubble moves out of the way of every runner and panel. It's left out while
they leave it no room, and lies under the trail if it can't avoid that.

- **Proved.** The tape has every tick from the start, and none after the race is over. Each follows
  by the rules from the one before, your pointer and the rivals' tactics alone, and is never
  changed. No two highlights share a tick.
- **Proved of the page.**
  - A tick is recorded only during the live race, and only going to the start or the title card
    makes a new tape. Pausing, resuming, playing, winding and calling up a highlight don't change
    it. The code that draws the runners and the chalk is always given that tape, and the clock's
    instant.
  - The replay never cuts in on a race. It begins only once the tape has ended, and if you ran out
    of time, only after those three seconds under "Out of time".
- **Only tested.**
  - The replay does then begin. It has the figures that were live, even between ticks, at 60 and 144
    frames a second. Sampled pixels match too, but are compared only where the replay uses the live
    camera at full size.
  - Shrinking a shot moves all of it alike, and a smooth, level race keeps the runners' size. Each
    highlight can be called up, and the analyst's numbers are right.
  - The chalk lies where the pointer went, and is red in exactly the right places. All that a shot
    keeps is on the screen and clear of the panels and the gap to your best, and her thought covers
    no runner. That's tried on generated races in six windows, and on two trails in Chromium in
    five.

## Your best time

The browser keeps your best time, and its *run*, which is where her nose was at each tick. Only a
race without soft ground can set one, so that's a single race or a championship's Opener.

- **Proved.** A run has just those positions, and a real one is never taken for a broken one.
- **Proved of the page.**
  - The only time that's ever offered as a best is your own finish in such a race, with the run from
    the same tape, from the start to that finish.
  - That time is always from 10.000 to 45.000 seconds, and a stored best counts exactly when it's in
    that range. Any other counts as none, and the next finish replaces it.
  - Of the offered time and the old best, the quicker is kept. The new time and run replace both the
    old ones or neither, and an equal time replaces neither.
- **Only tested.** Every quicker finish is offered, even one that didn't win. The time and its run
  are stored as one value, even with another tab's best there, and that tab's better time is kept.
  Full storage doesn't stop the replay.

### The record line

Once you have a best time, a race that could beat it shows a line on the grass and a gap under the
clock. They're there on the marks, live and in the replay, but not behind the title card.

- **The line** lies where her nose was at the same time on the clock in your best run, and goes once
  it reaches the finish. It's cyan with a dark edge, and crosses all four lanes, under the runners.
  Its label, as in "Best 19.214", is at the near end, and slides up it to stay in the picture and
  above the caption or the desk. The replay isn't reframed for the line, so one that's far from her
  is out of the picture, as it is live.
- **The gap** reads "2.4 yd up on your best", "0.9 yd down on your best" or "Level with your best".
  It turns cyan while she's up.
- **A race keeps the line** that it went to the start with. So the replay of a new best shows the
  line that you beat, or none if it was your first. A best from another tab waits for your next
  start or restart.
- **A best with no run** is still your best, and its line moves at an even pace. A stored run counts
  as none if it can't be read, doesn't begin on the starting line, goes backward, doesn't finish in
  the very millisecond of that time, or goes on after the tick in which it finishes.

The line is only a picture, and changes no runner, time, place or points.

- **Proved.** The gap is measured against the stored run, or against an even pace if there's none.
  Whatever was stored, that pace leaves from the start, never goes backward, and reaches the finish
  within a tick of your best time. The gap is right to the nearest tenth of a yard, and there is one
  exactly until your race is decided or your best time is up.
- **Proved of the page.** A line is made only on going to the start, and its place is read only for
  the picture and the gap. A race is offered a line, with your best time, exactly when you have one
  and there's no soft ground.
- **Only tested.**
  - All that you see of the line is only tested, since its place is worked out separately from the
    gap. That includes its smooth motion, and that its label and the gap can be seen on a phone.
  - It affects neither the pointer nor the tactics, and so no result.
  - Each race takes the line that it's offered, with the stored run. The replay has the line and the
    gap that were live, even after a new best.
  - A run that's a millisecond out is passed over, and one that can't be read leaves the time
    standing.

## The Easter Championship

The same pairs run three races: the Opener, which is run like a single race, then the Wet and the
Final. They're numbered on the screen, as in "The Final · 3/3".

### One rope

Each pair starts the Opener with 36 inches, and each later race with what it had at the line, or
when time ran out. The stewards make a shorter or lost rope up to 12 inches.

- **Proved.** Each race is set with exactly those ropes, going by what the judge saw in the last
  one. No result has more rope than was carried into it.
- **Proved of the page.** A single race that you start from the title card, or after another, has 36
  inches and no soft ground, wherever the championship stands.
- **Only tested.** A championship's race starts with the ropes and the soft ground that were set for
  it. A pair who are out of time are judged at 45.00.

### Soft ground

The Wet and the Final each have a *patch* of soft ground, 20 yards long, which begins at a whole
yard from 120 to 180. It weakens a jockey, so ease back. Goats don't mind it.

- **Proved.** The best that he can do for himself is 2 m/s² less exactly while his fist is over the
  patch. For the same pointer, the patch changes nothing in that tick for a goat, or for a jockey
  who isn't over it. Her yards to it are counted down, rounded up, exactly over the last 40.
- **Only tested.** That weaker push really does slow him, and costs rope. A patch can begin at any
  of those yards. It has its splashes, commentary and highlight.

### Points and titles

A race earns 5, 3, 2 or 1 points by place, and none without a finish. Pairs who share a place each
get its points. Level totals share a position until the Final. Then the better place in the Final
settles them, a finish beats none, and pairs who are still level share. In a championship only the
title makes anyone champions, and the title card counts yours, shared ones too.

- **Proved.** The points, their totals and who stands above whom follow those rules exactly. There's
  a champion exactly when three races have counted, and nobody has more points than a champion. Your
  titles rise by one exactly when a race that counts makes you a champion.
- **Only tested.** The positions below first have the right numbers, and the table fits a phone.

### When a race counts

Until your race is decided, you can run it again with the same ropes, patch and rivals' form. Press
R, reload, or leave it for the title card. From the instant that it's decided it counts, with every
rival's outcome, and R and "Next race" go on to whichever race is now due.

The browser keeps your progress, for "Continue" or "Start over". If the browser can't save, a
championship lasts until the page is closed or reloaded.

A race that another tab has counted doesn't count again. Its result says so, and shows the table as
it really stands, or none if that tab has begun a new championship.

- **Proved.** A race counts exactly when it's the one that's due, with the same ropes, patch and
  rivals' form. It then only adds one result, with each pair's own time and rope, and is no longer
  due. Any other race changes nothing, and nor does going on with a championship that's under way.
- **Proved of the page.** The page saves only to keep a best, go on with a championship, start over
  or count a race. It counts only a championship's race, once yours is decided, and with the outcome
  of that very tape.
- **Only tested.** A race does count at that instant, with the outcome that its result shows later.
  That survives a reload, and holds between tabs. A rerun has the same rivals' tactics, a single
  race leaves the stored championship as it was, and stored progress that breaks the championship's
  rules counts as none, without taking your titles with it.

### The last result

Once the Final has counted, R and "Next race" first open its official result, live or in the replay,
unless you've already seen it. If it's opened live, the runners pull up behind it, and the replay
waits until it's closed. An Enter that's still held doesn't press its buttons. From then on the
button says "New championship", and it and R begin one, or join one that another tab has begun.

- **Proved of the page.** While the page holds that a counted Final's result is unseen, only a button
  on the title card, the pause or the result can put in a new tape.
- **Only tested.** It does hold that from the instant that the Final counts until the result opens,
  and none of those cards is there meanwhile. R and "Next race" open it, with the outcome that was
  counted.

### Starting over

"Start over" asks before it erases a championship, and keeps your titles. "Erase it" never lies
where "Start over" was.

- **Proved of the page.** The page starts over only after a yes to its question.
- **Only tested.** The question has the right words, and Enter and Escape both choose "Keep it".
  "Erase it" is well to the left of "Start over" in nine windows, and repeated taps erase nothing in
  five.

## Known limits

- The page needs a window of at least 568 by 320 pixels, or 320 by 568 upright. In a smaller one, or
  a small one with larger text, the panels may hide the chalk, the clock, the ring or the goat.
- On a phone, the goat cam or a chalk number may cover the record line's label.
- While one finger leads her, a second finger's tap on Pause does nothing.
- She follows the mouse on its way to Pause, which can slow him, so it's better to press P.
- After a long race of scribbling, the replay can be jerky in a large window with no GPU.
- If storage has no room for a new best's run, its time isn't saved either, and the page says so.
- On a phone, that notice covers Pause, Restart and Sound until it's dismissed.
- A browser has no lock on its storage. Two tabs that decide the same race within a few milliseconds
  may each say that theirs counted, though only one result is kept.
- Zooming has been tried in Chromium's emulation of a phone and not on a real one, and nobody has
  yet listened to the sound.

## The code

    stet test              # runs the tests, some of them in Chromium
    stet test --scripts    # also runs test/, which drives the built page and needs Python
    stet prove             # proves the claims

site/src/rules has the race, its tape, its commentary, the best run and the championship, with no
vars or views. site/src/draw paints any instant of a tape, through any camera. The rest of site/src
is the page, and each of its proofs is in the file that it's about.

| In site/src | What it holds |
|-|-|
| app.stet | The page's outline, and the claims that cover every handler |
| broadcast.stet | The phase, the tape and the instant that's on the air |
| next_race.stet | Which race goes to the start next, and so what R means |
| official_result.stet | Whether the race counted, and whether its result is open, seen or owed |
| replay.stet | Playing and winding the replay |
| steering.stet | What she's chasing, by pointing or by the arrows |
| keys.stet, touch.stet | What each key does, and which finger reaches her |
| presence.stet, zoom.stet | Whether you're in the window, and whether it's zoomed |
| progress.stet, record_book.stet | The championship and the best time that the browser keeps |
| picture.stet, sound.stet | The canvas, whose frames drive the race, and the sound |
| graphics.stet, desk.stet | The figures over the picture, and the replay's controls |
| title_card.stet, result_card.stet, points_table.stet | The cards |

Each .tests file is named for its module, or for a subject that spans several, such as pause.tests.
Those whose names end in "helpers" hold only what other tests share. test/ has scripts for what a
page test can't do, such as leaving the window or keeping a zoom.

The page uses Stet's look, icons, dialog, tooltips and shortcuts, and extra/data_table for the
result and the points. The live running order is a plain list and not a data table, since it has no
headings and the pointer has to pass through it. The arrow keys aren't shortcuts, since that widget
doesn't hear a release.
