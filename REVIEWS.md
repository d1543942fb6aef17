# Reviews

## 2027-01-08, after the record line (5a2cb23)

**No bug found.**

### What I tried

I drove the built page in headless Chromium by mouse, keys and touch. Nobody played it by hand, or
listened to it. "The smooth lead" is the ticket's, which finishes in 19.214.

- **The line and the gap.** The smooth lead, a shorter one and a lead of 240 give the ticket's times
  and gaps. In two wandering races at 60 frames a second, the replay had the live figures at all 69
  instants that I compared. I looked at the line in five windows, from 320 by 568 up.
- **Storage.** Thirteen odd bests, among them one cut short, one with a million ticks, one nested
  5,000 deep and runs with 64-bit extremes. Seven broken championships. Storage that's blocked, full,
  or fills up midway. Two tabs running one Opener: it counted once, and the quicker time was kept
  with its own run.
- **A whole championship,** won despite a lost rope in the Final, with the points checked by hand.
- **Controls.** Each way out of a pause, capital letters, keys with the slider in focus, an arrow
  released in the result, a pause under a finger, and double taps. Then 1,200 random steps in windows
  from 200 by 150 to 2,500 by 600, with no panic. A 45-second race doesn't slow down as it goes.

### For the owner to decide

None of these breaks a stated rule, but each could cost a player something. The worst are first.

1. **Should the race be able to start while you're in another window?** Go to the marks in the
   Final, switch windows, and move the mouse straight up through the ring and out of the picture.
   The countdown runs, the race goes out of time, and it counts, with no points. Only a countdown or
   race that's already under way is paused by the switch. I sent the window's blur event by script,
   since a headless window never loses the focus.
2. **Should "Start over" ask first?** At 375 by 553, it appears under the right end of the pause's
   "Title card". A quick double tap is ignored, but two taps at (295, 370), 0.7 seconds apart, erased
   a championship with two wins in it. The titles were kept.
3. **Should the mouse count while you're racing by the keys?** At 1100 by 700, click "Continue",
   start with the right arrow, and nudge the mouse by a pixel at 0.25. The lead jumps to where the
   button was, and 30 of the 36 inches are gone within three seconds.
4. **Should a rope that's held at the line always be a finish?** Run the smooth lead, and jump to 460
   centimeters at 15.73. Her nose crosses at 19.131 and the rope runs out at about 19.139, so it's no
   finish. README.md says that the judge looks only at the end of the hundredth.
5. **Should pausing be easier without a keyboard?** With one finger leading her, a second finger's
   tap on Pause does nothing. With a mouse, taking half a second to reach the button at 10.00 of the
   smooth lead slows him from 25.8 to 21.0 mph.
6. **Should a best time be saved alone, if its run won't fit?** With 5,000 characters of storage free
   and a best of 20.000, the smooth lead's 19.214 is gone after a reload. The page does say that it
   couldn't save.
7. **Should the line's label keep clear of more?** At 390 by 800, lead by 40 centimeters against a
   best of 19.214, and at 1.75 the goat cam hides the label. At 320 by 568, the chalk's "2" covers
   part of it at 10.00 in the replay of the ticket's case 3.

## 2027-01-08, a second look (c4db263)

**One bug found.** It's minor, and loses nothing that's saved.

### The bug

**Zooming in on the title card can leave a phone stuck on the marks.**

- **Input.** On a touch screen of 390 by 800, spread two fingers on the left of the title card to
  read it, until it's about 2.4 times its size. "Go to the start" is still in view. Tap it.
- **The right answer.** The player can reach the ring, or can zoom back out. README.md says that a
  finger works too, and the page allowed the zoom.
- **What it did.** It stayed zoomed in on the running order, the clock and the sky. The ring, the
  goat, the caption and all three buttons were off the screen. Pinching, dragging and a double tap
  moved nothing, so the race could be neither started nor left. It took a reload, and then a pinch on
  the title card. At 1.3 times the ring was in view, but the count of inches and the buttons weren't,
  and that zoom couldn't be undone either.

I saw this in Chromium's emulation of a phone, and not on a real one.

### What I tried

I drove the built page in headless Chromium, where the last review hadn't. Still nobody has played it
by hand, or listened to it.

- **61 championships in three long sittings,** with snatches, dawdles, a wandering hand, pauses and
  reloads. In all 183 races, the places, points, positions, carried ropes, titles and best time
  matched a separate calculation from the result's times and inches, and so did what was stored.
- **The rivals,** in 9,000 races of the rules alone, against a player who stands still, starts late,
  runs flat out or lets go. The slowest finish was 27.688, and no rival was left running.
- **Leaving and coming back.** A tab that's really hidden, and the browser's Back button, with storage
  that works, is full or is blocked. The race paused, and the championship went on where it was.
- **Touch and focus.** Nine ways for a card or a button to come or go under a finger, and playing by
  the keyboard alone. The finger and the keys always worked afterward.
- **Layout.** No narrow font installed, larger text, and the replay with the most under the clock.
- **Sound.** In a race at real speed it plays, doesn't clip, and stops when it's switched off.
- **The longest trail.** After 44 seconds of scribbling at 1920 by 1080, a frame of the replay takes
  0.27 seconds without a GPU, against 0.06 for a still pointer.

### For the owner to decide

These are besides the seven above. The worst are first.

1. **Should R be able to skip the end of a championship?** Win the first two races, snatch in the
   Final, and press R to try again, 0.2 seconds after the rope has gone. The next Opener comes up, as
   README.md says. I had won the title, but nothing announced it, and the last table was gone for
   good. Only the title card's count shows it.
2. **Should the page work in half of a phone's screen, or with larger text?** At 412 by 380, the
   close-up hides the clock and the gap, and the caption becomes a column that hides Madam Speaker.
   At 568 by 320 with the browser's text at 20 pixels, the clock is hidden and the gap is cut off.
   README.md warns only that panels may cover chalk in a small window.
3. **Should the notice that it couldn't save keep off the buttons?** At 390 by 800 with full storage,
   tap "Race for the title". The notice lies over Pause, Restart and Sound, and stays through the
   race unless it's dismissed. A tap where Pause is didn't pause.
