# Reviews

## 2027-01-08, after the record line (5a2cb23)

**No bug found.**

### What I tried

I drove the built page in headless Chromium by mouse, keys and touch. Nobody played it by hand, or
listened to it. "The smooth lead" is the ticket's, which finishes in 19.214.

- **The line and the gap.** The smooth lead, a shorter one and a lead of 240 give the ticket's times
  and gaps. In two wandering races at 60 frames a second, the replay had the live figures at all 69
  instants that I compared. I looked at the line in five windows, from 320 by 568 up.
- **Storage.** Thirteen odd bests, among them one cut short, one with a million ticks, one nested
  5,000 deep and runs with 64-bit extremes. Seven broken championships. Storage that's blocked, full,
  or fills up midway. Two tabs running one Opener: it counted once, and the quicker time was kept
  with its own run.
- **A whole championship,** won despite a lost rope in the Final, with the points checked by hand.
- **Controls.** Each way out of a pause, capital letters, keys with the slider in focus, an arrow
  released in the result, a pause under a finger, and double taps. Then 1,200 random steps in windows
  from 200 by 150 to 2,500 by 600, with no panic. A 45-second race doesn't slow down as it goes.

### For the owner to decide

None of these breaks a stated rule, but each could cost a player something. The worst are first.

1. **Should the race be able to start while you're in another window?** Go to the marks in the
   Final, switch windows, and move the mouse straight up through the ring and out of the picture.
   The countdown runs, the race goes out of time, and it counts, with no points. Only a countdown or
   race that's already under way is paused by the switch. I sent the window's blur event by script,
   since a headless window never loses the focus.
2. **Should "Start over" ask first?** At 375 by 553, it appears under the right end of the pause's
   "Title card". A quick double tap is ignored, but two taps at (295, 370), 0.7 seconds apart, erased
   a championship with two wins in it. The titles were kept.
3. **Should the mouse count while you're racing by the keys?** At 1100 by 700, click "Continue",
   start with the right arrow, and nudge the mouse by a pixel at 0.25. The lead jumps to where the
   button was, and 30 of the 36 inches are gone within three seconds.
4. **Should a rope that's held at the line always be a finish?** Run the smooth lead, and jump to 460
   centimeters at 15.73. Her nose crosses at 19.131 and the rope runs out at about 19.139, so it's no
   finish. README.md says that the judge looks only at the end of the hundredth.
5. **Should pausing be easier without a keyboard?** With one finger leading her, a second finger's
   tap on Pause does nothing. With a mouse, taking half a second to reach the button at 10.00 of the
   smooth lead slows him from 25.8 to 21.0 mph.
6. **Should a best time be saved alone, if its run won't fit?** With 5,000 characters of storage free
   and a best of 20.000, the smooth lead's 19.214 is gone after a reload. The page does say that it
   couldn't save.
7. **Should the line's label keep clear of more?** At 390 by 800, lead by 40 centimeters against a
   best of 19.214, and at 1.75 the goat cam hides the label. At 320 by 568, the chalk's "2" covers
   part of it at 10.00 in the replay of the ticket's case 3.
