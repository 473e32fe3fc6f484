# Reviews
Bugs 1 to 5 below have since been fixed. The owner kept the four things that were left to decide, and
README.md has them as rules.

## 2027-01-09, at d9e1107
**Tried.** In Chromium, with the GPU drawn in software: windows down to 320 by 200, touch, and keys
pressed in the middle of a drag or inside a panel. Outside the page, with the same rules and motion:
- 300,000 trains in tight yards. Each got a plan, and no pass left more stretches than it found. The
  slowest plan took 0.2 s, compiled for the CPU.
- 4,200 sessions of random changes, choices, pauses and starts over, at 61 to 144 steps a second.
  Nothing jumped, collided, overran a buffer stop or got stuck.
- 60,000 changes undone while paused, with and without the box. None cost a pass, a choice or par.
- README.md's figures on the number of passes, on 60,000 trains for each. They hold.

No real phone or GPU was used, and nobody listened to the notes.

### Bugs, worst first
**1. On a short upright phone, the signal box can't be read.**
- Input: open the page on a touch screen 375 wide and 553 high, which is about what a small phone
  leaves under its browser's bars. Tap Signal box. It's the same at 560 high, and fine at 561.
- Right: the levers, the room left and the next cars can be read. The signal box's ticket (4b10477)
  says "All this is readable, and hides none of the yard, also on an upright phone."
- Seen: each lever is 21 pixels wide, and their labels print over each other, so no siding's room can
  be read. The list of next cars is 23 pixels wide, and shows half of one: 28 reads as "2". The prompt
  has one word on each line, and runs under lever A.

**2. A closed siding opens by itself if a drag touches 0, and that loses the train's score.**
- Input: open the page, where B is closed and 14 long. Press X and then D, let that car go over, and
  pause. The header says "Pass 1, par 3". In one drag, take B's knob to 0 and back to 14. Play.
- Right: B is still closed, and the train is still scored, as happens if the drag turns back at 1.
  README.md says that no siding is "opened unasked", and that a change which is undone while paused
  leaves a train scored.
- Seen: B is open ("Lever B, 14 free"), and the header says "Pass 1, unscored". After the same drag
  without the box, the planner sends cars into B in pass 2. B's slider in Sidings opens it too.

**3. On a phone that's on its side, the signal box leaves no room for the yard.**
- Input: open the page on a touch screen 740 wide and 300 high, and tap Signal box.
- Right: the yard can still be seen. The same ticket says that the box "hides none of the yard".
- Seen: the yard is 0 pixels high. At 800 by 300 it's 4, and the zoom buttons lie over the pass
  number and part of the Signal box button. At 667 by 375 and 800 by 360 it's about 63, so a car is
  3 pixels long. At 844 by 390, the only such phone that's tested, it's 159.

### For the owner to decide
- **Should an undo always resume a pass that was cut short?** With the planner, the pass stays cut
  short if that saves one, and a person can use that to beat par. Take 15 30 5 20 5 10 1 1 25 20 10 25
  on C of 5 and D of 7, and follow the hints for nine cars. Pause, hand back, close D, open it, and
  take the box again. Follow the hints from there, and it's tallied under par, with 3 passes against
  4. That worked in 2 of 5,000 tries, which were run on the dispatcher and not on the page.
- **May Start over raise par on a train that has made no pass?** README.md says that it may, and the
  ticket says both "only my waiting choices are cleared" and "just as if it had newly arrived". Take
  1 9 1 3 10 10 10 7 9 2 9 10 on C of 5 and D of 7, and lengthen C to 6. Par is 2, and after Start
  over it's 3. That case is in rules/signal_box.tests.

## 2027-01-09, at dbe285b
**Tried** what the review above left out, mostly on the released page, in Chromium. The GPU was in
software, and its drawing was skipped between pictures.
- 15 minutes on the real clock, and 5 hours of the yard's time at 5×. Memory stayed about level.
- 26 sessions of 150 random keys, drags and touches, in the yard and the train's dialog, with frames
  0 to 900 ms apart. Nothing panicked, and the planner then sent off every train.
- 720 steps of one drag while paused, with and without the box. The last were no slower than the first.
- Caps Lock, held keys, a drag that ends outside the yard, and a phone that's turned and turned back.
- The notes as the browser is given them. A departing train plays a rising scale.
- Outside the page, 90,000 trains that were shuffled as a hand would, in tight yards. Each got a plan,
  and no pass left more stretches than it found.

No real phone or GPU was used, and nobody listened. The three bugs above haven't been fixed.

### Bugs, worst first
**4. On a phone on its side, scrolling the Sidings panel resizes a siding, and that loses the score.**
- Input: open the page on a touch screen 667 wide and 375 high. Tap Signal box and lever D, and let
  that car go over. The header says "Pass 1, par 3". Tap Sidings, where H is out of sight. To reach it,
  put a finger on D's slider, a fifth of the way along and clear of its knob, and swipe straight up.
- Right: the panel scrolls, and nothing else changes. A train is only unscored if you change a siding,
  and this was a scroll. The sliders are hard to avoid, since they take up over half the panel's width.
- Seen: the panel scrolls, and D goes from 16 to 4. The pass is rerouted, the train needs 4 passes,
  and the header says "Pass 1, unscored". The touch was Chromium's emulation.

**5. A click on the knob of a siding that's being removed lays it again, 12 long and open.**
- Input: open the page and pause. Close F, and drag its knob to 0. The knob stops behind F's cars and
  shows 3, and its hint is "Siding F will be cut back to hold 0 cars". Click it, and play.
- Right: nothing changes, as happens if F was dragged to 1. The knob isn't a +, and README.md says
  that no siding is "lengthened or opened unasked". Unlike bug 2, this takes no drag back from 0.
- Seen: F is open and 12 long, where it had been 9, and this pass sends three more cars into it.

### For the owner to decide
- **Should a car that's moved and put back cost no pass?** README.md promises that only of the sidings,
  but How it works invites people to try moving a car. Open the page, pause, close E, and play until
  The Dawn Goods stands after its first pass, in 5 stretches. Pause, and in one drag take its tail car
  one place along and back, or press R twice. The cars are as they were, but the counts go from
  6 5 3 1 to 6 5 5 3 1, and it leaves after 4 passes where it would have taken 3. On the dispatcher,
  reversing twice cost a pass in 36 of 1,571 tries with E closed, and in none of 1,208 with it open.
- **May the header cut its news short?** At 320 wide, the opening train's news, once it's started over,
  ends at "Joining them takes…". At 360, the reason for a wait ends at "room for 12 more …". A window
  1366 wide cuts the news too, once a plan has five passes.
