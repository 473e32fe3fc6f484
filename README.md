# Over the Hump

Over the Hump is a web page for railway fans, who can watch a freight yard sort its trains,
rearrange it, or try sorting a train themselves. Each car has a number and a color for its stop
along the line, and trains arrive with their cars jumbled. A train leaves once it's in delivery
order, like a rainbow.

In a **pass**, an engine pushes the cars over a small hill, the hump, and they roll one by one into
a fan of sidings. The engine then pulls them all back out, a siding at a time, which puts the train
together in a new order.

A **stretch** is a run of cars that are next to each other for delivery, and already stand in that
order, even with others between them. The train 3 1 4 2 has two stretches, 1 2 and 3 4, and a sorted
train has one. A pass can join as many stretches into one as there are open sidings, if those are
long enough. The **planner** uses that to choose each car's siding, and to keep the passes few.

Below the yard, a loom weaves a **tapestry**, with a stripe for every pass and a thread for every
car.

## Running it

    stet run

Then open http://127.0.0.1:8080 in a browser that has WebGPU.

### A first visit
The page opens on a train called The Old Rattler, partway through the first of its three passes.

1. Before that train leaves, press **P** to pause, and **O** to start it over. Its cars run back,
   and the header says "The train is in 17 stretches. Joining them takes 3 passes." It also counts
   the stretches, now and after each pass: 17, 9, 4 and 1.
2. Press **X** to take the signal box, where you choose the sidings. The header says "No pass yet,
   par 3", and the box says "Choose a siding for car 24."
3. Press **N** for a hint. Lever F lights up, and the box says "The planner would send car 24 to F."
4. Press **F** to pull that lever. The box now says "Choose a siding for car 2."
5. Press **X** to hand the box back, and **5** to play at five times the speed. The planner sorts
   the train, and as the next one comes in, the header says "Arriving, as The Old Rattler leaves
   after 3 passes."

### What else to try
- Drag a siding's brass knob to lengthen or shorten it, press its letter to close or open it, and
  press a + to add one. The plan changes as you do. **Sidings** has the same controls in a panel.
- Drag any car that hasn't gone over the hump. Point at a car in a standing train to pick out its
  stretch. **Train** lists the cars with their stretches, moves, jumbles or reverses them, and
  chooses the next train.
- Work the signal box for a whole train, and try to match the planner's par.
- Zoom in, or turn on the sound. Night falls after two minutes. Press **?** for all of the keys.

## The rules
These four come from the brief, SPEC.md, and hold whatever you or the planner do.
- **A car leaves a siding only from its open end.**
- **No siding holds more than its length.**
- **Every train departs with exactly its own cars, in delivery order.**
- **A train that arrives sorted needs no pass.**

### Trains and passes
- Delivery order runs from the tail to the engine. Cars for the same stop may go in any order.
- A sorted train leaves unasked. A jumbled one waits, and the header says why, until two sidings are
  open and there's room for it all, or until it's sorted by hand.
- Later trains are made up to fit the sidings, and have from 12 cars to 36.
- If one pass can sort a train, the plan is one pass. Otherwise it needn't be the shortest possible.
- A pass humps the whole train. Only a change to the sidings cuts one short, and only starting over
  gives one up.
- Every pass that isn't given up counts, and weaves a stripe, even if it was cut short or did no
  good.

### Changing the sidings
**No siding is opened, closed, laid or resized unless you ask for that.**
- Changing a siding's length never opens or closes it, by knob, slider or key, even by way of 0. So
  a closed siding that you remove, and drag out again later, is still closed.
- Pressing a + lays a new siding, 12 long and open. Pressing a knob that isn't showing + changes
  nothing, as when it has stopped behind the cars of a siding that you're removing.
- In **Sidings**, a swipe up or down only scrolls, wherever it starts. A finger resizes a siding by
  dragging its slider sideways, and a mere tap on a slider does nothing.

**Closing, shortening or removing a siding takes effect at once.** No car is sent into a siding
that's closed, or that already holds the length that was set. Cars that are in it, or rolling to it,
stay until they're collected, and amber marks that.

In the middle of a pass, a change that isn't an [undo](#undoing) has one of three results.
- If it leaves room for the rest of the pass, as that's routed, the pass isn't altered.
- Otherwise, if the open sidings can take all the cars still to be humped, those are given sidings
  again. If they can be sent so that this pass sorts the train, they are. If not, the cars that have
  lost their places take whatever room is spare, and the others keep theirs.
- If the open sidings can't take them all, the pass is cut short, and the header says so. The engine
  collects the sidings, and the cars that never went over stay next to it, in their order.

A pass that's disturbed may leave more stretches than it found. The letters under the cars and the
header's counts always show what will now happen.

### Moving cars
- A car that's moved in the middle of the planner's pass keeps its siding.
- Shuffling a train between passes weaves a stripe, but doesn't count as a pass.

### The signal box
**Signal box** (X) gives you the switches or hands them back, at any moment, and stays set for later
trains. **While you have it, a car goes over only by your choice, and into the siding that you
chose.** The planner never reroutes a car for you, but the engine still collects the sidings by
itself.

Each siding has a lever (A to H), which shows the room left and the last car sent or chosen for it.
Beside the levers are the next cars to choose for.
- A choice goes to the first car without one. You may choose ahead, paused or not, while the train
  is being humped or is whole, even if it's still arriving or being hauled back. The letters under
  the cars show only your choices.
- The train stands, with arcs over its stretches, until your first choice of a pass. If you take the
  box as it runs up to the hump, it goes back to stand. Once it has set off for your choice, a car
  without a choice waits at the crest, even if you've taken back your only one.
- A siding that's absent, closed or full is refused, with the reason, and nothing changes. Waiting
  choices count toward full. A sorted train takes no choices, and nor does a standing one that the
  sidings can't sort.
- A pass's stripe is framed in brass if you sent any of its cars.

A choice waits until its car goes over, unless it's dropped first.
- **Take back** (Backspace) clears the latest waiting choice.
- Changing a siding drops the first one that no longer fits, and all after it, and may cut the pass
  short just as it would the planner's. A standing train that the sidings can no longer sort loses
  all of its choices.
- Moving a car by hand clears them all.
- Handing back clears them all too, and the planner goes on as its hints would have. Taking the box
  and handing it back, with no car sent, costs no pass.

**Hint** (N) lights the lever that the planner would pull next, until your next choice.
- While you've kept to its plan, that's the plan's lever. Once you've strayed, it's one that lets
  this pass sort the train, if any does. Otherwise cars keep the plan's sidings where there's room.
- After a change to the sidings, the hints stay as they were if new ones would cost a pass.
- The header's counts still to come are what following the hints would give.

### Par
**Par** is the total of passes that the planner would have taken for this train, left alone from
just before the first car that you send. Until then it follows the plan.
- Following every hint, and changing nothing, never takes more than par. Hints are free.
- The header shows par beside your pass number. When the train leaves, it says whether you were
  under, at or over par, and tallies those for the visit. That verdict stays until the next train
  leaves.
- A train is unscored if, after your first car, you move a car, change a siding (unless that's
  [undone](#undoing) while paused) or let the planner send a car. It's also unscored if the planner
  couldn't have sorted it when you sent your first car.
- A train for which you sent no car has no score.

### Undoing
**A change to the sidings that's made and undone while paused costs no pass,** in a pass or between
passes. That outranks what's said above of a change in the middle of a pass. To undo is to take a
siding's room back toward what it was, so a drag may overshoot.
- An undo resumes a pass that the change cut short, if there's room for it again. With the signal
  box it always does, but the planner may leave the pass cut short if that saves one. If you then
  take the box again, the train is scored by the passes that it really took.
- An undo brings back the choices that the change dropped, unless you've since chosen, taken back,
  moved a car or handed back the box.
- A train only stays scored if the sidings are put back exactly, so there a drag may not overshoot.
- Once the trains have moved, a change stands, and a pass that was cut short stays so. Adding some
  other siding isn't an undo, and doesn't resume it.
- An undo brings back no choices, and no plan, from before you started over.
- Nothing else is free to undo. Moving a car and putting it back, or reversing the train twice, may
  cost a pass.

### Starting over
**Start over** (O, or in **Train**) puts the train that's in the yard back in the order in which it
arrived, whatever passes or moves by hand it has had. It works at any moment, paused or not, whoever
has the switches, and never calls back a train that has left. **The train is then planned, played
and scored just as if it had newly arrived on these sidings.**
- It keeps its name. Its count of passes goes back to none, your waiting choices are cleared, and
  the header's counts of stretches begin again.
- It always gets a new arrival's plan and par, even if the old plan was shorter.
- The sidings stay as you've set them, the signal box stays with whoever has it, and the next train
  is still the one that was due.
- The try that you gave up isn't tallied, and neither the tally nor the verdict on the last train
  changes. The new try can be scored even if the old one was unscored.
- In the middle of a pass, the pass is given up at once, and weaves no stripe of its own. The cars
  run back out of the sidings' open ends, even while paused, and slide into place once they're on
  the track where the train stands.
- The tapestry keeps its stripes, and weaves one more, as for an arrival. But if the train has made
  no pass and is still in the order in which it arrived, no stripe is woven, and only your waiting
  choices, the plan and par can change.

### The screen
The header may cut its news short where it doesn't fit, though news that fits without the signal box
still fits with it. It folds your older passes into "…".

**On any screen of at least 320 by 480, or 568 by 300, you can see the yard and work the box at
once.**
- The yard is at least 120 pixels high, with its zoom buttons inside it.
- Each lever is at least 34 pixels wide and 40 high, and holds its letter, its room and its last
  car.
- The prompt, the next four cars, your pass number, par, the tally and every button are in sight,
  and nothing prints over anything else.
- To make room on a small screen, the captions go and the tapestry shrinks. On a phone on its side
  the page's title goes too, and under 340 high so does the tapestry. They're back when you hand
  back.

### Time
- Nothing is saved, so every visit opens on the same scene.
- The sun, clouds, sheep, stream and loom keep their first day's pace and smoothness for as long as
  the page is open. Clouds and ripples repeat every 15 minutes, with no jump.

## What's proved, checked and tested
This command proves the claims and runs the tests. The page's tests need Chromium.

    stet prove --thorough && stet test --thorough --scripts

### Proved
These follow from the claims that `stet prove` checks, which hold for every input.

**The yard** (rules/yard.stet) moves every car, so these hold whatever the planner or a person does.
- A car leaves a siding only from its open end.
- No siding holds more than its length, and a closed one holds nothing. That's the siding as it's
  laid, which isn't shut or cut back under its cars until they're collected.
- No car is lost, copied or swapped. A train departs only with exactly the cars that it came with,
  in delivery order.
- A train that's whole and in order is always free to depart, and can't be humped.
- Moving a car by hand leaves the others in their order, and changing a siding leaves the others as
  they were.

**The dispatcher** (rules/dispatcher.stet) tells the engine what to do. These hold for a train of
any size, with changes at any moment.
- A train is told to leave just when it's whole and in order. One that arrives sorted is told so
  with no pass made.
- A train is told to wait just when it's whole and jumbled, and there aren't two open sidings or
  there isn't room for it.
- No car is ever sent into a siding that's been closed, or beyond the length that was set. The
  engine does back its coupled cars into a closed siding, to collect those that are there.
- The rest of a pass always fits the sidings, and the yard never refuses the dispatcher.
- An empty siding is just as its controls set it, and no siding is lengthened or opened unasked.
- Only a change to the sidings cuts a pass short. Unless it's an undo, it does so just when the open
  sidings can't take the cars that are left.
- While the planner has the switches, a change that isn't an undo doesn't alter a pass that still
  has room. An undo that puts the sidings back exactly costs no pass, if the plan from then still
  works.
- A pass leaves the train as the planner expected. If a person moves cars, changes sidings or works
  the signal box meanwhile, it leaves it as was forecast after the last change.
- If a train has a plan and is left to the planner, each step brings it nearer to leaving, and it
  takes just the passes that were planned. Its count of passes is the number of times that it was
  broken up since it arrived or was started over.
- While the planner has the switches, adding, opening or lengthening a siding never costs the train
  that's in the yard a pass. A later train is planned afresh, so it may take more passes than it
  would have with less room.
- Each pass that isn't given up adds exactly one stripe to the tapestry, when it ends, with the cars
  in their true order. Between passes, the last stripe shows the train as it stands.

**The sidings' controls** (motion/controls.stet) are the only way to change a siding.
- Setting a siding's length never opens or closes it, opening or closing it never changes its
  length, and no control changes another siding.
- Pressing a knob lays an open siding of 12 if the siding is set to 0 and its track has gone, and
  otherwise changes nothing.

**The signal box** (rules/signal_box.stet and rules/scorecard.stet) keeps these rules as well.
- While you have the box, a car goes over only by your first waiting choice, and into that siding.
  The box stays yours until you hand it back.
- A choice is taken just when a car needs one and the siding has room, counting those that wait. A
  refused one changes nothing, and a hint is never refused. Take back clears just the latest.
- A change to the sidings keeps just the choices before the first that doesn't fit, unless it's an
  undo or leaves no pass to make. Moving a car clears them all.
- Taking the box, choosing, taking back and handing back, with no car sent, cost the planner no
  pass.
- Following a hint changes nothing that was foretold. If you follow every one from your first car,
  and change nothing, the train takes just par.
- A pass counts as yours if you sent any of its cars.
- A train that's being scored is tallied by its passes against par when it leaves, and no other is.
  A move by hand, or a car that the planner sends, ends the scoring.

**Starting over** (rules/starting_over.stet and motion/railway.stet) keeps these at any moment.
- The train, its plan, its count of passes and the signal box are then just as if it had newly
  arrived on these sidings. It can be scored again, and if it can be sorted, its par is that plan's
  passes.
- The tally and the last verdict don't change. Nor do the train's name, the timetable, or a train
  that's leaving.
- It weaves one arrival's stripe, or none if the train had made no pass and was as it arrived.

**The stretches** (rules/stretches.stet) are each in order, take in every car once, and are as few
as they can be.

**The moving railway** (motion/railway.stet) only humps, collects or sends off a train when it's
told to. The train that it sends down the line has just the cars that came, in delivery order.

### Checked on every call
- The planner's search isn't proved. It tries out each plan that it makes, and panics unless that
  sorts the train within the sidings' lengths. That check is proved right, and the dispatcher's
  proofs take it that the planner returns.
- A pass that's rerouted to sort the train is checked for room in the same way, and so is a hinted
  one.
- The railway panics if a hand reaches for a car that's down in the fan, or if a train that's
  running back has lost one.

### Only tested
**The planner**
- It always finds a plan, given two open sidings and room for all of the cars.
- It finds a pass that sorts the train whenever there's one, from its start or from partway. That's
  compared with every possible pass for short trains, and tried on long ones in tight yards.
- If each open siding holds the whole train, a plan has as few passes as the stretches allow. A
  siding holds 22 cars at most, so that's never so for the usual train of 36. There the planner
  keeps the best of several drafts, which may not be the shortest possible. Even with two sidings of
  22, a few such trains in a hundred take a pass more than their stretches allow. In the opening
  yard, none takes two more.
- No pass of a fresh plan leaves the train in more stretches than it found. In a tight yard it may
  leave as many. The search for such a plan is limited, and if it ever failed, the plan would stand
  as drafted.

**Changes, and undoing them**
- Only tests say which changes to the sidings count as an undo. The proved rules that mention one
  rely on this.
- An undone change costs no pass though another change, or a move by hand, was made meanwhile, and
  it's only free while the trains stand still.
- A car that's moved in the middle of a pass keeps its siding, and trains are made up to fit the
  sidings.
- A + is drawn just when a press would lay a siding, a pointer or a key works the right control, and
  a swipe is told from a drag.

**The signal box**
- The right lever is hinted once you've strayed, and a refusal gives the right reason.
- An undo brings your choices back, and neither it nor more room costs you a pass.
- Your first car begins the scoring, and a change to the sidings that stands leaves the train
  unscored.
- A stripe is framed just if its pass was yours.

**Motion**
- The engine gets through its orders, vehicles don't jump, collide or overrun a buffer stop, and the
  pointer can't reach the cars that are down in the fan. A car that's moved by hand does slide past
  the others, or through them, and so do those of a train that's started over, once they're back.
- When a train is started over, its cars are seen to run back out by the sidings' open ends, and the
  header's counts begin again.
- The day keeps its pace through 30 days of frames and at ages up to ten years, and so does the loom
  after 150,000 stripes. Those tests run the page's clock and formulas, and not a browser.

**The page**
- The signal box's layout is tested in Chromium, on each side of every size at which the styles
  change. No real phone was used, and a font that's much wider than Arial can overrun a lever on a
  narrow one.
- The picture, the tapestry as it's drawn, the text and the controls are tested on a GPU that's
  drawn in software, and so is which cars ring a note. Nobody has heard the notes, or timed the page
  on a real GPU.

Two plain models check the rules as well, and both start trains over too. rules/model.tests follows
the yard and the tapestry for trains of 36 cars, while sidings and cars are changed in and between
passes. rules/signal_box_model.tests follows the choices and the score, and compares the hints for
short trains with every way to end the pass.

## The code
The code is in site/src, and each folder uses only those above it here.

| Folder | What it has |
|-|-|
| rules/ | The yard, the planner and the dispatcher, with no time or space in them |
| motion/ | The map, the trains running on it, and what the sidings' controls do |
| drawing/ | The shaders, and the shapes that they draw |
| page/ | The page's state, its pointer and its panels, which app.stet puts together |

In rules/, start with yard.stet, and then read stretches.stet and planner.stet. The dispatcher is
one module in several files.

| File | What it has |
|-|-|
| dispatcher.stet | Its state, the rules that always hold, the engine's work and a person's changes |
| course.stet | What's in store for a train, and how that's worked out again |
| signal_box.stet | A person's choices, the hints and par |
| undoing.stet | The history of a pause, and all that an undo brings back |
| starting_over.stet | Starting a train over |
| proofs/dispatcher.stet | The lemmas for its claims |

A file's tests are in the .tests file of the same name, and shared helpers are in
rules/helpers.tests and motion/helpers.tests. The tests that open the page are at the top of
site/src, in a file for each feature, with their helpers in viewer.tests, apart from the sound's in
page/. The styles are in site/style.css, whose two tables say which layout a screen gets.

The page uses Stet's look, icons, dialog, popover, tooltips and shortcuts, extra/sortable in the
train's dialog, and extra/gestures with extra/zoomable's rules and buttons. It leaves these parts.
- The `Zoomable` frame enlarges markup, but here the GPU redraws at each zoom, and a drag may be
  moving a car.
- Toasts aren't needed, since the header and the signal box each have a line for news.
- widgets/range_slider has two thumbs, so the sidings' sliders are the browser's own. A finger on
  one isn't followed by extra/gestures, whose pointer events stop once the panel scrolls, while the
  slider still hears the finger.
