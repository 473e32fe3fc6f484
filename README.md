# Over the Hump

A hump yard, seen from above. Freight trains arrive with their cars jumbled. An engine pushes the
cars over a small hill, where they roll one by one into a fan of sidings, and then pulls them back
for another pass, until the train is a rainbow in delivery order. The planner finds the stretches
that are already in order, and joins as many as it can in each pass. Below the yard, a loom weaves a
stripe for every pass, with a thread for every car.

    stet run    # serves it at http://127.0.0.1:8080, for a browser that has WebGPU

- **Change the sidings.** Drag a brass knob to lengthen or shorten one, press its letter to close
  it, and press + to add one. The plan changes as you do.
- **Shuffle the cars.** Drag any car that hasn't gone over the hump. Point at a car in a standing
  train to pick out its stretch. **Train** lists the cars with their stretches, moves, jumbles or
  reverses them, and chooses the next train.
- **Work the signal box.** Press **Signal box**, or X, to throw the switches yourself, and try to
  match the planner's par.
- **Start a train over.** Press **Start over** in **Train**, or O, for another try at it, or to watch
  how the planner would have done it.
- **Watch.** Pause, speed up, zoom in, or turn on the sound. Night falls after two minutes. Press ?
  for the keys.

## The rules
**No siding is opened, closed, laid or resized unless you ask for that.**
- Changing a siding's length never opens or closes it, by knob, slider or key, even by way of 0. So a
  closed siding that you remove, and drag out again later, is still closed.
- Pressing a + lays a new siding, 12 long and open. Pressing a knob that isn't showing + changes
  nothing, as when it has stopped behind the cars of a siding that you're removing.
- In **Sidings**, a swipe up or down only scrolls, wherever it starts. A finger resizes a siding by
  dragging its slider sideways, and a mere tap on a slider does nothing.

**Closing, shortening or removing a siding takes effect at once.** No car is sent into a siding
that's closed, or that already holds the length that was set. Cars that are in it, or rolling to it,
stay until they're collected, and amber marks that. In the middle of a pass:
- A change that leaves room for the rest of the pass, as it's routed, doesn't alter the pass.
- Otherwise, if the open sidings can take all the cars still to be humped, those are given sidings
  again. If they can be sent so that this pass sorts the train, they are. If not, the cars that have
  lost their places take whatever room is spare, and the others keep theirs.
- If the open sidings can't take them all, the pass is cut short, and the header says so. The engine
  collects the sidings, and the cars that never went over stay next to it, in their order. That
  counts as a pass, and weaves a stripe.
- A pass that's disturbed may leave more stretches than it found. The letters under the cars and the
  header's counts always show what will now happen.

**A change to the sidings that's made and undone while paused costs no pass,** in a pass or between
passes. That outranks the four points above. To undo is to take a siding's room back toward what it
was, so a drag may overshoot. A pass that was cut short stays so once the trains have moved, and
adding some other siding doesn't resume it.
- With the planner, an undo may leave a pass cut short if that saves one. If you then take the signal
  box again, the train is scored by the passes that it really took.
- Only undoing a change to the sidings is free. Moving a car and putting it back, or reversing the
  train twice, may cost a pass.

**If one pass can sort a train, the plan is one pass.** Otherwise it needn't be the shortest
possible.

**A planned pass humps the whole train.** Only a change to the sidings cuts one short, and only
starting over gives one up.

**The header may cut its news short** where it doesn't fit. News that fits without the signal box
still fits with it.

**Nothing is saved.** Every visit opens on the same scene.

**The day never stops.** The sun, clouds, sheep, stream and loom keep their first day's pace and
smoothness for as long as the page is open. Clouds and ripples repeat every 15 minutes, with no jump.

## The signal box
**Signal box** (X) gives you the switches or hands them back, at any moment, and stays set for later
trains. While you have it, a car goes over only by your choice, and into the siding that you chose.

**Choosing.** Each siding has a lever (A to H), which shows the room left and the last car sent or
chosen for it. Beside the levers are the next cars to choose for.
- A choice goes to the first car without one. You may choose ahead, paused or not, while the train is
  whole or being humped. The letters under the cars show only your choices.
- The train stands, with its arcs, until your first choice of a pass. After that, a car without a
  choice waits at the crest.
- A siding that's absent, closed or full is refused, with the reason, and nothing changes. Waiting
  choices count toward full.
- **Take back** (Backspace) clears the latest choice whose car hasn't gone over.
- The engine collects as usual. Every pass counts and weaves a stripe, unless you start over in the
  middle of it. The stripe is framed in brass if you sent any of its cars.
- A sorted train leaves unasked, and one that the sidings can't sort waits. Neither takes choices.

**Hints.** **Hint** (N) lights the lever that the planner would pull next, until your next choice.
While you've kept to its plan, that's the plan's. Once you've strayed, it's one that lets this pass
sort the train, if any does. Otherwise cars keep the plan's sidings where there's room. The header's
counts still to come are what following the hints would give.

**Changes.** The planner never reroutes a car for you, and a pass is cut short by the usual rule.
- Changing a siding drops the first waiting choice that no longer fits, and all after it. Undoing that
  while paused brings them back, unless you've since chosen, taken back or moved a car.
- Moving a car by hand clears all waiting choices.
- Handing back clears them too, and the planner goes on as its hints would have. Taking the box and
  handing it back, with no car sent, costs no pass.

**Par** is the total of passes that the planner would have taken for this train, left alone from just
before the first car that you send. Until then it follows the plan. Following every hint, and
changing nothing, never takes more.
- The header shows par beside your pass number. When the train leaves, it says whether you were
  under, at or over par, and tallies those for the visit. Hints are free.
- A train is unscored if, after your first car, you move a car, change a siding (unless that's undone
  while paused) or let the planner send a car. One for which you sent no car has no score.

**On any screen of at least 320 by 480, or 568 by 300, you can see the yard and work the box at once.**
- The yard is at least 120 pixels high, with its zoom buttons inside it.
- Each lever is at least 34 pixels wide and 40 high, and holds its letter, its room and its last car.
- The prompt, the next four cars, your pass number, par, the tally and every button are in sight, and
  nothing prints over anything else.
- To make room on a small screen, the captions go and the tapestry shrinks. On a phone on its side the
  page's title goes too, and under 340 high so does the tapestry. They're back when you hand back.

## Starting over
**Start over** (O) puts the train that's in the yard back in the order in which it arrived, and undoes
your moves by hand too. It works at any moment, paused or not, whoever has the switches, and never
calls back a train that has left. **The train is then planned, played and scored just as if it had
newly arrived on these sidings.**
- It keeps its name. Its count of passes goes back to none, your waiting choices are cleared, and the
  header's counts of stretches begin again.
- It gets a new arrival's plan and par, even if the old plan was shorter.
- The sidings stay as you've set them, the signal box stays with whoever has it, and the next train is
  still the one that was due.
- The tapestry keeps its stripes, and weaves one more, as for an arrival.
- The try that you gave up isn't tallied. The new one gets its own par, and can be scored even if the
  old one was unscored. The tally, and the verdict on the last train, never change.
- In the middle of a pass, the pass is given up at once, and weaves no stripe of its own. The cars run
  back out of the sidings' open ends, even while paused, and slide into place once they're on the lead.
- If the train has made no pass and is still in the order in which it arrived, only your waiting
  choices are cleared, and no stripe is woven. It still gets a new arrival's plan and par.
- Undoing a change to the sidings brings back no choices, and no plan, from before you started over.

## What's proved, and what's tested
**Proved of the yard** (site/src/rules/yard.stet), through which every car is moved, whatever the
planner or a person does:
- A car leaves a siding only from its open end.
- No siding holds more than its length, and a closed one holds nothing. That's the siding as it's
  laid, which isn't shut or cut back under its cars until they're collected.
- No car is lost, copied or swapped. A train departs only with exactly the cars that it came with,
  in delivery order.
- A train that's whole and in order is always free to depart, and can't be humped.
- Moving a car by hand leaves the others in their order, and changing a siding leaves the others as
  they were.

**Proved of the dispatcher** (dispatcher.stet), for a train of any size, with changes at any moment:
- A train is told to leave just when it's whole and in order. One that arrives sorted is told so
  with no pass made.
- A train is told to wait just when it's whole and jumbled, and there aren't two open sidings or
  there isn't room for it.
- No car is ever sent into a siding that's been closed, or beyond the length that was set. The
  engine does back its coupled cars into a closed siding, to collect those that are there.
- The rest of a pass always fits the sidings, and the yard never refuses the dispatcher.
- An empty siding is just as its controls set it, and no siding is lengthened or opened unasked.
- Only a change to the sidings cuts a pass short. Unless it's an undo, it does so just when the open
  sidings can't take the cars that are left.
- While the planner has the switches, a change that isn't an undo doesn't alter a pass that still has
  room. An undo that puts the sidings back exactly costs no pass, if the plan from then still works.
- A pass leaves the train as the planner expected. If a person moves cars, changes sidings or works
  the signal box meanwhile, it leaves it as was forecast after the last change.
- If a train has a plan and is left to the planner, each step brings it nearer to leaving, and it
  takes just the passes that were planned. Its count of passes is the number of times that it was
  broken up since it arrived or was started over.
- While the planner has the switches, adding, opening or lengthening a siding never costs the train
  that's in the yard a pass. A later train is planned afresh, so it may take more passes than it would
  have with less room.
- Each pass that isn't given up adds exactly one stripe to the tapestry, when it ends, with the cars in
  their true order. Between passes, the last stripe shows the train as it stands.

**Proved of the sidings' controls** (motion/controls.stet), which are the only way to change one:
- Setting a siding's length never opens or closes it, opening or closing it never changes its length,
  and no control changes another siding.
- Pressing a knob lays an open siding of 12 if the siding is set to 0 and its track has gone, and
  otherwise changes nothing. That a + is drawn just then is only tested, and so is which control a
  pointer or a key works, and telling a swipe from a drag.

**Proved of the signal box** (signal_box.stet and scorecard.stet), besides what's above:
- While you have the box, a car goes over only by your first waiting choice, and into that siding.
  The box stays yours until you hand it back.
- A choice is taken just when a car needs one and the siding has room, counting those that wait. A
  refused one changes nothing, and a hint is never refused. Take back clears just the latest.
- A change to the sidings keeps just the choices before the first that doesn't fit, unless it's an
  undo or leaves no pass to make. Moving a car clears them all.
- Taking the box, choosing, taking back and handing back, with no car sent, cost the planner no pass.
- Following a hint changes nothing that was foretold. If you follow every one from your first car,
  and change nothing, the train takes just par.
- A pass counts as yours if you sent any of its cars. Framing its stripe is only tested.
- A train that's being scored is tallied by its passes against par when it leaves, and no other is. A
  move by hand, or a car that the planner sends, ends the scoring. That your first car begins it is
  only tested.

**Proved of starting over** (dispatcher.stet and motion/railway.stet), at any moment:
- The train, its plan, its count of passes and the signal box are then just as if it had newly arrived
  on these sidings. It can be scored again, and if it can be sorted, its par is that plan's passes.
- The tally and the last verdict don't change. Nor do the train's name, the timetable, or a train
  that's leaving.
- It weaves one arrival's stripe, or none if the train had made no pass and was as it arrived.

It's also proved that the stretches are each in order, take in every car once, and are as few as
they can be. And the moving railway only humps, collects or sends off a train when it's told to.
The train that it sends down the line has just the cars that came, in delivery order.

**Checked on every call.** The planner's search isn't proved. It tries out each plan that it makes,
and panics unless that sorts the train within the sidings' lengths. That check is proved right, and
the dispatcher's proofs take it that the planner returns. A pass that's rerouted to sort the train is
checked for room in the same way, and so is a hinted one. The railway also panics if a hand reaches
for a car that's down in the fan, or if a train that's running back has lost one.

**Only tested:**
- That the planner always finds a plan, given two open sidings and room for all of the cars.
- That a pass which sorts the train is found whenever there's one, from its start or from partway.
  That's compared with every possible pass for short trains, and tried on long ones in tight yards.
- Which changes to the sidings count as an undo. The proved rules that mention one rely on this.
- That an undone change costs no pass though another change, or a move by hand, was made meanwhile,
  and that it's only free while the trains stand still.
- In the signal box: which lever is hinted once you've strayed, the reason for a refusal, that an
  undo brings your choices back, that neither it nor more room costs you a pass, and which changes to
  the sidings leave a train unscored.
- That the day keeps its pace through 30 days of frames and at ages up to ten years, and the loom
  after 150,000 stripes. Those tests run the page's clock and formulas, and not a browser.
- That if each open siding holds the whole train, a plan has as few passes as the stretches allow.
  A siding holds 22 cars at most, so that's never so for the usual train of 36. There the planner
  keeps the best of several drafts, which may not be the shortest possible. Even with two sidings of
  22, a few such trains in a hundred take a pass more than their stretches allow. In the opening
  yard, none takes two more.
- That no pass of a fresh plan leaves the train in more stretches than it found. In a tight yard it
  may leave as many. The search for such a plan is limited, and if it ever failed, the plan would
  stand as drafted.
- That a car which is moved in the middle of a pass keeps its siding, and that trains are made up to
  fit the sidings.
- That the engine gets through its orders, that vehicles don't jump, collide or overrun a buffer
  stop, and that the pointer can't reach the cars that are down in the fan. A car that's moved by
  hand does slide past the others, or through them, and so do those of a train that's started over,
  once they're on the lead.
- That when a train is started over, its cars are seen to run back out by the sidings' open ends, and
  that the header's counts begin again.
- The signal box's layout, in Chromium, on each side of every size at which the styles change. No real
  phone was used, and a font that's much wider than Arial can overrun a lever on a narrow one.
- The picture, the tapestry as it's drawn, the text and the controls, on a GPU that's drawn in
  software, and which cars ring a note. Nobody has heard the notes, or timed the page on a real GPU.

rules/model.tests also follows trains of 36 cars with a plain model of the yard and the tapestry,
while sidings and cars are changed in and between passes. rules/signal_box_model.tests does the same
for the choices and the score, and compares the hints for short trains with every way to end the pass.
Both start trains over, too.

## Where the brief was silent
- Delivery order runs from the tail to the engine. Cars for the same stop may go in any order.
- A jumbled train waits, and the header says why, until two sidings are open and there's room for it
  all, or until it's sorted by hand. Later trains are made up to fit the sidings, from 12 cars to 36.
- A car that's moved in the middle of the planner's pass keeps its siding.
- Shuffling a train between passes weaves a stripe too, but doesn't count as a pass.
- A whole train takes choices even while it's arriving or being hauled back. If you take the box as it
  runs up to the hump, it goes back to stand. If you take back your only choice, it waits at the crest.
- A standing train that the sidings can no longer sort loses all its choices, until that's undone.
- With the box, an undo brings back a pass that was cut short, even if the cut would have saved one.
- After a change to the sidings, the hints stay as they were if new ones would cost a pass.
- A train only stays scored if the sidings are put back exactly, so there a drag may not overshoot. It's
  also unscored if the planner couldn't have sorted it when you sent your first car.
- The header folds your older passes into "…". Its verdict on a train stays until the next one leaves.

## The code
It's all in site/src, and each folder uses only those above it here.

| | |
|-|-|
| rules/ | The yard, the planner, the dispatcher and its signal box, with no time or space in them. Start with yard.stet, and then stretches.stet. The dispatcher's lemmas are in rules/proofs/ |
| motion/ | The map, the trains running on it, and what the sidings' controls do |
| drawing/ | The shaders, and the shapes that they draw |
| page/ | The page's state, its pointer and its panels. app.stet puts them together |

The page uses Stet's look, icons, dialog, popover, tooltips and shortcuts, extra/sortable in the
train's dialog, and extra/gestures with extra/zoomable's rules and buttons. It leaves the `Zoomable`
frame itself, which enlarges markup: here the GPU redraws at each zoom, and a drag may be moving a
car. It leaves toasts too, since the header and the signal box each have a line for news. The sidings'
sliders are the browser's own, since widgets/range_slider has two thumbs. A finger on one isn't
followed by extra/gestures, whose pointer events stop once the panel scrolls, while the slider still
hears the finger.

    stet prove --thorough && stet test --thorough --scripts
