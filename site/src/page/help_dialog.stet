// Explains what's going on in the yard.
import widgets/dialog
import widgets/shortcuts
import ./commands

pub view HelpDialog(on.close) {
  <dialog.Dialog class="help" aria-label="How it works" on.close={on.close()}>
    <div class="stack">
      <h2 tabindex="-1" autofocus>"How it works"</h2>
      <p>
        "Each car's number and color give its stop along the line. A train may leave once its stops "
        "rise from the tail to the engine, like a rainbow."
      </p>
      <p>
        "In a " <b>"pass"</b> ", the engine pushes the cars over the hump, and each rolls into a "
        "siding. The engine then pulls them all back out, the way they went in."
      </p>
      <p>
        "A "
        <b>"stretch"</b>
        " is a run of cars that are already in order, even with others between "
        "them. Arcs join them while the train stands. One pass can join up as many stretches as there "
        "are open sidings, if those are long enough."
      </p>
      <p>
        "The "
        <b>"tapestry"</b>
        " has a thread for each car, and a stripe for each pass. The number "
        "under a stripe counts its stretches."
      </p>
      <p>"Can you save a train a pass by moving just one car?"</p>
      <h3>"The signal box"</h3>
      <p>
        "Take the "
        <b>"signal box"</b>
        " to throw the switches yourself, and hand it back whenever you like. "
        "Press a lever, or a key from A to H, to choose a siding for the next car. You may choose ahead. "
        "The train stands until your first choice, and then a car without one waits at the crest. "
        "The sidings come back in the order of their letters, with A at the tail."
      </p>
      <p>
        <b>"Take back"</b> " (Backspace) clears your latest choice, unless its car has gone over. "
        <b>"Hint"</b> " (N) lights the lever that the planner would pull next, and is free. "
        "The header's counts to come are what the hints would give. "
        "A stripe is framed in brass if you sent any of its cars."
      </p>
      <p>
        "Changing a siding drops your choices from the first that no longer fits, and undoing that "
        "while paused brings them back. Moving a car, or handing back, clears them all."
      </p>
      <p>
        <b>"Par"</b>
        " is how many passes the planner would have taken in all, from just before your first car. "
        "The header tallies the trains that leave under, at and over it. "
        "A train is unscored if, after your first car, you move a car, change a siding (unless you undo "
        "that while paused), or let the planner send a car."
      </p>
      <h3>"Starting over"</h3>
      <p>
        <b>"Start over"</b>
        " (O), in the Train dialog, puts the train that's in the yard back in the order in which it "
        "arrived, even in the middle of a pass. Have another try, or watch how the planner would have "
        "done it. Its passes, your moves and your waiting choices are cleared, and it weaves a stripe, as "
        "if it had just arrived. The sidings, the signal box and the next train stay as they are."
      </p>
      <p>
        "The try that you gave up isn't tallied, and the new one gets its own par, even if the old one "
        "was unscored. If the train has made no pass and is still as it arrived, only your waiting "
        "choices are cleared. A train that has left can't be called back."
      </p>
      <h3>"Keys"</h3>
      <p>
        "While the yard has the focus, + and − zoom in and out, and the arrow keys move the view."
      </p>
      <shortcuts.Sheet commands={commands.all}/>
      <div class="row"><button class="primary end" on.click={on.close()}>"Done"</button></div>
    </div>
  </dialog.Dialog>
}
