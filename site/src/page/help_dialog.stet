// Explains what's going on in the yard.
import widgets/dialog
import widgets/shortcuts
import ./commands

pub view HelpDialog(on.close) {
  <dialog.Dialog class="help" aria-label="How it works" on.close={on.close()}>
    <div class="stack">
      <h2 tabindex="-1" autofocus>"How it works"</h2>
      <p>
        "Each car's number and color give its stop along the line. A train may leave once its stops "
        "rise from the tail to the engine, like a rainbow."
      </p>
      <p>
        "In a " <b>"pass"</b> ", the engine pushes the cars over the hump, and each rolls into a "
        "siding. The engine then pulls them all back out, the way they went in."
      </p>
      <p>
        "A "
        <b>"stretch"</b>
        " is a run of cars that are already in order, even with others between "
        "them. Arcs join them while the train stands. One pass can join up as many stretches as there "
        "are open sidings, if those are long enough."
      </p>
      <p>
        "The "
        <b>"tapestry"</b>
        " has a thread for each car, and a stripe for each pass. The number "
        "under a stripe counts its stretches."
      </p>
      <p>"Can you save a train a pass by moving just one car?"</p>
      <p>
        "While the yard has the focus, + and − zoom in and out, and the arrow keys move the view."
      </p>
      <shortcuts.Sheet commands={commands.all}/>
      <div class="row"><button class="primary end" on.click={on.close()}>"Done"</button></div>
    </div>
  </dialog.Dialog>
}
