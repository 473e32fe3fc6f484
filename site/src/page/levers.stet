// The signal box's levers, the cars that are next for them, and what's said about each choice.
import icons { Icon }
import ../rules/cars { Car }
import ../rules/dispatcher { Dispatcher, Refusal }
import ../rules/tracks { SidingId, siding_count }
import ./car_badge { CarBadge }
import ./play
import ./report { letter }

// Both are about the next choice, and are forgotten once that's made.
var is_hint_shown = false
var refused: SidingId? = none

pub live is_manned = play.railway.dispatcher.box is not none
live hinted = if @is_hint_shown { play.railway.dispatcher.hint() } else { none }

pub fn toggle_box() {
  if @is_manned { play.hand_back() } else { play.take_box() }
  reset_prompt()
}

pub fn pull(siding: SidingId) {
  match play.railway.dispatcher.refusal(siding) {
    none => {
      play.choose(siding)
      reset_prompt()
    }
    some(:absent(_) | :closed(_) | :full(_)) => @refused = siding
    else => {}
  }
}

pub fn take_back() {
  if play.railway.dispatcher.choices().is_empty() { return }
  play.take_back()
  reset_prompt()
}

pub fn show_hint() { (@is_hint_shown, @refused) = (true, none) }

pub fn reset_prompt() { (@is_hint_shown, @refused) = (false, none) }

fn reason(refusal: Refusal) -> Text {
  match refusal {
    :sorted => "This train is in order, and takes no choices."
    :unsortable => "The sidings can't sort this train, so it takes no choices."
    :collecting => "No choices until the engine has collected the cars."
    :all_chosen => "Every car has a siding."
    :absent(siding) => "Siding {letter(siding)} is absent."
    :closed(siding) => "Siding {letter(siding)} is closed."
    :full(siding) => "Siding {letter(siding)} is full."
  }
}

// What the box says, and whether that's a complaint about the last lever.
fn prompt(dispatcher: Dispatcher, tried: SidingId?, lit: SidingId?) -> (Text, Bool) {
  if dispatcher.train_refusal() is some(refusal) { return (reason(refusal), false) }
  if tried is some(siding) and dispatcher.refusal(siding) is some(refusal) {
    return (reason(refusal), true)
  }

  car = dispatcher.unchosen().first() else panic("a train that takes choices has a car for one")
  siding = lit else return ("Choose a siding for car {car.stop}.", false)
  ("The planner would send car {car.stop} to {letter(siding)}.", false)
}

pub view Levers() {
  live said = prompt(play.railway.dispatcher, @refused, @hinted)
  live cars: List<Car> = play.railway.dispatcher.unchosen()

  <section class="signal-box" aria-label="The signal box">
    <div class="queue">
      <p id="prompt" role="status" class.warning={@said.1}>{@said.0}</p>
      <ol aria-label="The next cars to choose for">
        for car in @cars key car.id { <li><CarBadge car={car}/></li> }
      </ol>
    </div>
    <div class="levers">
      for siding in 0..siding_count { <Lever siding={siding}/> }
    </div>
    <div class="aids">
      <button on.click={show_hint()}><Icon name={icons.lightbulb}/>"Hint"</button>
      <button on.click={take_back()}><Icon name={icons.undo_2}/>"Take back"</button>
    </div>
  </section>
}

view Lever(siding: SidingId) {
  live track = play.railway.dispatcher.wanted[siding]
  live room = play.railway.dispatcher.spare_room(siding)
  live last = play.railway.dispatcher.last_car_for(siding)
  live state: Text = if @track.length == 0 {
    "absent"
  } else if @track.is_open {
    "{@room} free"
  } else {
    "closed"
  }

  live after: Text = if @last is some(car) { ", after car {car.stop}" } else { "" }

  <button
    id="lever-{letter(siding)}"
    class="lever"
    class.spent={@room == 0}
    class.lit={@hinted == siding}
    aria-label="Lever {letter(siding)}, {@state}{@after}"
    on.click={pull(siding)}
  >
    <strong>{letter(siding)}</strong>
    if @last is some(car) { <CarBadge car={car}/> } else { <span class="vacant"></span> }
    <small>{@state}</small>
  </button>
}
