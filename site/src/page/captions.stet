// The caption over the yard, which says what can be done with whatever the pointer is on.
import ../motion/railway { Railway }
import ../motion/targets { Target, shows_plus }
import ../rules/tracks { SidingId }
import ./report { letter }

pub fn caption(railway: Railway, target: Target?) -> Text {
  wanted = railway.dispatcher.wanted
  match target {
    none => "Drag cars to shuffle them, or a brass knob to resize a siding. A letter closes one, and + adds one."
    some(:car(car)) => "This car is for stop {car.stop}. Drag it to another place in the train."
    some(:knob(siding)) => knob_caption(railway, siding)
    some(:lamp(siding)) =>
      "Press to {if wanted[siding].is_open { "close" } else { "open" }} siding {letter(siding)}."
  }
}

fn knob_caption(railway: Railway, siding: SidingId) -> Text {
  (name, length) = (letter(siding), railway.dispatcher.wanted[siding].length)
  cars = length.with_noun("car", "cars")
  if railway.dispatcher.yard.sidings[siding].track.length > length {
    return "Siding {name} will be cut back to hold {cars}, once this pass is done with it."
  }

  if shows_plus(railway, siding) {
    "Press or drag to lay siding {name}."
  } else {
    "Siding {name} holds {cars}. Drag to change that."
  }
}
