// A line that says what can be done with whatever the pointer is on.
import ../motion/railway { Railway }
import ../motion/targets { Target }
import ./report { letter }

pub fn hint(railway: Railway, target: Target?) -> Text {
  wanted = railway.dispatcher.wanted
  match target {
    none => "Drag cars to shuffle them, or a brass knob to resize a siding. A letter closes one, and + adds one."
    some(:car(car)) => "This car is for stop {car.stop}. Drag it to another place in the train."
    some(:knob(siding)) if wanted[siding].length == 0 =>
      "Press or drag to lay siding {letter(siding)}."
    some(:knob(siding)) => {
      holds = "Siding {letter(siding)} holds {wanted[siding].length.with_noun("car", "cars")}"
      is_waiting = railway.dispatcher.yard.sidings[siding].track.length > wanted[siding].length
      if is_waiting { "{holds}, once this pass is over." } else { "{holds}. Drag to change that." }
    }
    some(:lamp(siding)) =>
      "Press to {if wanted[siding].is_open { "close" } else { "open" }} siding {letter(siding)}."
  }
}
