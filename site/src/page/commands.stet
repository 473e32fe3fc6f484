// What the keys and the header's buttons do.
import widgets/menus
import widgets/shortcuts { Command, Listener }
import ../rules/tracks { SidingId }
import ./levers
import ./play
import ./sound

pub type Dialog = train | help

pub type Action =
  | pause
  | speed(Int)
  | jumble
  | reverse
  | start_over
  | sidings
  | sound
  | open(Dialog)
  | signal_box
  | hint
  | take_back
  | lever(SidingId)

pub const all: List<Command<Action>> = [
  Command { id: :pause, label: "Pause or play", keys: "p" },
  Command { id: :speed(1), label: "Normal speed", keys: "1" },
  Command { id: :speed(2), label: "Twice as fast", keys: "2" },
  Command { id: :speed(5), label: "Five times as fast", keys: "5" },
  Command { id: :jumble, label: "Jumble the train", keys: "j" },
  Command { id: :reverse, label: "Reverse the train", keys: "r" },
  Command { id: :start_over, label: "Start the train over", keys: "o" },
  Command { id: :open(:train), label: "Rearrange the train", keys: "t" },
  Command { id: :sidings, label: "Change the sidings", keys: "s" },
  Command { id: :signal_box, label: "Take the signal box, or hand it back", keys: "x" },
  Command { id: :sound, label: "Sound on or off", keys: "m" },
  Command { id: :open(:help), label: "How it works", keys: "?" },
]

// These only apply to a person who has the signal box.
const in_box: List<Command<Action>> = [
  Command { id: :hint, label: "Hint", keys: "n" },
  Command { id: :take_back, label: "Take back", keys: "backspace" },
  Command { id: :lever(0), label: "Lever A", keys: "a" },
  Command { id: :lever(1), label: "Lever B", keys: "b" },
  Command { id: :lever(2), label: "Lever C", keys: "c" },
  Command { id: :lever(3), label: "Lever D", keys: "d" },
  Command { id: :lever(4), label: "Lever E", keys: "e" },
  Command { id: :lever(5), label: "Lever F", keys: "f" },
  Command { id: :lever(6), label: "Lever G", keys: "g" },
  Command { id: :lever(7), label: "Lever H", keys: "h" },
]

pub var dialog: Dialog? = none
var listener = Listener()

pub fn press(event: KeyEvent) {
  chosen = @listener.press(event, if levers.is_manned { all + in_box } else { all }) else return

  // A key that's held down a moment too long would send cars that can't be called back.
  if not (event.repeat and chosen is :lever(_)) { run(chosen) }
}

// No key leaves a dialog, so the train's dialog listens for this one itself.
pub fn press_in_train_dialog(event: KeyEvent) {
  run(@listener.press(event, all.filter(command => command.id == :start_over)) else return)
}

pub fn run(chosen: Action) {
  match chosen {
    :pause => play.toggle_pause()
    :speed(times) => play.set_speed(times)
    :jumble => play.jumble()
    :reverse => play.reverse()
    :start_over => start_over()
    :sidings => menus.open_menu("sidings")
    :sound => sound.toggle()
    :open(wanted) => @dialog = wanted
    :signal_box => levers.toggle_box()
    :hint => levers.show_hint()
    :take_back => levers.take_back()
    :lever(siding) => levers.pull(siding)
  }
}

// A hint or a refusal goes with the try that it was for, so it only stays if nothing changes.
fn start_over() {
  is_fresh = play.railway.dispatcher.is_untouched() and play.railway.dispatcher.choices().is_empty()
  play.start_over()
  if not is_fresh { levers.reset_prompt() }
}

pub fn close_dialog() { @dialog = none }
