// What the keys and the header's buttons do.
import widgets/menus
import widgets/shortcuts { Command, Listener }
import ./play
import ./sound

pub type Dialog = train | help
pub type Action = pause | speed(Int) | jumble | reverse | sidings | sound | open(Dialog)

pub const all: List<Command<Action>> = [
  Command { id: :pause, label: "Pause or play", keys: "p" },
  Command { id: :speed(1), label: "Normal speed", keys: "1" },
  Command { id: :speed(2), label: "Twice as fast", keys: "2" },
  Command { id: :speed(5), label: "Five times as fast", keys: "5" },
  Command { id: :jumble, label: "Jumble the train", keys: "j" },
  Command { id: :reverse, label: "Reverse the train", keys: "r" },
  Command { id: :open(:train), label: "Rearrange the train", keys: "t" },
  Command { id: :sidings, label: "Change the sidings", keys: "s" },
  Command { id: :sound, label: "Sound on or off", keys: "m" },
  Command { id: :open(:help), label: "How it works", keys: "?" },
]

pub var dialog: Dialog? = none
var listener = Listener()

pub fn press(event: KeyEvent) {
  if @listener.press(event, all) is some(chosen) { run(chosen) }
}

pub fn run(chosen: Action) {
  match chosen {
    :pause => play.toggle_pause()
    :speed(times) => play.set_speed(times)
    :jumble => play.jumble()
    :reverse => play.reverse()
    :sidings => menus.open_menu("sidings")
    :sound => sound.toggle()
    :open(wanted) => @dialog = wanted
  }
}

pub fn close_dialog() { @dialog = none }
