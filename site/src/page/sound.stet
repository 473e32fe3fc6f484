// Each car rings a note for its stop as it goes over the hump, and a departing train plays all of
// its cars in turn. So the sound climbs from a jumble to a scale, as the colors do to a rainbow.
import browser
import ../rules/cars { Car, Stop }

const lowest_note = 196.0

// No two notes of a pentatonic scale clash, in whatever order they come.
const semitones: List<Int> = [0, 2, 4, 7, 9]

// A test listens by putting a bell of its own in the speakers' place.
pub port Bell {
  ring(stop: Stop, delay: F64)
}

pub data Speakers {}

pub Speakers is Bell {
  fn ring(self, stop: Stop, delay: F64) { play_note(stop, delay) }
}

pub var is_on = false

// A browser allows sound only after a press, so this is made when sound is first turned on.
var audio: AudioContext? = none

pub fn toggle() {
  if @audio is none and window.supports("AudioContext") { @audio = AudioContext() }
  @is_on = not @is_on
}

pub fn ring_for(cars: [Car]) {
  if not @is_on { return }
  for place, car in cars { Bell.ring(car.stop, F64(place) * 0.07) }
}

// Neighboring stops share a note, to keep the whole line within three octaves.
fn frequency(stop: Stop) -> F64 {
  note = (stop - 1) / 2
  lowest_note * F64(2).pow(F64(note / semitones.size) + F64(semitones[note % semitones.size]) / 12)
}

fn play_note(stop: Stop, delay: F64) {
  context = @audio else return
  start = context.current_time + delay
  tone = OscillatorNode(context, frequency: frequency(stop), type: :triangle)
  volume = GainNode(context)
  volume.gain.set_value_at_time(0, start)
  volume.gain.linear_ramp_to_value_at_time(0.11, start + 0.008)
  volume.gain.exponential_ramp_to_value_at_time(0.001, start + 0.9)
  tone.connect(volume)
  volume.connect(context.destination)
  tone.start(start)
  tone.stop(start + 0.9)
}

expect frequency(1) == 196 and frequency(11) == 392 and frequency(10) < frequency(11)
