// The page's railway, and how time passes on it.
import ../motion/controls
import ../motion/daytime { Daytime }
import ../motion/railway { Railway }
import ../rules/cars { Car }
import ../rules/timetable { Service, Timetable }
import ../rules/tracks { Length, SidingId, Track }
import ./sound

pub const speeds: List<Int> = [1, 2, 5]
const longest_step: F32 = 1.0 / 60

const first_tracks: List<Track> = [
  Track {},
  Track { length: 14, is_open: false },
  Track { length: 11 },
  Track { length: 16 },
  Track { length: 13 },
  Track { length: 9 },
  Track {},
  Track {},
]

pub var railway = opening_scene()
pub var time = Daytime {}
pub var is_paused = false
pub var speed = 1

// A visit begins with a pass under way, and with some earlier trains already in the tapestry.
fn opening_scene() -> Railway {
  var opening = Railway(first_tracks, Timetable(6))
  while opening.timetable.count < 15 or opening.dispatcher.yard.lead.size > 22 {
    opening.settle(0.1)
    opening.run(0.1)
  }

  opening
}

pub fn toggle_pause() { @is_paused = not @is_paused }

pub fn set_speed(times: Int) { (@speed, @is_paused) = (times, false) }

pub fn set_length(siding: SidingId, length: Length) {
  controls.set_length(edit @railway, siding, length)
}

pub fn press_knob(siding: SidingId) { controls.press_knob(edit @railway, siding) }

pub fn toggle_open(siding: SidingId) { controls.toggle_open(edit @railway, siding) }

pub fn move_car(car: Car, to: Size) {
  from = @railway.dispatcher.yard.lead.find(car) else return
  if from != to { @railway.move_cars([(from, to)]) }
}

// Each car in turn is moved to a random place among those before it, so any order is as likely.
pub fn jumble() { move_each(place => Random.below(place + 1)) }

pub fn reverse() { move_each(_ => 0) }

// `new_place` is given each car's place, and both are counted from the first car that's in reach.
fn move_each(new_place: fn(Size) -> Size) {
  first = @railway.first_in_reach()
  moves = List<(Size, Size)>.filled_by(
    @railway.cars_in_reach().size,
    place => (first + place, first + new_place(place)),
  )
  if moves.any(((from, to)) => from != to) { @railway.move_cars(moves) }
}

pub fn start_over() { @railway.start_over() }

pub fn take_box() { @railway.take_box() }

pub fn hand_back() { @railway.hand_back() }

pub fn choose(siding: SidingId) { @railway.choose(siding) }

pub fn take_back() { @railway.take_back() }

pub fn request(service: Service?) { @railway.timetable.request = service }

// The trains also stand still while a person is busy with the cars.
pub fn advance(real_seconds: F32, is_held: Bool) {
  (seconds, is_running) = (real_seconds * F32(@speed), not @is_paused and not is_held)
  if is_running { @time.advance(seconds) }
  steps = (seconds / longest_step).to_int_clamped() + 1
  for _ in 0..steps {
    @railway.settle(seconds / F32(steps))
    if is_running {
      @railway.run(seconds / F32(steps))
      sound.ring_for(@railway.just_gone)
    }
  }
}
