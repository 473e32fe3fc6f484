// What the tests of several modules share. `manned_railway` and `skip_trains` are in railway.tests,
// since they write fields that are readonly here.
import random { Rng }
import ../rules/helpers { sidings_named, tracks_of }
import ../rules/timetable { Service, Timetable }
import ../rules/tracks { Length, Track, longest_siding, siding_count }
import ./railway { Railway }

// A railway whose first train is of this kind.
pub fn railway_with(lengths: [Length], service: Service) -> Railway {
  var timetable = Timetable(1)
  timetable.request = service
  Railway(tracks_of(lengths), timetable)
}

// Pulls the levers with these letters, none of which is refused.
pub fn pull(edit railway: Railway, letters: Str) {
  for siding in sidings_named(letters) {
    expect railway.dispatcher.refusal(siding) is none
    railway.choose(siding)
  }
}

pub fn run_until(edit railway: Railway, is_done: fn(Railway) -> Bool) {
  while not is_done(railway) {
    railway.settle(0.05)
    railway.run(0.05)
  }
}

// Does one thing that a person could: closes a siding, sets its length, or moves a car in reach.
pub fn meddle(edit railway: Railway, edit rng: Rng) {
  siding = rng.below(siding_count)
  (first, count) = (railway.first_in_reach(), railway.cars_in_reach().size)
  match rng.below(5) {
    0 => railway.set_track(siding, Track { ..railway.dispatcher.wanted[siding], is_open: false })
    1 | 2 => railway.set_track(siding, Track { length: rng.between(0, longest_siding) })
    else => if count > 0 {
      railway.move_cars([(first + rng.below(count), first + rng.below(count))])
    }
  }
}
