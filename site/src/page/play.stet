// The page's railway, and how time passes on it.
import ../motion/railway { Railway }
import ../rules/timetable { Timetable }
import ../rules/tracks { Track }

const longest_step: F32 = 1.0 / 60

const first_tracks: List<Track> = [
  Track {},
  Track { length: 14, is_open: false },
  Track { length: 11 },
  Track { length: 16 },
  Track { length: 13 },
  Track { length: 9 },
  Track {},
  Track {},
]

pub var railway = opening_scene()
pub var time: F32 = 0

// A visit begins with the first pass under way.
fn opening_scene() -> Railway {
  var opening = Railway(first_tracks, Timetable(3))
  while opening.dispatcher.passes_begun == 0 or opening.dispatcher.yard.lead.size > 22 {
    opening.run(longest_step)
  }

  opening
}

pub fn advance(seconds: F32) {
  @time += seconds
  steps = (seconds / longest_step).to_int_clamped() + 1
  for _ in 0..steps {
    @railway.lay_tracks(seconds / F32(steps))
    @railway.run(seconds / F32(steps))
  }
}
