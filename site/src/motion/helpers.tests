import ../rules/helpers { tracks_of }
import ../rules/timetable { Service, Timetable }
import ../rules/tracks { Length }
import ./railway { Railway }

// A railway whose first train is of this kind.
pub fn railway_with(lengths: [Length], service: Service) -> Railway {
  var timetable = Timetable(1)
  timetable.request = service
  Railway(tracks_of(lengths), timetable)
}

pub fn run_until(edit railway: Railway, is_done: fn(Railway) -> Bool) {
  while not is_done(railway) {
    railway.settle(0.05)
    railway.run(0.05)
  }
}
