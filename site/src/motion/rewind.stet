// A train that's been started over, as it's seen running back to the lead. The yard has its cars
// there already. They come out by the way that they went in, in single file behind the engine.
import ../rules/cars { Car }
import ../rules/tracks { SidingId }
import ../rules/yard { Yard }
import ./map { Route }
import ./mover { Mover }
import ./spur { Spur }

const top_speed: F32 = 40
const power: F32 = 80

pub data Runner { car: Car, route: Route, mover: Mover }

// The first of the `runners` is next to the engine.
pub type Rewind { pub readonly engine: Mover, pub readonly runners: List<Runner> }

// The coupled cars go first, and then those in the sidings, from the one that's nearest the hump.
pub fn Rewind.new(yard: Yard, spurs: [Spur], route: Route, engine: F32) -> Rewind {
  var coupled = List<Runner>(), loose = List<Runner>()
  for rank, car in yard.lead.reversed() {
    coupled.push(Runner { car, route, mover: Mover { along: behind(engine, rank) } })
  }

  for spur in spurs {
    for place, car in yard.sidings[spur.id].cars {
      mover = Mover { along: spur.cars[place].along }
      loose.push(Runner { car, route: :siding(spur.id), mover })
    }
  }

  loose.sort_with((a, b) => a.mover.along < b.mover.along)
  Rewind { engine: Mover { along: engine }, runners: coupled + loose }
}

// The middle of a coupled car that has this many others between it and the engine.
fn behind(engine: F32, rank: Int) -> F32 { engine + F32(rank) + 0.5 }

// Returns true once the engine is at `home`, with every car coupled up behind it.
pub fn Rewind.run_back(edit self, home: F32, seconds: F32) -> Bool {
  var is_home = @engine.drive_to(home, top_speed, power, seconds), limit = behind(@engine.along, 0)
  for rank, edit runner in @runners {
    from = copy runner.mover.along
    if not runner.mover.drive_to(behind(home, rank), top_speed, power, seconds) { is_home = false }

    // A car stays where it is until all of those before it have drawn ahead.
    runner.mover.along = max(runner.mover.along, min(from, limit))
    limit = max(limit, runner.mover.along) + 1
  }

  is_home
}

// How many cars are between this one and the engine.
pub fn Rewind.rank_of(self, car: Car) -> Size {
  @runners.find_where(runner => runner.car == car) else panic("a train keeps its cars")
}

pub fn Rewind.is_leaving(self, siding: SidingId) -> Bool {
  @runners.any(it => it.route == :siding(siding) and it.mover.along + 0.5 > map.first_switch)
}
