// Where each vehicle is on the ground.
import shading { sign, smoothstep }
import ../rules/cars { Car }
import ./map { Pose, Route }
import ./mover { Mover }
import ./railway { Railway }

const engine_length: F32 = 2.6
pub const chimney_ahead: F32 = -0.95

pub data PlacedCar { car: Car, pose: Pose }

// An engine's pose heads toward its train, so its front is behind.
pub data PlacedEngine { pose: Pose, speed: F32 }

// The working engine, and the one that's leaving.
pub fn engines(railway: Railway) -> List<PlacedEngine> {
  working = placed_engine(railway.route, railway.rewind?.engine else railway.engine)
  leaving = railway.departure else return [working]
  [working, placed_engine(:main_line, leaving.engine)]
}

fn placed_engine(route: Route, engine: Mover) -> PlacedEngine {
  PlacedEngine {
    pose: route.vehicle_pose(engine.along - engine_length / 2, engine_length),
    speed: engine.speed,
  }
}

// How far along its route the middle of a car is, if it's at this place in a train of this size.
fn car_along(engine: Mover, place: Int, size: Int) -> F32 { engine.along + F32(size - place) - 0.5 }

// Where a car that's at this place in the working train belongs.
pub fn pose_of_place(railway: Railway, place: Int) -> Pose {
  railway.route.vehicle_pose(car_along(railway.engine, place, railway.dispatcher.yard.lead.size))
}

// A car that belongs this far along a route, and may still be sliding there. One with a long way to
// slide steps off the rails, to pass the others.
fn placed_car(railway: Railway, car: Car, route: Route, along: F32) -> PlacedCar {
  slide = railway.slides[car.id]
  aside = sign(slide) * smoothstep(0.9, 2.5, slide.abs()) * 0.75
  PlacedCar { car, pose: route.vehicle_pose(along + slide).moved(0, right: aside) }
}

pub fn cars_on_lead(railway: Railway) -> List<PlacedCar> {
  lead = railway.dispatcher.yard.lead
  if railway.rewind is some(rewind) {
    runners = lead.map(car => rewind.runners[rewind.rank_of(car)])
    return runners.map(it => placed_car(railway, it.car, it.route, it.mover.along))
  }

  List.filled_by(
    lead.size,
    place => placed_car(
      railway,
      lead[place],
      railway.route,
      car_along(railway.engine, place, lead.size),
    ),
  )
}

pub fn cars_in_sidings(railway: Railway) -> List<PlacedCar> {
  var placed = List<PlacedCar>()
  for spur in railway.spurs {
    for place, car in railway.dispatcher.yard.sidings[spur.id].cars {
      placed.push(placed_car(railway, car, :siding(spur.id), spur.cars[place].along))
    }
  }

  placed
}

pub fn cars_leaving(railway: Railway) -> List<PlacedCar> {
  leaving = railway.departure else return []
  List.filled_by(leaving.cars.size, place => PlacedCar {
    car: leaving.cars[place],
    pose: Route.main_line.vehicle_pose(car_along(leaving.engine, place, leaving.cars.size)),
  })
}
