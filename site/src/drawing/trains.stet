// Every vehicle in sight, where the railway has it.
import ../motion/map { Pose }
import ../motion/railway { PlacedCar, Railway }
import ../motion/targets { Pointing }
import ./shapes { Shape }
import ./sky { Sky }
import ./stock

pub fn shadows(railway: Railway, pointing: Pointing, sky: Sky) -> List<Shape> {
  cars_on_rails(railway, pointing).map(placed => stock.car_shadow(placed.pose, sky))
    + railway.engines().map(engine => stock.engine_shadow(engine, sky))
}

pub fn vehicles(railway: Railway, pointing: Pointing) -> List<Shape> {
  railway.engines().flat_map(stock.engine) + cars_on_rails(railway, pointing)
    .flat_map(placed => raised(placed, map.height_at(placed.pose.at)))
}

fn cars_on_rails(railway: Railway, pointing: Pointing) -> List<PlacedCar> {
  railway.cars_on_lead().filter(placed => not pointing.is_carrying(placed.car))
    + railway.other_cars()
}

// The car that a person has picked up, if there is one.
pub fn carried(railway: Railway, pointing: Pointing, sky: Sky) -> List<Shape> {
  at = pointing.carried_to else return []
  placed = railway.cars_on_lead().first_where(it => pointing.is_carrying(it.car)) else return []
  pose = Pose { at, heading: placed.pose.heading }
  [stock.car_shadow(pose, sky, height: 0.9)] + raised(PlacedCar { car: placed.car, pose }, 4)
}

// A car looks larger the higher it is.
fn raised(placed: PlacedCar, height: F32) -> List<Shape> {
  stock.car(placed).map(shape => shape.enlarged(placed.pose.at, 1 + height * 0.11))
}
