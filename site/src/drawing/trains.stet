// Every vehicle in sight, where the railway has it.
import ../motion/map { Pose }
import ../motion/railway { Railway }
import ../motion/targets { Pointing }
import ../motion/vehicles { PlacedCar, cars_in_sidings, cars_leaving, cars_on_lead, engines }
import ./shapes { Shape }
import ./sky { Sky }
import ./stock

pub fn shadows(railway: Railway, pointing: Pointing, sky: Sky) -> List<Shape> {
  cars_on_rails(railway, pointing).map(placed => stock.car_shadow(placed.pose, sky))
    + engines(railway).map(engine => stock.engine_shadow(engine.pose, sky))
}

pub fn vehicles(railway: Railway, pointing: Pointing) -> List<Shape> {
  engines(railway).flat_map(engine => stock.engine(engine.pose))
    + cars_on_rails(railway, pointing)
      .flat_map(placed => raised(placed, map.height_at(placed.pose.at)))
}

fn cars_on_rails(railway: Railway, pointing: Pointing) -> List<PlacedCar> {
  cars_on_lead(railway).filter(placed => not pointing.is_carrying(placed.car))
    + cars_in_sidings(railway)
    + cars_leaving(railway)
}

// The car that a person has picked up, if there is one.
pub fn carried(railway: Railway, pointing: Pointing, sky: Sky) -> List<Shape> {
  at = pointing.carried_to else return []
  placed = cars_on_lead(railway).first_where(it => pointing.is_carrying(it.car)) else return []
  pose = Pose { at, heading: placed.pose.heading }
  [stock.car_shadow(pose, sky, height: 0.9)] + raised(PlacedCar { car: placed.car, pose }, 4)
}

// A car looks larger the higher it is.
fn raised(placed: PlacedCar, height: F32) -> List<Shape> {
  stock.car(placed).map(shape => shape.enlarged(placed.pose.at, 1 + height * 0.11))
}
