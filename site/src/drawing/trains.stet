// Every vehicle in sight, where the railway has it.
import ../motion/map { Pose }
import ../motion/railway { PlacedCar, Railway, engine_pose }
import ../motion/targets { Pointing }
import ../rules/tracks { siding_count }
import ./shapes { Shape }
import ./sky { Sky }
import ./stock

pub fn shapes(railway: Railway, pointing: Pointing, sky: Sky) -> List<Shape> {
  var cars = railway.cars_on_lead().filter(placed => not pointing.is_carrying(placed.car))
  cars.append(railway.cars_leaving())
  for siding in 0..siding_count { cars.append(railway.cars_in(siding)) }

  var drawn = cars.map(placed => stock.car_shadow(placed.pose, sky))
  drawn.append(stock.engine(engine_pose(railway.route, railway.engine), sky))
  if railway.departure is some(leaving) {
    drawn.append(stock.engine(engine_pose(:main_line, leaving.engine), sky))
  }

  for placed in cars { drawn.append(raised(placed, map.height_at(placed.pose.at))) }
  drawn
}

// The car that a person has picked up, if there is one.
pub fn carried(railway: Railway, pointing: Pointing, sky: Sky) -> List<Shape> {
  at = pointing.carried_to else return []
  placed = railway.cars_on_lead().first_where(it => pointing.is_carrying(it.car)) else return []
  pose = Pose { at, heading: placed.pose.heading }
  [stock.car_shadow(pose, sky, height: 0.9)] + raised(PlacedCar { car: placed.car, pose }, 4)
}

// A car looks larger the higher it is.
fn raised(placed: PlacedCar, height: F32) -> List<Shape> {
  stock.car(placed).map(shape => shape.enlarged(placed.pose.at, 1 + height * 0.11))
}
