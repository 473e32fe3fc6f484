// Every vehicle in sight, where the railway has it.
import ../motion/railway { Railway, engine_pose }
import ../rules/tracks { siding_count }
import ./shapes { Shape }
import ./sky { Sky }
import ./stock

pub fn shapes(railway: Railway, sky: Sky) -> List<Shape> {
  var cars = railway.cars_on_lead() + railway.cars_leaving()
  for siding in 0..siding_count { cars.append(railway.cars_in(siding)) }

  var drawn = cars.map(placed => stock.car_shadow(placed.pose, sky))
  drawn.append(stock.engine(engine_pose(railway.route, railway.engine), sky))
  if railway.departure is some(leaving) {
    drawn.append(stock.engine(engine_pose(:main_line, leaving.engine), sky))
  }

  for placed in cars { drawn.append(stock.car(placed)) }
  drawn
}
