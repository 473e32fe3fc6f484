// A car as the panels show it: the number of its stop, on that stop's color.
import ../drawing/palette { color_for }
import ../rules/cars { Car }

pub view CarBadge(car: Car) {
  color = color_for(car.stop).to_srgb() * 100

  <span class="car" style.background-color="rgb({F64(color.r)}% {F64(color.g)}% {F64(color.b)}%)">
    "{car.stop}"
  </span>
}
