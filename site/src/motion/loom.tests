import ../rules/timetable { Service }
import ./helpers { railway_with, run_until }

test "the loom has finished each stripe, and begun no more, by the time that the train sets off" {
  var railway = railway_with([4, 4, 4], each(Service.all))
  for _ in 0..6 {
    run_until(edit railway, it => it.phase is :standing(seconds) and seconds > 3)
    stripe_count = F64(railway.dispatcher.tapestry.stripes.size)
    expect railway.loom.woven == stripe_count and (railway.loom.wound - stripe_count).abs() < 0.01
    run_until(edit railway, it => it.phase is not :standing(_))
  }
}
