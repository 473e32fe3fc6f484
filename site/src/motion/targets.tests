import ./helpers { railway_with, run_until }

test "the pointer can't take a car that's down in the fan, or put one there" {
  var railway = railway_with([6, 6], :jumbled)
  run_until(edit railway, it => it.phase == :hauling and it.first_in_reach() > 0)
  run_until(edit railway, it => it.dispatcher.yard.is_gathered() and it.first_in_reach() == 4)
  for place, placed in cars_on_lead(railway) {
    expect (target_near(railway, placed.pose.at, 0.3) == :car(placed.car)) == (place >= 4)
    expect place_toward(railway, placed.pose.at) == max(place, 4)
  }
}

test "the pointer can't take a car that's running back, until the train is home" {
  var railway = railway_with([6, 6], :jumbled)
  run_until(edit railway, it => it.phase is :fetching(_))
  railway.start_over()
  for is_home in [false, true] {
    for placed in cars_on_lead(railway) {
      expect (target_near(railway, placed.pose.at, 0.3) == :car(placed.car)) == is_home
    }

    for _ in 0..80 { railway.settle(0.05) }
  }
}
