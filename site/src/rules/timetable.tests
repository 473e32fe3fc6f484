import ./cars { in_delivery_order }
import ./stretches { find_stretches }

fn requested(service: Service, seed: Int = 1) -> List<Car> {
  var timetable = Timetable(seed)
  timetable.request = service
  timetable.next(99).cars
}

test "each kind of train is what it says" (seed: u16) {
  expect in_delivery_order(requested(:sorted, seed))
  expect in_delivery_order(requested(:backward, seed).reversed())
  expect 2 <= find_stretches(requested(:interleaved, seed)).size <= 4
  expect Set.of(requested(:few_stops, seed).map(car => car.stop)).size == 7
  expect Set.of(requested(:jumbled, seed).map(car => car.stop)).size == stop_count
}

test "a train is made up to fit the sidings" (room: u8) {
  var timetable = Timetable(1)
  for _ in roster {
    expect timetable.next(room).cars.size == Int(room).clamp(12, 36)
  }
}

test "a request is for one train only" {
  var timetable = Timetable(1)
  timetable.request = :sorted
  expect in_delivery_order(timetable.next(36).cars)
  expect not in_delivery_order(timetable.next(36).cars)
}
