import ./cars { Stop, train_for }
import ./helpers { tracks_of }
import ./tracks { Length }

fn yard_with(lengths: [Length], stops: [Stop]) -> Yard {
  var yard = Yard(tracks_of(lengths))
  expect yard.receive(train_for(stops))
  yard
}

fn stops_of(train: [Car]) -> List<Int> { train.map(car => Int(car.stop)) }

test "cars come out of a siding from its open end" {
  var yard = yard_with([3], [5, 2, 9])
  for _ in 0..3 { expect yard.hump(0) }
  expect yard.draw_out(0)
  expect stops_of(yard.lead) == [9]
  expect stops_of(yard.sidings[0].cars) == [5, 2]
}

test "a siding that's full, closed or not laid takes no car" {
  var yard = yard_with([1, 4], [3, 2, 1])
  expect yard.lay(1, Track { length: 4, is_open: false })
  expect yard.hump(0)
  for id in 0..3 { expect not yard.hump(id) }
}

test "a siding can't be shortened or closed under its cars" {
  var yard = yard_with([4], [3, 2, 1])
  expect yard.hump(0) and yard.hump(0)
  expect not yard.lay(0, Track { length: 1 })
  expect not yard.lay(0, Track { length: 4, is_open: false })
  expect yard.lay(0, Track { length: 2 })
}

test "a train leaves only when it's whole and in order" {
  var yard = yard_with([2, 2], [7, 3])
  expect yard.depart() is none
  expect yard.hump(1)
  expect yard.depart() is none
  expect not yard.receive(train_for([1]))
  expect yard.hump(0) and yard.draw_out(1) and yard.draw_out(0)
  expect yard.depart() == [Car { id: 1, stop: 3 }, Car { id: 0, stop: 7 }]
  expect yard.is_empty()
}

test "a train that arrives sorted isn't humped, and can leave at once" {
  var yard = yard_with([5, 5], [1, 2, 2, 8])
  expect not yard.hump(0)
  expect yard.depart() == train_for([1, 2, 2, 8])
}

test "a train is put back as it arrived, but not while a car is in a siding" {
  var yard = yard_with([2], [3, 1, 2])
  yard.move_car(0, 1)
  expect yard.hump(0) and not yard.restore_order() and stops_of(yard.lead) == [3, 2]
  expect yard.draw_out(0) and yard.restore_order() and stops_of(yard.lead) == [3, 1, 2]
}

test "a car that's moved by hand leaves the others in their order" {
  var yard = yard_with([], [4, 1, 2, 3, 5])
  yard.move_car(0, 3)
  expect stops_of(yard.lead) == [1, 2, 3, 4, 5]
}
