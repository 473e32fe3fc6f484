// What a pass over the hump does to a train, and what makes a plan of passes a good one.
import ./cars { Car, in_delivery_order, is_deliverable }
import ./tracks { SidingId, Track, rooms_of, siding_count }

must only panic explicitly

// The siding that each car is switched to, from the train's tail to its engine.
pub type Pass = List<SidingId>

// The cars that roll into one siding, as the train goes over the hump a car at a time.
pub spec fn rolled_into<T: Exact>(siding: Int, train: [T], pass: [SidingId]) -> [T] {
  if train.size == 0 or pass.size == 0 { return [] }
  rest = rolled_into(siding, train[1..], pass[1..])
  if pass[0] == siding { [train[0]] + rest } else { rest }
}

// The engine collects the last siding first, so the first siding's cars end up at the tail.
pub spec fn pulled_back<T: Exact>(train: [T], pass: [SidingId]) -> [T] {
  range_list(0, siding_count).flat_map(siding => rolled_into(siding, train, pass))
}

// The train once it's been pulled back together. Cars that share a siding keep their order.
pub fn after_pass<T: Copy>(train: [T], pass: [SidingId]) -> List<T> {
  require pass.size == train.size
  claim identical(result, pulled_back(train, pass))

  var gathered = List<T>()
  for siding in 0..siding_count { gathered.append(cars_for(siding, train, pass)) }
  gathered
}

pub fn cars_for<T: Copy>(siding: Int, train: [T], pass: [SidingId]) -> List<T> {
  require pass.size == train.size
  claim identical(result, rolled_into(siding, train, pass))

  var cars = List<T>()
  for place, car in train {
    if pass[place] == siding { cars.push(car) }
  }

  cars
}

pub fn load(pass: [SidingId], siding: Int) -> Int { pass.count(to => to == siding) }

spec fn has_room(pass: [SidingId], tracks: [Track]) -> Bool {
  every siding, track in tracks {
    pass.count(to => to == siding) <= if track.is_open { track.length } else { 0 }
  }
}

pub spec fn is_within(pass: [SidingId], rooms: [Size]) -> Bool {
  every siding, room in rooms { pass.count(to => to == siding) <= room }
}

pub fn fits(pass: [SidingId], rooms: [Size]) -> Bool {
  claim result == is_within(pass, rooms)

  for siding, room in rooms {
    if load(pass, siding) > room { return false }
  }

  true
}

// Whether these passes leave the train in order, without overfilling a siding on the way, or going
// on once it's sorted.
pub spec fn is_good_plan(plan: [Pass], train: [Car], tracks: [Track]) -> Bool {
  if plan.size == 0 { return is_deliverable(train) }
  plan[0].size == train.size
    and not is_deliverable(train)
    and has_room(plan[0], tracks)
    and is_good_plan(plan[1..], pulled_back(train, plan[0]), tracks)
}

pub fn sorts(plan: [Pass], train: [Car], tracks: [Track]) -> Bool {
  claim result == is_good_plan(plan, train, tracks)

  pass = plan.first() else return in_delivery_order(train)
  pass.size == train.size
    and not in_delivery_order(train)
    and fits(pass, rooms_of(tracks))
    and sorts(plan[1..], after_pass(train, pass), tracks)
}

expect after_pass(['a', 'b', 'c', 'd'], [5, 0, 5, 2]) == ['b', 'd', 'a', 'c']
