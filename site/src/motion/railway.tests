import random
import ../rules/cars { Stop, in_delivery_order, train_for }
import ../rules/helpers as samples { opening_yard, riffled_twelve }
import ../rules/tracks { Length, siding_count }
import ./helpers { meddle, pull, railway_with, run_until }
import ./vehicles { PlacedCar, cars_in_sidings, cars_leaving, cars_on_lead }

const tick: F32 = 1.0 / 30

// ## Helpers for other modules' tests
//
// These two write a Railway's readonly fields, which only railway.stet and this file may do. So
// they can't be with the others in helpers.tests.

// Sends off a sorted train and this many empty ones at once, and lets the loom catch up.
pub fn skip_trains(edit railway: Railway, count: Int) {
  _ = railway.dispatcher.depart()
  for _ in 0..count {
    railway.dispatcher.receive([])
    _ = railway.dispatcher.depart()
  }

  railway.settle(1e7)
  railway.call_next_train()
}

// A railway at which this train is arriving, with a person in the signal box.
pub fn manned_railway(lengths: [Length], stops: [Stop]) -> Railway {
  var railway = railway_with(lengths, :sorted)
  _ = railway.dispatcher.depart()
  railway.dispatcher.receive(train_for(stops))
  railway.slides = List<F32>.filled(stops.size, 0)
  railway.take_box()
  railway
}

// ## Watching a railway

// The cars of the train that's being worked, in the order of their ids.
fn Railway.own_cars(self) -> List<PlacedCar> {
  (cars_on_lead(self) + cars_in_sidings(self)).sorted_by(it => it.car.id)
}

// Takes one step, and checks that it would look right: no car jumps, runs into another vehicle, or
// is past a buffer stop. A car that a hand has moved slides past the others to its place.
fn Railway.checked_step(edit self, is_paused: Bool = false) {
  (name, before, slides) = (copy @train_name, @own_cars(), copy @slides)
  @settle(tick)
  if not is_paused { @run(tick) }
  after = @own_cars()
  if name == @train_name {
    for id, placed in after {
      // A slide is a little longer round the outside of a curve.
      slid = (slides[id] - @slides[id]).abs() * 1.2
      expect (placed.pose.at - before[id].pose.at).length() < 1.7 + slid
    }
  }

  engine = engines(self)[0].pose
  in_place = after.filter(it => @slides[it.car.id].abs() < 0.05)
  places = (in_place + cars_leaving(self)).map(it => it.pose.at)
    + [engine.offset(0.8, 0), engine.offset(-0.8, 0)]
  for later, at in places {
    expect places[..later].all(other => (other - at).length() > 0.85)
  }

  for spur in @spurs {
    expect spur.cars.all(car => car.along + 0.5 <= spur.end + 0.001)
  }

  if @route is :siding(siding) { expect @tail() <= @spurs[siding].end + 0.001 }
  for runner in @rewind?.runners else [] {
    if runner.route is :siding(siding) {
      expect runner.mover.along + 0.5 <= @spurs[siding].end + 0.001
    }
  }
}

fn Railway.run_until_departure(edit self) -> Departure {
  name = copy @train_name
  for _ in 0..30_000 {
    @checked_step()
    if @departure is some(leaving) and leaving.name == name { return leaving }
  }

  panic("the train never left")
}

// Sees the train off, and checks that it left in order, with just the cars that it came with.
fn Railway.checked_departure(edit self) -> Departure {
  arrived = copy @dispatcher.yard.manifest
  left = @run_until_departure()
  expect in_delivery_order(left.cars) and left.cars.sorted_by(car => car.id) == arrived
  left
}

// ## Sorting trains

test "one train after another is sorted, with no collision" {
  set_time_limit(2m)
  var railway = railway_with([10, 0, 9, 0, 0, 9, 0, 8], :jumbled)
  for _ in 0..2 { expect railway.checked_departure().passes >= 2 }
}

test "a train is seen to leave in delivery order, and its passes are counted" {
  var railway = railway_with([6, 6], :backward)
  expect railway.run_until_departure().passes == 4

  // The engine leads the way to the right, so the tail is at the left.
  from_tail = cars_leaving(railway).sorted_by(it => it.pose.at.x.to_int_clamped())
  expect from_tail.size == 12 and in_delivery_order(from_tail.map(it => it.car))
}

test "the next train is made up to fit the sidings that are open" {
  var railway = railway_with([9, 8, 22], :sorted)
  railway.set_track(2, Track { length: 22, is_open: false })
  _ = railway.run_until_departure()
  expect railway.dispatcher.yard.manifest.size == 17
}

test "a sorted train stays on the main line" {
  var railway = railway_with([20, 20], :sorted)
  while railway.departure is none {
    expect railway.route == :main_line
    railway.checked_step()
  }

  expect railway.departure?.passes == 0
}

// ## Changing the sidings, and moving cars

test "a train backs off the hump if the sidings are closed as it approaches" {
  var railway = railway_with([6, 6], :jumbled)
  while railway.tail() < 8 or railway.phase != :pushing { railway.checked_step() }
  railway.set_track(0, Track { length: 6, is_open: false })
  for _ in 0..300 { railway.checked_step() }
  expect railway.phase is :standing(_) and railway.dispatcher.passes_begun == 0
}

test "a pass can be cut short after any car, and what's left of the train waits at the crest" {
  set_time_limit(2m)
  var railway = railway_with([9, 0, 9, 0, 9, 0, 0, 9], :jumbled)
  left_to_hump = each(1..36)
  run_until(edit railway, it => it.dispatcher.course.to_hump.size == left_to_hump)
  for _ in 0..left_to_hump % 9 { railway.checked_step() }
  left = copy railway.dispatcher.yard.lead
  for siding in 0..siding_count { railway.set_track(siding, Track {}) }
  while railway.phase is not :standing(_) {
    expect railway.phase != :pushing or railway.tail() < map.crest + 1
    railway.checked_step()
  }

  expect railway.dispatcher.yard.lead[36 - left_to_hump..] == left
}

test "cars that are sent to sidings which are still being laid don't outrun them" {
  var railway = railway_with([0, 0, 0, 18, 18], :jumbled)
  run_until(
    edit railway,
    it => it.dispatcher.course.to_hump.size == 30 and it.tail() > map.crest + 0.3,
  )
  for siding in [0, 7] { railway.set_track(siding, Track { length: 15 }) }
  for siding in [3, 4] { railway.set_track(siding, Track {}) }
  expect railway.dispatcher.course.to_hump.size == 30
  while railway.phase is not :standing(_) { railway.checked_step() }
}

test "tracks can be changed at any moment" (changes: [(u8, SidingId, Track); 10]) {
  set_time_limit(2m)
  var railway = railway_with([3, 3, 0, 0, 3, 3], :jumbled)
  for (ticks, siding, track) in changes {
    for _ in 0..ticks { railway.checked_step() }
    railway.set_track(siding, track)
  }

  for siding in 0..siding_count { railway.set_track(siding, Track { length: 5 }) }
  expect in_delivery_order(railway.run_until_departure().cars)
}

test "cars can be moved by hand at any moment" (moves: [(u8, u8, u8); 10]) {
  set_time_limit(2m)
  var railway = railway_with([4, 0, 4, 0, 0, 4], :jumbled)
  for (ticks, from, to) in moves {
    for _ in 0..ticks { railway.checked_step() }
    (first, count) = (railway.first_in_reach(), railway.cars_in_reach().size)
    if count == 0 { continue }
    railway.move_cars([(first + Int(from) % count, first + Int(to) % count)])
  }

  _ = railway.checked_departure()
}

test "the longest train is sorted with no collision, while both tracks and cars are changed" (
  seed: u32,
) {
  set_time_limit(2m)
  var railway = railway_with(opening_yard, :jumbled), rng = random.new(seed)
  expect railway.dispatcher.yard.manifest.size == 36
  for _ in 0..15 {
    for _ in 0..rng.below(200) { railway.checked_step() }
    meddle(edit railway, edit rng)
  }

  for siding in 0..siding_count { railway.set_track(siding, Track { length: 22 }) }
  _ = railway.checked_departure()
}

test "the cars in reach can be reversed at any moment of a pass" (ticks: [u8; 6]) {
  set_time_limit(2m)
  var railway = railway_with(opening_yard, :jumbled)
  run_until(edit railway, it => it.dispatcher.passes_begun == 1)
  for wait in ticks {
    (first, count) = (railway.first_in_reach(), railway.cars_in_reach().size)
    railway.move_cars(List<(Size, Size)>.filled_by(count, place => (first + place, first)))
    for _ in 0..=wait { railway.checked_step() }
  }
}

test "cars that are coupled to the train, but still down in the fan, are out of reach" {
  var railway = railway_with([6, 6], :jumbled)
  while railway.phase != :hauling { railway.checked_step() }
  expect railway.first_in_reach() == 6 and railway.dispatcher.yard.lead.size == 6
  while railway.phase is not :standing(_) { railway.checked_step() }
  expect railway.first_in_reach() == 0
}

test "a car that's moved by hand slides from its old place to its new one" {
  var railway = railway_with([6, 6], :jumbled)
  before = cars_on_lead(railway)
  railway.move_cars([(2, 9)])
  expect cars_on_lead(railway)[9].car == before[2].car
  expect cars_on_lead(railway)[9].pose.at.x == before[2].pose.at.x
  railway.settle(2)
  expect (cars_on_lead(railway)[9].pose.at - before[9].pose.at).length() < 0.01
}

test "a car that's moved to the crest doesn't jump as it goes over, though it's still sliding" {
  var railway = railway_with(opening_yard, :jumbled)
  run_until(
    edit railway,
    it => it.dispatcher.course.to_hump.size == 30 and it.tail() > map.crest + 0.3,
  )
  car = copy railway.dispatcher.yard.lead[29]
  railway.move_cars([(29, 0)])
  while railway.dispatcher.yard.lead.has(car) {
    railway.settle(tick)
    before = railway.own_cars()[car.id].pose.at
    railway.run(tick)
    expect (railway.own_cars()[car.id].pose.at - before).length() < 0.2
  }
}

// ## The signal box

fn Railway.run_for(edit self, seconds: Int) {
  for _ in 0..seconds * 30 { @checked_step() }
}

fn Railway.is_waiting_at_crest(self) -> Bool {
  @phase == :pushing and @engine.speed == 0 and (@tail() - 0.5 - map.crest).abs() < 0.5
}

test "a train stands until the first choice, and then a car without one waits at the crest" {
  var railway = manned_railway([0, 0, 6, 6], riffled_twelve)
  railway.run_for(60)
  expect railway.phase is :standing(_) and railway.dispatcher.passes_begun == 0
  pull(edit railway, "DCC")
  railway.take_back()
  railway.run_for(60)
  expect railway.is_waiting_at_crest() and railway.dispatcher.yard.lead[0].stop == 8
  expect railway.dispatcher.yard.sidings[2..4].map(it => it.cars.map(car => Int(car.stop)))
    == [[1], [7]]
  pull(edit railway, "DCDCDCDCDC")
  expect railway.run_until_departure().passes == 1 and railway.dispatcher.box is not none
}

test "a train on its way to the hump goes back if the box is taken, but not if a choice is" {
  var railway = manned_railway([0, 0, 6, 6], riffled_twelve)
  is_mine = each(false, true)
  if is_mine { pull(edit railway, "D") } else { railway.hand_back() }
  tail = each(1, 9, map.crest + 0.3)
  while railway.phase != :pushing or railway.tail() < tail { railway.checked_step() }
  if is_mine { railway.take_back() } else { railway.take_box() }
  railway.run_for(10)
  expect railway.dispatcher.passes_begun == 0
  expect if is_mine { railway.is_waiting_at_crest() } else { railway.phase is :standing(_) }
}

test "a choice can be taken back at the last moment, and made again at any, with no collision" {
  set_time_limit(2m)
  var railway = manned_railway([0, 0, 6, 6], riffled_twelve)
  pull(edit railway, "DC")
  last_moment = map.crest + each(0.1, 0.39)
  run_until(edit railway, it => it.dispatcher.yard.lead.size == 11)
  while railway.tail() < last_moment { railway.checked_step() }
  railway.take_back()
  for _ in 0..each(0..20) { railway.checked_step() }
  pull(edit railway, "CCCD")
  railway.run_for(3)
  expect railway.dispatcher.yard.lead.size == 7
}

// Does one thing that a person could with the signal box.
fn Railway.fiddle(edit self, edit rng: random.Rng) {
  match rng.below(10) {
    0 => @hand_back()
    1 | 2 | 3 => @take_box()
    4 | 5 => @take_back()
    6 => for _ in 0..rng.below(30) { @choose(@dispatcher.hint() else 0) }
    else => for _ in 0..rng.below(12) { @choose(rng.below(siding_count)) }
  }
}

test "whatever is pressed, cars go just where they're chosen to, and handing back sorts them" (
  seed: u32,
) {
  set_time_limit(3m)
  var rng = random.new(seed), railway = railway_with([0, 3, 4, 0, 5, 0, 0, 4], :jumbled)
  for _ in 0..120 {
    if rng.below(8) == 0 { meddle(edit railway, edit rng) } else { railway.fiddle(edit rng) }
    for _ in 0..rng.below(3) * rng.below(30) {
      (box, lead) = (copy railway.dispatcher.box, copy railway.dispatcher.yard.lead)
      railway.checked_step()
      if box is some(before) and railway.just_gone.size == 1 {
        expect railway.dispatcher.yard.sidings[before.choices[0]].cars.last() == lead[0]
      }
    }
  }

  railway.hand_back()
  for siding in 0..siding_count { railway.set_track(siding, Track { length: 9 }) }
  _ = railway.checked_departure()
}

// ## Starting over

// Starts over, and checks that no vehicle has jumped. A car may step aside, to pass the others.
fn Railway.checked_start_over(edit self) {
  (cars, engine) = (@own_cars(), engines(self)[0].pose)
  @start_over()
  expect engines(self)[0].pose == engine
  for id, placed in @own_cars() { expect (placed.pose.at - cars[id].pose.at).length() < 1.6 }
}

test "a train that's started over at any moment of a pass runs back to stand, paused or not" {
  set_time_limit(3m)
  var railway = railway_with([9, 0, 0, 12, 9, 0, 0, 22], :jumbled)
  run_until(edit railway, it => it.dispatcher.passes_begun == 1)
  for _ in 0..each(0..30) * 33 {
    railway.settle(0.05)
    railway.run(0.05)
  }

  // The sidings are taken up, but not from under their cars.
  for siding in 0..siding_count { railway.set_track(siding, Track {}) }
  is_paused = each(false, true)
  railway.checked_start_over()
  for _ in 0..120 { railway.checked_step(is_paused: is_paused) }
  expect railway.rewind is none and railway.phase is :standing(_)
  expect railway.spurs.all(spur => spur.length() < 0)
  for place, placed in railway.own_cars() {
    expect (placed.pose.at.x - 7.3 - F32(place)).abs() < 0.01 and placed.pose.at.y.abs() < 0.01
  }
}

test "cars run back out of a siding by its open end, and the last in is the first out" {
  var railway = manned_railway([0, 0, 6, 6], riffled_twelve)
  pull(edit railway, "CCCCCCDDDDDD")
  run_until(edit railway, it => it.phase is :fetching(_) and it.spurs[3].is_at_rest())
  held = railway.dispatcher.yard.sidings[2..4].map(siding => siding.cars)
  railway.checked_start_over()
  var out = List<Car>()
  while railway.rewind is not none {
    for placed in railway.own_cars() {
      if placed.pose.at.x >= map.mouth_x and placed.pose.at.y > 1 {
        siding = 2 + Int(held[1].has(placed.car))
        expect (placed.pose.at.y - map.siding_place(siding, 0).y).abs() < 0.01
      } else if not out.has(placed.car) {
        out.push(placed.car)
      }
    }

    railway.settle(0.01)
  }

  for cars in held { expect out.filter(car => cars.has(car)) == cars.reversed() }
}

test "a sorted train that's reversed and started over leaves with no pass, and the next is as asked" {
  var railway = railway_with([6, 6], :sorted)
  railway.timetable.request = :backward
  var untouched = copy railway
  run_until(edit railway, it => it.phase is :standing(_))
  railway.move_cars(List<(Size, Size)>.filled_by(12, place => (place, 0)))
  railway.run_for(1)
  railway.checked_start_over()
  left = railway.run_until_departure()
  expect left.passes == 0 and left.name == untouched.train_name
  _ = untouched.run_until_departure()
  expect railway.train_name == untouched.train_name
  expect railway.dispatcher.yard.manifest == untouched.dispatcher.yard.manifest
  expect in_delivery_order(railway.dispatcher.yard.manifest.reversed())
}

test "as one train leaves, starting over is for the one that's arriving" {
  var railway = railway_with([6, 6], :jumbled)
  _ = railway.run_until_departure()
  before = copy railway
  railway.start_over()
  expect railway.dispatcher == before.dispatcher

  railway.move_cars([(0, 7)])
  railway.checked_start_over()
  expect railway.departure == before.departure and railway.engine == before.engine
  expect railway.dispatcher.yard == before.dispatcher.yard
  while railway.phase == :arriving { railway.checked_step() }
}

test "a train that's started over on its first run up to the hump only loses its choices" {
  var railway = manned_railway([0, 0, 6, 6], riffled_twelve)
  pull(edit railway, "D")
  run_until(edit railway, it => it.phase == :pushing and it.tail() > 9)
  var taken_back = copy railway
  taken_back.take_back()
  railway.start_over()
  expect railway.dispatcher == taken_back.dispatcher
  railway.run_for(10)
  expect railway.is_waiting_at_crest()
}

test "whatever is pressed while a train runs back, nothing jumps, and it's then sorted" (
  seed: u32,
) {
  set_time_limit(3m)
  var rng = random.new(seed), railway = railway_with([0, 3, 4, 0, 5, 0, 0, 4], :jumbled)
  for _ in 0..4 {
    railway.hand_back()
    for _ in 0..rng.below(700) { railway.checked_step() }
    railway.checked_start_over()
    for _ in 0..8 {
      match rng.below(5) {
        0 => railway.checked_start_over()
        1 => railway.fiddle(edit rng)
        else => meddle(edit railway, edit rng)
      }

      for _ in 0..rng.below(12) { railway.checked_step(is_paused: rng.below(2) == 0) }
    }
  }

  railway.hand_back()
  for siding in 0..siding_count { railway.set_track(siding, Track { length: 9 }) }
  _ = railway.checked_departure()
}
