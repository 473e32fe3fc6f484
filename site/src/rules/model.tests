// Follows the dispatcher with a plain model of the yard and the tapestry, on trains of the page's
// size, while a person changes things at any moment, without pausing.
import random { Rng }
import ./cars { Car, Stop, longest_train, stop_count, train_for }
import ./dispatcher { Dispatcher }
import ./helpers { opening_yard, tracks_of }
import ./tapestry { Cause }
import ./tracks { SidingId, Track, longest_siding, siding_count }

// All but `dispatcher` is the model. It's only told which siding each car rolls into.
type Watch {
  dispatcher: Dispatcher,
  wanted: List<Track>,
  arrived: List<Car> = [],
  has_made_pass: Bool = false,
  lead: List<Car> = [],
  sidings: List<List<Car>> = List.filled(siding_count, []),
  stripes: List<(Cause, List<Car>)> = [],
}

fn Watch.new(tracks: [Track]) -> Watch { Watch { dispatcher: Dispatcher(tracks), wanted: tracks } }

fn Watch.is_between_passes(self) -> Bool { @sidings.all(cars => cars.is_empty()) }

fn room_of(track: Track) -> Int {
  if track.is_open { track.length } else { 0 }
}

fn Watch.compare(self) {
  yard = @dispatcher.yard
  expect yard.lead == @lead and yard.sidings.map(siding => siding.cars) == @sidings
  for id, siding in yard.sidings { expect @sidings[id].size <= room_of(siding.track) }
  expect @dispatcher.tapestry.stripes.map(stripe => (stripe.cause, stripe.cars))
    == @stripes[max(@stripes.size - 90, 0)..]
  if not @is_between_passes() { return }

  expect yard.sidings.map(siding => siding.track) == @wanted
  (stops, rooms) = (@lead.map(car => car.stop), @wanted.map(room_of))
  has_room = rooms.count(room => room > 0) >= 2 and rooms.sum() >= @lead.size
  expect @dispatcher.order()
    == if stops == stops.sorted() { :depart } else if has_room { :hump } else { :wait }
}

fn Watch.receive(edit self, train: [Car]) {
  @dispatcher.receive(train)
  (@arrived, @lead, @has_made_pass) = (train, train, false)
  @stripes.push((:arrival, train))
  @compare()
}

// Carries out one order, unless it's to wait or to depart. No work changes the forecast for a pass.
fn Watch.work(edit self) -> Bool {
  (was_between_passes, forecast) = (@is_between_passes(), @dispatcher.forecast())
  match @dispatcher.order() {
    :hump => {
      siding = @dispatcher.hump()
      expect @sidings[siding].size < room_of(@wanted[siding])
      @sidings[siding].push(@lead.remove(0))
      @has_made_pass = true
    }
    :collect(siding) => {
      @dispatcher.collect(siding)
      @lead = replace(edit @sidings[siding], []) + @lead
    }
    :hold | :depart | :wait => return false
  }

  expect was_between_passes or @dispatcher.forecast() == forecast
  if @is_between_passes() {
    expect @lead == forecast
    @stripes.push((:pass, @lead))
  }

  @compare()
  true
}

fn Watch.set_track(edit self, siding: SidingId, track: Track) {
  (passes_left, routed) = (@dispatcher.course.plan?.size, copy @dispatcher.course.to_hump)
  is_roomier = room_of(track) >= room_of(@wanted[siding])
  @dispatcher.set_track(siding, track)
  @dispatcher.confirm_changes()
  @wanted[siding] = track
  if is_roomier and passes_left is some(before) {
    expect @dispatcher.course.plan is some(plan) and plan.size <= before
  }

  @compare_routing(routed)
  @compare()
}

// A pass goes on as it was routed if it can, or else by other routes, or else not at all.
fn Watch.compare_routing(self, routed: [SidingId]) {
  spare = List.filled_by(siding_count, id => max(room_of(@wanted[id]) - @sidings[id].size, 0))
  if routed.all(id => routed.count(other => other == id) <= spare[id]) {
    expect @dispatcher.course.to_hump == routed
  } else if spare.sum() >= @lead.size {
    expect @dispatcher.course.to_hump.size == @lead.size and not @dispatcher.is_cut_short
  } else {
    expect @dispatcher.is_cut_short and @dispatcher.order() is :collect(_)
    expect @dispatcher.forecast() == @sidings.flat_map(cars => cars) + @lead
  }
}

// The siding for each car that the pass has yet to hump, in the order of their ids.
fn Watch.routes(self) -> List<(Size, SidingId)> {
  to_hump = @dispatcher.course.to_hump
  List.filled_by(to_hump.size, place => (@lead[place].id, to_hump[place])).sorted()
}

fn Watch.move_cars(edit self, moves: [(Size, Size)]) {
  routes = @routes()
  @dispatcher.move_cars(moves)
  for (from, to) in moves {
    car = @lead.remove(from)
    @lead.insert(to, car)
  }

  expect @routes() == routes
  if @is_between_passes() {
    if @stripes.last()?.0 == :hand { _ = @stripes.pop() }
    if @stripes.last()?.1 != @lead { @stripes.push((:hand, @lead)) }
  }

  @compare()
}

fn Watch.start_over(edit self) {
  @dispatcher.start_over()
  if @has_made_pass or @lead != @arrived { @stripes.push((:arrival, @arrived)) }
  (@lead, @sidings, @has_made_pass) = (@arrived, List.filled(siding_count, []), false)
  expect @dispatcher.passes_begun == 0
  @compare()
}

// Left alone, a train takes just the passes that were foretold.
fn Watch.see_off(edit self, arrived: [Car]) {
  plan = @dispatcher.course.plan else panic("the sidings have room")
  passes = @dispatcher.passes_begun + plan.size
  while @work() {}
  expect @dispatcher.passes_begun == passes and @dispatcher.depart() == @lead
  expect @lead.sorted_by(car => car.id) == arrived
  expect @lead.map(car => car.stop) == arrived.map(car => car.stop).sorted()
}

fn Watch.meddle(edit self, edit rng: Rng) {
  siding = rng.below(siding_count)
  Track { length, is_open } = @wanted[siding]
  match rng.below(5) {
    0 => @set_track(siding, Track { length, is_open: not is_open })
    1 => @set_track(siding, Track { length: min(length + 1, longest_siding) })
    2 => @set_track(siding, Track { length: rng.between(0, longest_siding) })
    else => if not @lead.is_empty() {
      size = @lead.size
      @move_cars(List.filled_by(rng.between(1, 3), _ => (rng.below(size), rng.below(size))))
    }
  }
}

// Works on to just before a pass, to a car on the hump, or to a siding that's yet to be collected.
fn Watch.work_awhile(edit self, edit rng: Rng) {
  match rng.below(4) {
    0 => while not @is_between_passes() { _ = @work() }
    1 => while @work() and not @dispatcher.course.to_hump.is_empty() {}
    else => for _ in 0..rng.below(4) { _ = @work() }
  }
}

test "the longest trains agree with the model, whenever a person meddles" (seed: u32) {
  set_time_limit(2m)
  var rng = random.new(seed), watch = Watch(tracks_of(opening_yard))
  for last_stop in [stop_count, 7] {
    train = train_for(List<Stop>.filled_by(longest_train, _ => rng.between(1, last_stop)))
    watch.receive(train)
    for _ in 0..12 {
      watch.work_awhile(edit rng)
      watch.meddle(edit rng)
      if rng.below(6) == 0 { watch.start_over() }
    }

    for siding in [3, 4] { watch.set_track(siding, Track { length: 18 }) }
    watch.see_off(train)
  }
}

test "a pass weaves one stripe, though its cars are reversed and its sidings closed partway" {
  train = train_for(List<Stop>.filled_by(longest_train, place => 1 + place * 7 % stop_count))
  var watch = Watch(tracks_of(opening_yard))
  watch.receive(train)

  // A pass is 36 cars over the hump, and then four sidings to collect.
  for _ in 0..each(1..longest_train + 4) { expect watch.work() }
  watch.move_cars(List.filled_by(watch.lead.size, place => (place, 0)))
  for siding in 2..6 { watch.set_track(siding, Track { is_open: false }) }
  while watch.work() {}
  expect watch.dispatcher.tapestry.stripes.map(stripe => stripe.cause) == [:arrival, :pass]
  expect watch.dispatcher.order() == :wait
}

test "a train that takes more passes than the tapestry keeps still leaves in order" {
  set_time_limit(2m)
  train = train_for(List<Stop>.filled_by(23, place => 23 - place))
  var watch = Watch(tracks_of([1, 22]))
  watch.receive(train)
  while watch.stripes.size < 100 {
    while watch.work() and not watch.is_between_passes() {}
    watch.move_cars([(0, 22), (3, 11)])
  }

  watch.see_off(train)
}
