// The dispatcher takes a train through the planner's passes, and plans again whenever a person
// changes something.
import ./cars { Car, in_delivery_order }
import ./passes { Pass, after_pass, load, sorts }
import ./planner { plan_passes, stretch_counts }
import ./tapestry { Tapestry, adds_stripe, ends_with, reweaves_by_hand }
import ./tracks { SidingId, Track, siding_count }
import ./yard { Yard }

// What the engine should do next. It waits if the sidings can't sort the train.
pub type Order = hump | collect(SidingId) | depart | wait

pub type Dispatcher {
  pub readonly yard: Yard,
  // The tracks that were asked for. The yard's own catch up as the pass that's under way frees
  // them.
  pub readonly wanted: List<Track>,
  // The sidings for the cars that this pass has yet to hump.
  pub readonly to_hump: Pass = [],
  // The passes that haven't begun.
  pub readonly plan: List<Pass>? = some([]),
  pub readonly passes_begun: Int = 0,
  pub readonly tapestry: Tapestry = Tapestry(),
} where wanted.size == siding_count

pub fn Dispatcher.new(tracks: [Track]) -> Dispatcher {
  Dispatcher { yard: Yard(tracks), wanted: tracks }
}

pub fn Dispatcher.order(self) -> Order {
  if not @to_hump.is_empty() { return :hump }
  if @yard.sidings.find_last_where(siding => not siding.cars.is_empty()) is some(siding) {
    return :collect(siding)
  }

  plan = @plan else return :wait
  if plan.is_empty() { :depart } else { :hump }
}

// The sidings for the cars on the lead, in the pass that's under way or about to begin.
pub fn Dispatcher.switch_list(self) -> Pass {
  if @yard.is_gathered() and @plan is some(plan) and plan.first() is some(pass) {
    pass
  } else {
    @to_hump
  }
}

// The train as it will stand once the pass that's under way is over.
pub fn Dispatcher.forecast(self) -> List<Car> {
  var train = List<Car>(), pass = List<SidingId>()
  for id, siding in @yard.sidings {
    train.extend(siding.cars)
    pass.grow_by(siding.cars.size, id)
  }

  // Any car on the lead that isn't waiting for the hump has been collected already.
  after_pass(train + @yard.lead[..@to_hump.size], pass + @to_hump) + @yard.lead[@to_hump.size..]
}

// How many stretches will be left after each pass that hasn't begun.
pub fn Dispatcher.outlook(self) -> List<Int> {
  plan = @plan else return []
  stretch_counts(plan, @forecast())
}

// ## The engine's work

pub fn Dispatcher.receive(edit self, train: [Car]) {
  claim @yard.manifest == train

  // A train that arrives sorted is told to leave, with no pass made.
  claim if in_delivery_order(train) { @order() == :depart and @passes_begun == 0 }

  if not @yard.receive(train) { panic("a train arrived before the last one left") }
  (@to_hump, @passes_begun) = ([], 0)
  @plan = plan_passes(train, @wanted)
  @tapestry.weave(:arrival, train)
}

// Sends the next car down, and returns its siding. A pass begins with its first car.
pub fn Dispatcher.hump(edit self) -> SidingId {
  require @order() == :hump

  if @to_hump.is_empty() and edit @plan is some(plan) {
    @to_hump = plan.remove(0)
    @passes_begun += 1
  }

  siding = @to_hump.remove(0)
  if not @yard.hump(siding) { panic("the plan sent a car where the yard can't take it") }
  siding
}

pub fn Dispatcher.collect(edit self, siding: SidingId) {
  require @order() == :collect(siding)

  while @yard.draw_out(siding) {}
  @relay(siding)
  if @yard.is_gathered() { @tapestry.weave(:pass, @yard.lead) }
}

pub fn Dispatcher.depart(edit self) -> List<Car> {
  require @order() == :depart
  claim is_permutation(result, old @yard.manifest) and in_delivery_order(result)

  @yard.depart() else panic("the plan ended before the train was in order")
}

// ## A person's changes

pub fn Dispatcher.set_track(edit self, siding: SidingId, track: Track) {
  if @wanted[siding] == track { return }
  @wanted[siding] = track
  @relay(siding)
  @replan()
}

// Moves each car in turn from one place in the train to another. In the middle of a pass, a car
// still goes to the siding that it was given, since the sidings have room for just those cars.
pub fn Dispatcher.move_cars(edit self, moves: [(Size, Size)]) {
  for (from, to) in moves {
    @yard.move_car(from, to)
    if not @to_hump.is_empty() {
      siding = @to_hump.remove(from)
      @to_hump.insert(to, siding)
    }
  }

  if @yard.is_gathered() { @tapestry.weave(:hand, @yard.lead) }
  @replan()
}

// Brings a siding as near to what's wanted as the cars in it, and those on their way, allow.
fn Dispatcher.relay(edit self, siding: SidingId) {
  wanted = @wanted[siding]
  needed = @yard.sidings[siding].cars.size + load(@to_hump, siding)
  track = Track { length: max(wanted.length, needed), is_open: wanted.is_open or needed > 0 }
  if not @yard.lay(siding, track) { panic("a siding was laid too short for its cars") }
}

// The planner doesn't always find the shortest plan, so the old one stays if it still works and is
// no longer. That way, more room never costs a pass.
fn Dispatcher.replan(edit self) {
  train = @forecast()
  fresh = plan_passes(train, @wanted)
  if @plan is some(kept) and fresh is some(plan) and kept.size < plan.size {
    if sorts(kept, train, @wanted) { return }
  }

  @plan = fresh
}
