// The signal box, where a person throws the switches in the planner's place.
//
// The dispatcher still has a siding for every car, and a plan for after. Those begin with the
// person's choices, and the rest are the hints. So all that's forecast is what the hints would
// give.
part of dispatcher

// The sidings for the cars on the lead, and the passes that would come after theirs.
pub data Scheme { pass: Pass, later: List<Pass>? }

pub data SignalBox {
  // The sidings that were chosen for the next cars to go over.
  choices: Pass = [],
  // The planner's own scheme, if a choice in this pass has differed from it.
  forsaken: Scheme? = none,
  // Whether such a choice's car has gone over, so that it can't be taken back.
  has_strayed: Bool = false,
}

// Why a choice can't be made. The first four are so for every siding.
pub type Refusal = sorted | unsortable | collecting | all_chosen | absent | closed | full

// ## What the box shows

pub fn Dispatcher.choices(self) -> Pass { @box?.choices else [] }

// The cars that have yet to be chosen for in this pass.
pub fn Dispatcher.unchosen(self) -> [Car] { @yard.lead[@choices().size..@switch_list().size] }

// The siding that the planner would choose next.
pub fn Dispatcher.hint(self) -> SidingId? { @switch_list().get(@choices().size) }

// How many more cars may be chosen for a siding.
pub fn Dispatcher.spare_room(self, siding: SidingId) -> Int {
  rooms_left(@wanted, @yard)[siding] - load(@choices(), siding)
}

// The car that was last sent to a siding, or chosen for it.
pub fn Dispatcher.last_car_for(self, siding: SidingId) -> Car? {
  if @choices().find_last_where(to => to == siding) is some(place) { return @yard.lead[place] }
  @yard.sidings[siding].cars.last()
}

pub fn Dispatcher.refusal(self, siding: SidingId) -> Refusal? {
  match @order() {
    :depart => :sorted
    :wait => :unsortable
    :collect(_) => :collecting
    else => if @hint() is none { :all_chosen } else { @siding_refusal(siding) }
  }
}

fn Dispatcher.siding_refusal(self, siding: SidingId) -> Refusal? {
  if @wanted[siding].length == 0 { return :absent }
  if not @wanted[siding].is_open { return :closed }
  if @spare_room(siding) == 0 { :full } else { none }
}

// ## Working the box

pub fn Dispatcher.take_box(edit self) {
  if @box is none { @box = SignalBox {} }
}

pub fn Dispatcher.hand_back(edit self) { _ = @vacate_box() }

// Gives a siding to the first car that has none, unless that's refused.
pub fn Dispatcher.choose(edit self, siding: SidingId) {
  if @refusal(siding) is not none { return }
  is_hinted = @hint() == siding
  var box = @box.take() else return
  box.choices.push(siding)
  if not is_hinted { @steer(edit box) }
  @box = box
}

pub fn Dispatcher.take_back(edit self) {
  if @choices().is_empty() { return }
  var box = @box.take() else never
  _ = box.choices.pop()
  @steer(edit box)
  @box = box
}

// The first choice has been carried out.
fn SignalBox.advance(edit self) {
  siding = @choices.remove(0)
  if edit @forsaken is some(planned) and planned.pass.remove(0) != siding { @has_strayed = true }
}

// Leaves the planner in charge, as if no choice were waiting, and returns the box without them.
fn Dispatcher.vacate_box(edit self) -> SignalBox? {
  var box = try @box.take()
  if not box.choices.is_empty() {
    box.choices.clear()
    @steer(edit box)
  }

  box
}

// ## Keeping the hints up to date

fn Dispatcher.scheme(self) -> Scheme {
  if @yard.is_gathered() and @plan is some(plan) and plan.first() is some(pass) {
    Scheme { pass, later: plan[1..] }
  } else {
    Scheme { pass: @to_hump, later: @plan }
  }
}

fn Dispatcher.follow(edit self, scheme: Scheme) {
  if @yard.is_gathered() {
    @plan = [scheme.pass] + (scheme.later else never)
  } else {
    (@to_hump, @plan) = (scheme.pass, scheme.later)
  }
}

// Makes the pass begin with the box's choices, and go on as the planner would after those.
fn Dispatcher.steer(edit self, edit box: SignalBox) {
  current = @scheme()
  if current.pass.is_empty() { return }
  planned = box.forsaken.take() else current
  if not box.has_strayed and planned.pass.starts_with(box.choices) {
    @follow(planned)
    return
  }

  box.forsaken = planned
  held = @yard.sidings.map(siding => siding.cars)
  pass = steered(planned.pass, box.choices, @yard.lead, held, rooms_left(@wanted, @yard))
  if pass == current.pass { return }
  var next = Scheme { pass, later: planned.later }
  replan(edit next.later, forecast_for(@yard, pass), @wanted)
  @follow(next)
}
