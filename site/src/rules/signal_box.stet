// The signal box, where a person throws the switches in the planner's place.
//
// The dispatcher still has a siding for every car, and a plan for after. Those begin with the
// person's choices, and the rest are the hints. So the forecast is what the hints would give.
part of dispatcher

// The sidings for the cars on the lead, and the passes that would come after theirs.
pub data Scheme { pass: Pass, later: List<Pass>? }

// The waiting choices, and the scheme that began with them, which may have been the planner's own.
pub data Attempt { choices: Pass, scheme: Scheme, is_planned: Bool }

pub data SignalBox {
  // The sidings that were chosen for the next cars to go over.
  choices: Pass = [],
  // The planner's own scheme, if a choice in this pass has differed from it.
  forsaken: Scheme? = none,
  // Whether such a choice's car has gone over, so that it can't be taken back.
  has_strayed: Bool = false,
  // How things stood before each change to the sidings, since the trains last moved and a person
  // last chose, took back or moved a car.
  earlier: List<Attempt> = [],
}

// Why a choice can't be made. The first four are so for every siding.
pub type Refusal = sorted | unsortable | collecting | all_chosen | absent | closed | full

// ## What the box shows

pub fn Dispatcher.choices(self) -> Pass { @box?.choices else [] }

// The cars that have yet to be chosen for in this pass.
pub fn Dispatcher.unchosen(self) -> [Car] { @yard.lead[@choices().size..@switch_list().size] }

// The siding that the planner would choose next.
pub fn Dispatcher.hint(self) -> SidingId? { @switch_list().get(@choices().size) }

// How many more cars may be chosen for a siding.
pub fn Dispatcher.spare_room(self, siding: SidingId) -> Int {
  rooms_left(@wanted, @yard)[siding] - load(@choices(), siding)
}

// The car that was last sent to a siding, or chosen for it.
pub fn Dispatcher.last_car_for(self, siding: SidingId) -> Car? {
  if @choices().find_last_where(to => to == siding) is some(place) { return @yard.lead[place] }
  @yard.sidings[siding].cars.last()
}

pub fn Dispatcher.refusal(self, siding: SidingId) -> Refusal? {
  match @order() {
    :depart => :sorted
    :wait => :unsortable
    :collect(_) => :collecting
    else => if @hint() is none { :all_chosen } else { @siding_refusal(siding) }
  }
}

fn Dispatcher.siding_refusal(self, siding: SidingId) -> Refusal? {
  if @wanted[siding].length == 0 { return :absent }
  if not @wanted[siding].is_open { return :closed }
  if @spare_room(siding) == 0 { :full } else { none }
}

// It's none if the train is unscored, or if the planner couldn't sort it.
pub fn Dispatcher.par(self) -> Int? {
  match @scorecard.round_on(@wanted) {
    :unplayed => @planned_passes()
    :playing(par, _) => par
    :unscored => none
  }
}

// The passes that the planner would take in all, whatever choices are waiting.
fn Dispatcher.planned_passes(self) -> Int? {
  planned = @box?.forsaken else return @passes_begun + (try @plan).size
  @passes_begun + Int(@yard.is_gathered()) + (try planned.later).size
}

// ## Working the box

pub fn Dispatcher.take_box(edit self) {
  if @box is none { @box = SignalBox {} }
}

pub fn Dispatcher.hand_back(edit self) { _ = @vacate_box() }

// Gives a siding to the first car that has none, unless that's refused.
pub fn Dispatcher.choose(edit self, siding: SidingId) {
  if @refusal(siding) is not none { return }
  is_hinted = @hint() == siding
  var box = @box.take() else return
  box.choices.push(siding)
  box.earlier.clear()
  if not is_hinted { @steer(edit box) }
  @box = box
}

pub fn Dispatcher.take_back(edit self) {
  if @choices().is_empty() { return }
  var box = @box.take() else never
  _ = box.choices.pop()
  box.earlier.clear()
  @steer(edit box)
  @box = box
}

// The first choice has been carried out.
fn SignalBox.advance(edit self) {
  siding = @choices.remove(0)
  if edit @forsaken is some(planned) and planned.pass.remove(0) != siding { @has_strayed = true }
}

// Leaves the planner in charge, as if no choice were waiting, and returns the box without them.
fn Dispatcher.vacate_box(edit self) -> SignalBox? {
  var box = try @box.take()
  if not box.choices.is_empty() {
    box.choices.clear()
    @steer(edit box)
  }

  box
}

// ## After a change

fn Dispatcher.attempt(self) -> Attempt {
  Attempt { choices: @choices(), scheme: @scheme(), is_planned: @box?.forsaken is none }
}

// Goes back into the box once the sidings have changed, with the choices that still fit.
fn Dispatcher.reenter_box(edit self, take box: SignalBox, before: Attempt, is_undone: Bool) {
  box.earlier.push(before)
  if @switch_list().is_empty() {
    @box = box
    return
  }

  wished = if is_undone { box.earlier[0].choices } else { before.choices }
  box.choices = fitting(wished, rooms_left(@wanted, @yard))

  // A plan that the choices were following isn't given up for one that's no shorter.
  for attempt in reverse box.earlier {
    if attempt.is_planned
        and not box.choices.is_empty()
        and @saves(0, attempt.scheme, box.choices) {
      @follow(attempt.scheme)
    }
  }

  // Even a shorter one may suit them worse, and that mustn't cost a pass.
  @steer(edit box)
  for attempt in box.earlier {
    if (box.has_strayed or not box.choices.is_empty()) and @saves(1, attempt.scheme, box.choices) {
      box.forsaken = box.forsaken else @scheme()
      @follow(attempt.scheme)
    }
  }

  @box = box
}

// Whether a scheme begins with these choices, still works, and saves at least this many passes.
fn Dispatcher.saves(self, passes: Int, scheme: Scheme, choices: [SidingId]) -> Bool {
  (later, present) = (scheme.later else return false, @scheme().later else return false)
  present.size - later.size >= passes
    and scheme.pass.size == @yard.lead.size
    and scheme.pass.starts_with(choices)
    and has_room_for(scheme.pass, rooms_left(@wanted, @yard))
    and shortage(forecast_for(@yard, scheme.pass), @wanted) is none
    and sorts(later, forecast_for(@yard, scheme.pass), @wanted)
}

// Goes back into the box once cars have been moved. Each car keeps the siding that was planned.
fn Dispatcher.reenter_box_after(edit self, take box: SignalBox, moves: [(Size, Size)]) {
  box.earlier.clear()
  if edit box.forsaken is some(planned) {
    for (from, to) in moves { move_route(edit planned.pass, from, to) }
    @steer(edit box)
  }

  @box = box
}

// ## Keeping the hints up to date

fn Dispatcher.scheme(self) -> Scheme {
  if @yard.is_gathered() and @plan is some(plan) and plan.first() is some(pass) {
    Scheme { pass, later: plan[1..] }
  } else {
    Scheme { pass: @to_hump, later: @plan }
  }
}

fn Dispatcher.follow(edit self, scheme: Scheme) {
  if @yard.is_gathered() {
    @plan = [scheme.pass] + (scheme.later else never)
  } else {
    (@to_hump, @plan) = (scheme.pass, scheme.later)
  }
}

// Makes the pass begin with the box's choices, and go on as the planner would after those.
fn Dispatcher.steer(edit self, edit box: SignalBox) {
  current = @scheme()
  if current.pass.is_empty() { return }
  planned = box.forsaken.take() else current
  if not box.has_strayed and planned.pass.starts_with(box.choices) {
    @follow(planned)
    return
  }

  box.forsaken = planned
  held = @yard.sidings.map(siding => siding.cars)
  pass = steered(planned.pass, box.choices, @yard.lead, held, rooms_left(@wanted, @yard))
  if pass == current.pass { return }
  var next = Scheme { pass, later: planned.later }
  replan(edit next.later, forecast_for(@yard, pass), @wanted)
  @follow(next)
}
