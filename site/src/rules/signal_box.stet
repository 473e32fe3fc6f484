// The signal box, where a person throws the switches in the planner's place.
//
// The dispatcher still has a siding for every car, and a plan for after. Those begin with the
// person's choices, and the rest are the hints. So the forecast is what the hints would give.
part of dispatcher

// The sidings for the cars on the lead, and the passes that would come after theirs.
pub data Scheme { pass: Pass, later: List<Pass>? }

// The waiting choices, and the scheme that began with them, which may have been the planner's own.
pub data Attempt { choices: Pass, scheme: Scheme, is_planned: Bool }

pub data SignalBox {
  // The sidings that were chosen for the next cars to go over.
  choices: Pass = [],
  // The planner's own scheme, if a choice in this pass has differed from it.
  forsaken: Scheme? = none,
  // Whether such a choice's car has gone over, so that it can't be taken back.
  has_strayed: Bool = false,
  // How things stood before each change to the sidings, since the trains last moved and a person
  // last chose, took back or moved a car.
  earlier: List<Attempt> = [],
}

// Why a choice can't be made. The first four are so for every siding.
pub type Refusal = sorted | unsortable | collecting | all_chosen | absent | closed | full

// ## What the box shows

pub fn Dispatcher.choices(self) -> Pass { @box?.choices else [] }

// The cars that have yet to be chosen for in this pass.
pub fn Dispatcher.unchosen(self) -> [Car] { @yard.lead[@choices().size..@switch_list().size] }

// The siding that the planner would choose next.
pub fn Dispatcher.hint(self) -> SidingId? { @switch_list().get(@choices().size) }

// A hint can always be followed.
pub proof fn hints_are_taken(dispatcher: Dispatcher) {
  claim if dispatcher.hint() is some(siding) { dispatcher.refusal(siding) is none }

  if dispatcher.hint() is some(siding) {
    pass = dispatcher.switch_list()
    first_cars_fit(dispatcher.choices() + [siding], pass, dispatcher.wanted, dispatcher.yard)
  }
}

// How many more cars may be chosen for a siding.
pub fn Dispatcher.spare_room(self, siding: SidingId) -> Int {
  rooms_left(@wanted, @yard)[siding] - load(@choices(), siding)
}

// The car that was last sent to a siding, or chosen for it.
pub fn Dispatcher.last_car_for(self, siding: SidingId) -> Car? {
  if @choices().find_last_where(to => to == siding) is some(place) { return @yard.lead[place] }
  @yard.sidings[siding].cars.last()
}

pub fn Dispatcher.refusal(self, siding: SidingId) -> Refusal? {
  // A choice is taken just when a car needs one, and the siding has room after those that wait.
  claim (result is none)
    == (@choices().size < @switch_list().size
      and load(@choices(), siding) < room_left(@wanted, @yard, siding))

  proof first_cars_fit(@choices(), @switch_list(), @wanted, @yard)
  match @order() {
    :depart => :sorted
    :wait => :unsortable
    :collect(_) => :collecting
    else => if @hint() is none { :all_chosen } else { @siding_refusal(siding) }
  }
}

fn Dispatcher.siding_refusal(self, siding: SidingId) -> Refusal? {
  if @wanted[siding].length == 0 { return :absent }
  if not @wanted[siding].is_open { return :closed }
  if @spare_room(siding) == 0 { :full } else { none }
}

// It's none if the train is unscored, or if the planner couldn't sort it.
pub fn Dispatcher.par(self) -> Int? {
  match @scorecard.round_on(@wanted) {
    :unplayed => @planned_passes()
    :playing(par, _) => par
    :unscored => none
  }
}

// The passes that the planner would take in all, whatever choices are waiting.
fn Dispatcher.planned_passes(self) -> Int? {
  planned = @box?.forsaken else return @passes_begun + (try @plan).size
  @passes_begun + Int(@yard.is_gathered()) + (try planned.later).size
}

// Whether a person has kept to the plan, and that will take just par.
spec fn Dispatcher.is_on_par(self) -> Bool {
  @box?.forsaken is none
    and @plan is some(plan)
    and @par() is some(par)
    and par == @passes_begun + plan.size
}

// ## Working the box

pub fn Dispatcher.take_box(edit self) {
  claim @box is not none and identical(self, Dispatcher { ..old self, box: @box })
  claim @planned_passes() == (old self).planned_passes()
  claim if old @box is none and @scorecard.round == :unplayed and @plan is not none { @is_on_par() }

  if @box is none { @box = SignalBox {} }
}

pub fn Dispatcher.hand_back(edit self) {
  claim @box is none and (old self).spares_par(self)
  claim if (old self).choices().is_empty() { identical(self, Dispatcher { ..old self, box: none }) }

  _ = @vacate_box()
}

// Gives a siding to the first car that has none, unless that's refused.
pub fn Dispatcher.choose(edit self, siding: SidingId) {
  claim (old self).spares_par(self)
  claim if old @box is none or (old self).refusal(siding) is not none {
    identical(self, old self)
  } else {
    @choices() == (old self).choices() + [siding]
  }

  // Following a hint changes nothing that was foretold.
  claim if (old self).hint() == siding {
    @to_hump == old @to_hump
      and @plan == old @plan
      and @box?.forsaken == (old @box)?.forsaken
      and if (old self).is_on_par() { @is_on_par() }
  }

  if @refusal(siding) is not none { return }
  is_hinted = @hint() == siding
  var box = @box.take() else return
  box.choices.push(siding)
  box.earlier.clear()
  if not is_hinted { @steer(edit box) }
  @box = box
}

pub fn Dispatcher.take_back(edit self) {
  spec before = (old self).choices()

  claim (old self).spares_par(self)
  claim if before.is_empty() {
    identical(self, old self)
  } else {
    @choices() == before[..before.size - 1]
  }

  if @choices().is_empty() { return }
  var box = @box.take() else never
  _ = box.choices.pop()
  proof first_cars_fit(box.choices, @switch_list(), @wanted, @yard)
  box.earlier.clear()
  @steer(edit box)
  @box = box
}

// Whether only the choices and hints have changed. Unless a car has gone astray, the planner would
// still take just as many passes.
spec fn Dispatcher.spares_par(self, after: Dispatcher) -> Bool {
  @is_steered_to(after)
    and ((@box?.has_strayed else false) or after.planned_passes() == @planned_passes())
}

spec fn Dispatcher.is_steered_to(self, after: Dispatcher) -> Bool {
  identical(after, Dispatcher { ..self, to_hump: after.to_hump, plan: after.plan, box: after.box })
    and after.to_hump.size == @to_hump.size
    and after.switch_list().size == @switch_list().size
}

// The first choice has been carried out.
fn SignalBox.advance(edit self) {
  proved require @choices.size > 0 and if @forsaken is some(planned) { planned.pass.size > 0 }

  siding = @choices.remove(0)
  if edit @forsaken is some(planned) and planned.pass.remove(0) != siding { @has_strayed = true }

  // The choices kept to the plan after all, so the scheme that began with them is the plan now.
  if @choices.is_empty() and not @has_strayed { @forsaken = none }
}

// Leaves the planner in charge, as if no choice were waiting, and returns the box without them.
fn Dispatcher.vacate_box(edit self) -> SignalBox? {
  claim @box is none and (result is none) == (old @box is none) and (old self).spares_par(self)
  claim if (old self).choices().is_empty() { identical(self, Dispatcher { ..old self, box: none }) }
  claim if result is some(box) { is_vacant(box, @yard) and box.earlier == (old @box)?.earlier }

  var box = try @box.take()
  if not box.choices.is_empty() {
    box.choices.clear()
    @steer(edit box)
  }

  box
}

spec fn is_vacant(box: SignalBox, yard: Yard) -> Bool {
  box.choices.size == 0
    and box.has_strayed == (box.forsaken is not none)
    and if box.forsaken is some(planned) {
      planned.pass.size == yard.lead.size and not yard.is_gathered()
    }
}

// ## After a change

fn Dispatcher.attempt(self) -> Attempt {
  Attempt { choices: @choices(), scheme: @scheme(), is_planned: @box?.forsaken is none }
}

// Goes back into the box once the sidings have changed, with the choices that still fit.
fn Dispatcher.reenter_box(edit self, take box: SignalBox, before: Attempt, is_undone: Bool) {
  proved require @box is none and is_vacant(box, @yard)
  proved require every attempt in box.earlier + [before] { attempt.choices.size <= @yard.lead.size }
  claim @box is not none and (old self).is_steered_to(self)
  claim if not is_undone and not @switch_list().is_empty() {
    @choices() == fitting(before.choices, rooms_left(@wanted, @yard))
  }

  box.earlier.push(before)
  if @switch_list().is_empty() {
    @box = box
    return
  }

  wished = if is_undone { box.earlier[0].choices } else { before.choices }
  box.choices = fitting(wished, rooms_left(@wanted, @yard))

  // A plan that the choices were following isn't given up for one that's no shorter.
  for attempt in reverse box.earlier {
    invariant @box is none and (old self).is_steered_to(self)

    if attempt.is_planned
        and not box.choices.is_empty()
        and @saves(0, attempt.scheme, box.choices) {
      @follow(attempt.scheme)
    }
  }

  // Even a shorter one may suit them worse, and that mustn't cost a pass.
  @steer(edit box)
  for attempt in box.earlier {
    invariant @box is none and (old self).is_steered_to(self)
    invariant box.choices.is_prefix_of(@switch_list()) and keeps_plan(box, @yard, @wanted)
    invariant box.forsaken is none or box.has_strayed or box.choices.size > 0

    if (box.has_strayed or not box.choices.is_empty()) and @saves(1, attempt.scheme, box.choices) {
      box.forsaken = box.forsaken else @scheme()
      @follow(attempt.scheme)
    }
  }

  @box = box
}

// Whether a scheme begins with these choices, still works, and saves at least this many passes.
fn Dispatcher.saves(self, passes: Int, scheme: Scheme, choices: [SidingId]) -> Bool {
  claim if result and not @switch_list().is_empty() {
    is_sound(scheme, @yard, @wanted) and choices.is_prefix_of(scheme.pass)
  }

  (later, present) = (scheme.later else return false, @scheme().later else return false)
  present.size - later.size >= passes
    and scheme.pass.size == @yard.lead.size
    and scheme.pass.starts_with(choices)
    and has_room_for(scheme.pass, rooms_left(@wanted, @yard))
    and shortage(forecast_for(@yard, scheme.pass), @wanted) is none
    and sorts(later, forecast_for(@yard, scheme.pass), @wanted)
}

// Goes back into the box once cars have been moved. Each car keeps the siding that was planned.
fn Dispatcher.reenter_box_after(edit self, take box: SignalBox, moves: [(Size, Size)]) {
  require moves.all(((from, to)) => max(from, to) < @yard.lead.size)
  proved require @box is none and is_vacant(box, @yard)
  claim @box is not none and @choices().is_empty() and (old self).is_steered_to(self)

  box.earlier.clear()
  if edit box.forsaken is some(planned) {
    for (from, to) in moves { move_route(edit planned.pass, from, to) }
    @steer(edit box)
  }

  @box = box
}

// ## Keeping the hints up to date

fn Dispatcher.scheme(self) -> Scheme {
  claim result == scheme_of(@yard, @to_hump, @plan)
  claim result.pass.is_empty() or is_sound(result, @yard, @wanted)

  scheme = scheme_of(@yard, @to_hump, @plan)
  proof if @yard.is_gathered() and not scheme.pass.is_empty() {
    gathered_outcome(@yard, [])
    pass_keeps_size(@yard.lead, scheme.pass)
  }

  scheme
}

fn scheme_of(yard: Yard, to_hump: Pass, plan: List<Pass>?) -> Scheme {
  if yard.is_gathered() and plan is some(passes) and passes.first() is some(pass) {
    Scheme { pass, later: passes[1..] }
  } else {
    Scheme { pass: to_hump, later: plan }
  }
}

fn Dispatcher.follow(edit self, scheme: Scheme) {
  proved require @box is none and not @switch_list().is_empty() and is_sound(scheme, @yard, @wanted)
  claim @box is none and @scheme() == scheme and (old self).is_steered_to(self)

  proof if @yard.is_gathered() {
    gathered_outcome(@yard, [])
    gathered_outcome(@yard, scheme.pass)
    pass_keeps_size(@yard.lead, scheme.pass)
  }

  if @yard.is_gathered() {
    @plan = [scheme.pass] + (scheme.later else never)
  } else {
    (@to_hump, @plan) = (scheme.pass, scheme.later)
  }
}

// Makes the pass begin with the box's choices, and go on as the planner would after those.
fn Dispatcher.steer(edit self, edit box: SignalBox) {
  proved require @box is none and keeps_plan(box, @yard, @wanted)
  proved require box.choices.size <= @switch_list().size
    and leaves_room(@wanted, @yard, box.choices)
  proved require box.has_strayed or box.forsaken is none or not @switch_list().is_empty()
  claim @box is none and (old self).is_steered_to(self)
  claim identical(box, SignalBox { ..old box, forsaken: box.forsaken })
  claim box.choices.is_prefix_of(@switch_list()) and keeps_plan(box, @yard, @wanted)
  claim box.forsaken is none or box.has_strayed or box.choices.size > 0

  // The planner's own scheme is either followed or put by.
  claim (box.forsaken else @scheme()) == (old box.forsaken else (old self).scheme())

  current = @scheme()
  if current.pass.is_empty() { return }
  planned = box.forsaken.take() else current
  if not box.has_strayed and planned.pass.starts_with(box.choices) {
    @follow(planned)
    return
  }

  box.forsaken = planned
  held = @yard.sidings.map(siding => siding.cars)
  proof loads_add_up(current.pass, rooms_left(@wanted, @yard))
  pass = steered(planned.pass, box.choices, @yard.lead, held, rooms_left(@wanted, @yard))
  if pass == current.pass { return }
  var next = Scheme { pass, later: planned.later }
  replan(edit next.later, forecast_for(@yard, pass), @wanted)
  @follow(next)
}
