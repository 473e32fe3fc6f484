// The signal box, where a person throws the switches in the planner's place.
//
// The dispatcher still has a siding for every car, and a plan for after. Those begin with the
// person's choices, and the rest are the hints. So the forecast is what the hints would give.
part of dispatcher

pub data SignalBox {
  // The sidings that were chosen for the next cars to go over.
  choices: Pass = [],
  // The planner's own course, if a choice in this pass has differed from it.
  forsaken: Course? = none,
  // Whether such a choice's car has gone over, so that it can't be taken back.
  has_strayed: Bool = false,
  // How many of the history's snapshots were taken since a person last chose, took back or moved a
  // car. Only those have choices that an undo may bring back.
  recent_changes: Size = 0,
}

// Why a choice can't be made. The first four are so for every siding.
pub type Refusal =
  | sorted
  | unsortable
  | collecting
  | all_chosen
  | absent(SidingId)
  | closed(SidingId)
  | full(SidingId)

// Whether the course begins with the choices, and the planner's own is only put by for a reason.
spec fn is_in_step(box: SignalBox, course: Course, yard: Yard, wanted: [Track]) -> Bool {
  box.choices.is_prefix_of(course.switch_list(yard))
    and keeps_plan(box, yard, wanted)
    and (box.forsaken is none or box.has_strayed or box.choices.size > 0)
}

// Until a car has gone astray, the planner's own course can still be gone back to.
spec fn keeps_plan(box: SignalBox, yard: Yard, wanted: [Track]) -> Bool {
  planned = box.forsaken else return not box.has_strayed
  if box.has_strayed {
    planned.to_hump.size == yard.lead.size and not yard.is_gathered()
  } else {
    is_workable(planned, yard, wanted) and planned.switch_list(yard).size > 0
  }
}

// ## What the box shows

pub fn Dispatcher.choices(self) -> Pass { @box?.choices else [] }

// The cars that have yet to be chosen for in this pass.
pub fn Dispatcher.unchosen(self) -> [Car] { @yard.lead[@choices().size..@switch_list().size] }

// The siding that the planner would choose next.
pub fn Dispatcher.hint(self) -> SidingId? { @switch_list().get(@choices().size) }

// A hint can always be followed.
pub proof fn hints_are_taken(dispatcher: Dispatcher) {
  claim if dispatcher.hint() is some(siding) { dispatcher.refusal(siding) is none }

  if dispatcher.hint() is some(siding) {
    pass = dispatcher.switch_list()
    first_cars_fit(dispatcher.choices() + [siding], pass, dispatcher.wanted, dispatcher.yard)
  }
}

// How many more cars may be chosen for a siding.
pub fn Dispatcher.spare_room(self, siding: SidingId) -> Int {
  rooms_left(@wanted, @yard)[siding] - load(@choices(), siding)
}

// The car that was last sent to a siding, or chosen for it.
pub fn Dispatcher.last_car_for(self, siding: SidingId) -> Car? {
  if @choices().find_last_where(to => to == siding) is some(place) { return @yard.lead[place] }
  @yard.sidings[siding].cars.last()
}

pub fn Dispatcher.refusal(self, siding: SidingId) -> Refusal? {
  // A choice is taken just when a car needs one, and the siding has room after those that wait.
  claim (result is none)
    == (@choices().size < @switch_list().size
      and load(@choices(), siding) < room_left(@wanted, @yard, siding))

  proof first_cars_fit(@choices(), @switch_list(), @wanted, @yard)
  if @train_refusal() is some(refusal) { return refusal }
  if @wanted[siding].length == 0 { return :absent(siding) }
  if not @wanted[siding].is_open { return :closed(siding) }
  if @spare_room(siding) == 0 { :full(siding) } else { none }
}

// Why the train takes no choice just now, whatever the siding.
pub fn Dispatcher.train_refusal(self) -> Refusal? {
  claim (result is none) == (@choices().size < @switch_list().size)

  proof switch_list_fits(@course, @yard, @wanted)
  match @order() {
    :depart => :sorted
    :wait => :unsortable
    :collect(_) => :collecting
    :hump | :hold => if @hint() is none { :all_chosen } else { none }
  }
}

// It's none if the train is unscored, or if the planner couldn't sort it.
pub fn Dispatcher.par(self) -> Int? {
  match @scorecard.round_on(@wanted) {
    :unplayed => @planned_passes()
    :playing(par, _) => par
    :unscored => none
  }
}

// The passes that the planner would take in all, whatever choices are waiting.
fn Dispatcher.planned_passes(self) -> Int? {
  planned = @box?.forsaken else return @passes_begun + (try @course.plan).size
  @passes_begun + (try planned.plan).size
}

// Whether a person has kept to the plan, and that will take just par.
spec fn Dispatcher.is_on_par(self) -> Bool {
  @box?.forsaken is none
    and @course.plan is some(plan)
    and @par() is some(par)
    and par == @passes_begun + plan.size
}

// ## Working the box

pub fn Dispatcher.take_box(edit self) {
  claim @box is not none and identical(self, Dispatcher { ..old self, box: @box })
  claim @planned_passes() == (old self).planned_passes()
  claim if old @box is none and @scorecard.round == :unplayed and @course.plan is not none {
    @is_on_par()
  }

  if @box is none { @box = SignalBox {} }
}

pub fn Dispatcher.hand_back(edit self) {
  claim @box is none and (old self).spares_par(self)
  claim if (old self).choices().is_empty() { identical(self, Dispatcher { ..old self, box: none }) }

  if edit @box is some(box) { box.clear_choices(edit @course, @yard, @wanted) }
  @box = none
}

// Gives a siding to the first car that has none, unless that's refused.
pub fn Dispatcher.choose(edit self, siding: SidingId) {
  claim (old self).spares_par(self)
  claim if old @box is none or (old self).refusal(siding) is not none {
    identical(self, old self)
  } else {
    @choices() == (old self).choices() + [siding]
  }

  // Following a hint changes nothing that was foretold.
  claim if (old self).hint() == siding {
    @course == old @course
      and @box?.forsaken == (old @box)?.forsaken
      and if (old self).is_on_par() { @is_on_par() }
  }

  if @refusal(siding) is not none { return }
  is_hinted = @hint() == siding
  if edit @box is some(box) {
    box.choices.push(siding)
    box.recent_changes = 0
    if not is_hinted { box.steer(edit @course, @yard, @wanted) }
  }
}

pub fn Dispatcher.take_back(edit self) {
  spec before = (old self).choices()

  claim (old self).spares_par(self)
  claim if before.is_empty() {
    identical(self, old self)
  } else {
    @choices() == before[..before.size - 1]
  }

  if edit @box is some(box) and not box.choices.is_empty() {
    _ = box.choices.pop()
    proof first_cars_fit(box.choices, @course.switch_list(@yard), @wanted, @yard)
    box.recent_changes = 0
    box.steer(edit @course, @yard, @wanted)
  }
}

// Whether only the choices and hints have changed. Unless a car has gone astray, the planner would
// still take just as many passes.
spec fn Dispatcher.spares_par(self, after: Dispatcher) -> Bool {
  identical(after, Dispatcher { ..self, course: after.course, box: after.box })
    and is_alternative(after.course, @course, @yard, @wanted)
    and ((@box?.has_strayed else false) or after.planned_passes() == @planned_passes())
}

// ## Keeping the hints up to date

// Whether a course works, and has as many cars to send in this pass as another.
spec fn is_alternative(course: Course, other: Course, yard: Yard, wanted: [Track]) -> Bool {
  is_workable(course, yard, wanted)
    and course.to_hump.size == other.to_hump.size
    and course.switch_list(yard).size == other.switch_list(yard).size
}

// Makes the pass begin with the choices, and go on as the planner would after those.
fn SignalBox.steer(edit self, edit course: Course, yard: Yard, wanted: [Track]) {
  require wanted.size == siding_count
  proved require is_workable(course, yard, wanted) and keeps_plan(self, yard, wanted)
  proved require @choices.size <= course.switch_list(yard).size
    and leaves_room(wanted, yard, @choices)
  proved require @has_strayed or @forsaken is none or not course.switch_list(yard).is_empty()
  claim is_alternative(course, old course, yard, wanted) and is_in_step(self, course, yard, wanted)
  claim identical(self, SignalBox { ..old self, forsaken: @forsaken })

  // The planner's own course is either followed or put by.
  claim (@forsaken else course) == (old @forsaken else old course)

  current = course.switch_list(yard)
  if current.is_empty() { return }
  proof switch_list_fits(course, yard, wanted)
  planned = @forsaken.take() else course
  planned_pass = planned.switch_list(yard)
  if not @has_strayed and planned_pass.starts_with(@choices) {
    course = planned
    return
  }

  @forsaken = planned
  held = yard.sidings.map(siding => siding.cars)
  proof loads_add_up(current, rooms_left(wanted, yard))
  pass = steered(planned_pass, @choices, yard.lead, held, rooms_left(wanted, yard))
  if pass != current { course = planned.diverted(pass, yard, wanted) }
}

// The first choice has been carried out.
fn SignalBox.advance(edit self) {
  proved require @choices.size > 0 and if @forsaken is some(planned) { has_next_car(planned) }

  siding = @choices.remove(0)
  if edit @forsaken is some(planned) and planned.advance() != siding { @has_strayed = true }

  // The choices kept to the plan after all, so the course that began with them is the plan now.
  if @choices.is_empty() and not @has_strayed { @forsaken = none }
}

// Leaves the course as it would be if no choice had been waiting.
fn SignalBox.clear_choices(edit self, edit course: Course, yard: Yard, wanted: [Track]) {
  require wanted.size == siding_count
  proved require is_workable(course, yard, wanted) and is_in_step(self, course, yard, wanted)
  claim is_alternative(course, old course, yard, wanted) and is_vacant(self, yard)
  claim identical(self, SignalBox { ..old self, choices: [], forsaken: @forsaken })
  claim (@forsaken else course) == (old @forsaken else old course)
  claim if old @choices.is_empty() { identical(course, old course) }

  if @choices.is_empty() { return }
  @choices.clear()
  @steer(edit course, yard, wanted)
}

// Whether the box has no choices, and so nothing that a change to the sidings could spoil.
spec fn is_vacant(box: SignalBox, yard: Yard) -> Bool {
  box.choices.size == 0
    and box.has_strayed == (box.forsaken is not none)
    and if box.forsaken is some(planned) {
      planned.to_hump.size == yard.lead.size and not yard.is_gathered()
    }
}

// Brings the hints up to date once cars have been moved. Each keeps the siding that was planned.
fn SignalBox.follow_moves(
  edit self,
  moves: [(Size, Size)],
  edit course: Course,
  yard: Yard,
  wanted: [Track],
) {
  require wanted.size == siding_count and moves.all(((from, to)) => max(from, to) < yard.lead.size)
  proved require is_workable(course, yard, wanted) and is_vacant(self, yard)
  claim is_alternative(course, old course, yard, wanted) and is_in_step(self, course, yard, wanted)
  claim identical(self, SignalBox { ..old self, forsaken: @forsaken, recent_changes: 0 })

  @recent_changes = 0
  if edit @forsaken is some(planned) {
    for (from, to) in moves { planned.move_car(from, to) }
    @steer(edit course, yard, wanted)
  }
}
