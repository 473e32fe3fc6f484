// The dispatcher takes a train through the planner's passes, and plans again whenever a person
// changes something. This file has its state, the rules that always hold of that, and the engine's
// work. Each of its parts begins by saying what it's for.
import ./cars { Car, in_delivery_order, is_deliverable }
import ./passes {
  Pass, cars_for, fits, is_good_plan, is_within, load, pulled_back, rolled_into, sorts,
}
import ./planner { can_sort, finished_early, plan_passes, shortage, stretch_counts }
import ./routing { fitting, loads_add_up, rerouted, steered }
import ./scorecard { Score, Scorecard }
import ./tapestry { Cause, Tapestry, adds_stripe, ends_with, reweaves_by_hand }
import ./tracks { Length, SidingId, Track, rooms_of, siding_count }
import ./yard { Yard }

part course
part signal_box
part undoing
part starting_over
part proofs/dispatcher

// A panic would stop the page. So every guard here is proved, and so is each `never`: the yard
// refuses nothing that the dispatcher asks of it.
must only panic explicitly

// What the engine should do next. It holds the next car until a person in the signal box chooses
// its siding, and it waits if the sidings can't sort the train.
pub type Order = hump | hold | collect(SidingId) | depart | wait

pub type Dispatcher {
  pub readonly yard: Yard,
  // The tracks that were asked for. The yard's own catch up as their cars are collected.
  pub readonly wanted: List<Track>,
  pub readonly course: Course = Course {},
  // Whether the latest pass stopped humping early, since the sidings had too little room left.
  pub readonly is_cut_short: Bool = false,
  pub readonly passes_begun: Size = 0,
  // Whether a person sent any car of the latest pass.
  pub readonly is_signaled: Bool = false,
  pub readonly tapestry: Tapestry = Tapestry(),
  // How things stood before each change to the sidings since the trains last moved.
  pub readonly history: List<Snapshot> = [],
  // It's none while the planner has the switches.
  pub readonly box: SignalBox? = none,
  pub readonly scorecard: Scorecard = Scorecard(),
} where wanted.size == siding_count
  // A pass that's still humping has a siding for every car on the lead.
  claim covers_lead(@course.to_hump, @yard) and (@course.to_hump.is_empty() or not @is_cut_short)
  // So has any that an undo could bring back.
  claim every snapshot in @history { is_resumable(snapshot, @yard) }
  // The rest of the pass fits the sidings as they were asked for.
  claim leaves_room(@wanted, @yard, @course.to_hump)
  // No car is ever sent into a siding that a person has closed, or beyond the length that they set.
  claim every method {
    every id in 0..siding_count {
      if @yard.sidings[id].cars.size > (old @yard.sidings)[id].cars.size {
        @wanted[id].is_open and @yard.sidings[id].cars.size <= @wanted[id].length
      }
    }
  }
  // While a person has the signal box, a car goes over only by their choice, and into that siding.
  claim every method {
    every id in 0..siding_count {
      if old @box is some(box) and @yard.sidings[id].cars.size > (old @yard.sidings)[id].cars.size {
        box.choices == [id] + (@box?.choices else [])
          and @yard.sidings[id].cars == (old @yard.sidings)[id].cars + (old @yard.lead)[..1]
      }
    }
  }
  // Nobody else makes a choice for them, and the box is theirs until they hand it back.
  claim every pub method except [choose, hump, set_track] {
    (@box?.choices else []).is_prefix_of((old @box)?.choices else [])
  }
  claim every pub method except [take_box, hand_back] { (@box is none) == (old @box is none) }
  // A choice can be taken back until its car goes over.
  claim every pub method except [hump] {
    if @box?.has_strayed else false { (old @box)?.has_strayed else false }
  }
  // The pass begins with their choices, so those fit the sidings too.
  claim if @box is some(box) {
    is_in_step(box, @course, @yard, @wanted) and box.recent_changes <= @history.size
  }
  // Only a car that goes over marks a pass.
  claim every method except [hump] { @is_signaled == old @is_signaled }
  // Until a train leaves, the tally stands, and so does the verdict on the last one.
  claim every method except [depart] {
    @scorecard.tally == old @scorecard.tally and @scorecard.last == old @scorecard.last
  }
  // Once par is set, it stands for the rest of that try, unless the train becomes unscored.
  claim every method except [depart, start_over] {
    old @scorecard.round == :unplayed
      or @scorecard.round == old @scorecard.round
      or @scorecard.round == :unscored
  }
  // Only a change to the sidings cuts a pass short.
  claim every method except [set_track] {
    if @is_cut_short { old @is_cut_short }
  }
  // Each siding has room for the cars that are in it, and is otherwise as it was asked for.
  claim every id in 0..siding_count { is_laid_for(@yard, id, @wanted[id]) }
  // Only a person changes what's wanted. A siding may be late in shrinking or closing, but it's
  // never lengthened or opened unasked.
  claim every method except [set_track] { @wanted == old @wanted }
  claim every method {
    every id in 0..siding_count {
      is_unforced((old @yard.sidings)[id].track, @yard.sidings[id].track, @wanted[id])
    }
  }
  // A train's count of passes goes up by one each time that it's broken up, and at no other time.
  claim every method except [receive, start_over] {
    @passes_begun == old @passes_begun + Int(old @yard.is_gathered() and not @yard.is_gathered())
  }
  // The plan takes over where this pass leaves off.
  claim suits(@course.plan, outcome(@yard, @course.to_hump), @wanted)
  // Only an arrival or a departure changes which cars the train has.
  claim every method except [receive, depart] { @yard.manifest == old @yard.manifest }
  // Between passes, the last stripe shows the train just as it stands.
  claim if @yard.is_gathered() and not @yard.is_empty() { ends_with(@tapestry.stripes, @yard.lead) }
  // Nothing is woven in the middle of a pass, and its end weaves exactly one stripe. A pass that's
  // given up has no end.
  claim every method except [start_over] {
    if not @yard.is_gathered() {
      @tapestry == old @tapestry
    } else if not old @yard.is_gathered() {
      adds_stripe(old @tapestry.stripes, @tapestry.stripes, cause_for(old @is_signaled), @yard.lead)
    }
  }
  // Between passes, only a train's arrival, a hand or starting over weaves one.
  claim every method except [receive, move_cars, start_over] {
    if old @yard.is_gathered() { @tapestry == old @tapestry }
  }

spec fn is_laid_for(yard: Yard, id: SidingId, wanted: Track) -> Bool {
  track = yard.sidings[id].track
  needed = yard.sidings[id].cars.size
  track.length == max(wanted.length, needed) and track.is_open == (wanted.is_open or needed > 0)
}

spec fn is_unforced(before: Track, after: Track, wanted: Track) -> Bool {
  after.length <= max(before.length, wanted.length)
    and if after.is_open { before.is_open or wanted.is_open }
}

// The passes that haven't begun, the cars left to hump in this one, and the sidings to collect. It
// can't fall for ever, so a train that has a plan and is left alone comes to be told to leave.
spec fn Dispatcher.work_left(self) -> (Int, Int, Int) {
  (
    @course.plan?.size else 0,
    @course.to_hump.size,
    @yard.sidings.count(siding => siding.cars.size > 0),
  )
}

// Whether this pass will send no more cars over the hump, whatever a person undoes.
pub spec fn Dispatcher.is_done_humping(self) -> Bool {
  @course.to_hump.size == 0 and every snapshot in @history { snapshot.course.to_hump.size == 0 }
}

// Whether an order has brought the train nearer to leaving, with the same passes planned in all.
spec fn advances(before: Dispatcher, after: Dispatcher) -> Bool {
  after.work_left() < before.work_left()
    and (after.course.plan is none) == (before.course.plan is none)
    and after.passes_begun + after.work_left().0 == before.passes_begun + before.work_left().0
}

pub fn Dispatcher.new(tracks: [Track]) -> Dispatcher {
  require tracks.size == siding_count
  claim result.yard.is_empty() and result.wanted == tracks

  Dispatcher { yard: Yard(tracks), wanted: tracks }
}

pub fn Dispatcher.order(self) -> Order {
  // A train is told to leave just when the yard will let it.
  claim (result == :depart) == @yard.is_ready_to_depart()

  // It's only kept waiting if it's whole and jumbled, and the sidings can't sort it.
  claim (result == :wait)
    == (@yard.is_gathered()
      and not is_deliverable(@yard.lead)
      and not can_sort(@yard.lead.size, @wanted))

  // It's only held for a person in the box who has no choice waiting.
  claim if result == :hold { @box is not none and @choices().is_empty() }

  humping: Order = if @box is some(box) and box.choices.is_empty() { :hold } else { :hump }
  if not @course.to_hump.is_empty() { return humping }
  if @yard.sidings.find_last_where(siding => not siding.cars.is_empty()) is some(siding) {
    return :collect(siding)
  }

  plan = @course.plan else return :wait
  if plan.is_empty() { :depart } else { humping }
}

// The sidings for the cars on the lead, in the pass that's under way or about to begin.
pub fn Dispatcher.switch_list(self) -> Pass { @course.switch_list(@yard) }

// The train as it will stand once the pass that's under way is over.
pub fn Dispatcher.forecast(self) -> List<Car> {
  claim result == outcome(@yard, @course.to_hump)
  claim if @yard.is_gathered() { result == @yard.lead }

  forecast_for(@yard, @course.to_hump)
}

// How many stretches will be left after each pass that hasn't begun.
pub fn Dispatcher.stretches_to_come(self) -> List<Int> {
  plan = @course.plan else return []
  stretch_counts(plan, @forecast())
}

// ## The engine's work

pub fn Dispatcher.receive(edit self, train: [Car]) {
  proved require @yard.is_empty()
  claim @yard.manifest == train and @passes_begun == 0
  claim adds_stripe(old @tapestry.stripes, @tapestry.stripes, :arrival, train)

  claim if @scorecard.round == :unplayed and @course.plan is not none { @is_on_par() }

  // A train that arrives sorted is told to leave, with no pass made.
  claim if in_delivery_order(train) { @order() == :depart and @passes_begun == 0 }

  if not @yard.receive(train) { never }
  (@is_cut_short, @passes_begun, @history) = (false, 0, [])
  @course = Course { plan: plan_passes(train, @wanted) }
  proof gathered_outcome(@yard, [])
  if @box is not none { @box = SignalBox {} }
  @tapestry.weave(:arrival, train)
}

// Sends the next car down, and returns its siding. A pass begins with its first car.
pub fn Dispatcher.hump(edit self) -> SidingId {
  proved require @order() == :hump
  claim advances(old self, self)
  claim (old self).switch_list() == [result] + @course.to_hump
    and @course.to_hump.size == @yard.lead.size
  claim @yard.sidings[result].cars == (old @yard.sidings)[result].cars + [(old @yard.lead)[0]]

  // A person's car marks the pass, and leaves par as it was. The planner's spoils any score.
  claim @is_signaled == (@box is not none or (old @is_signaled and not old @yard.is_gathered()))
  claim if @box is none {
    @scorecard.round is not :playing(_, _)
  } else {
    @par() == (old self).par()
  }

  claim if @box is not none and (old self).is_on_par() { @is_on_par() }

  // The train will come back as after_pass says, and no later car of the pass changes that.
  claim outcome(@yard, @course.to_hump)
    == if old @yard.is_gathered() {
      pulled_back(old @yard.lead, (old self).switch_list())
    } else {
      outcome(old @yard, old @course.to_hump)
    }

  @confirm_changes()
  if @box is none { @scorecard.spoil() } else { @scorecard.play(@planned_passes(), @wanted) }
  if @course.to_hump.is_empty() {
    @passes_begun += 1
    (@is_cut_short, @is_signaled) = (false, false)
  }

  proof switch_list_fits(@course, @yard, @wanted)
  siding = @course.advance()
  if edit @box is some(box) {
    box.advance()
    @is_signaled = true
  }

  prove @yard.sidings[siding].cars.size < @yard.sidings[siding].track.room()
  prove not @yard.lead.is_empty() and not @yard.is_ready_to_depart()
  if not @yard.hump(siding) { never }
  proof humping_keeps_course(old @course, @course, old @yard, @yard, @wanted)
  proof if (old @box)?.forsaken is some(planned) and @box is some(box) and not box.has_strayed {
    if box.forsaken is some(rest) {
      humping_keeps_course(planned, rest, old @yard, @yard, @wanted)
    }
  }

  siding
}

pub fn Dispatcher.collect(edit self, siding: SidingId) {
  proved require @order() == :collect(siding)
  claim advances(old self, self)
  claim outcome(@yard, @course.to_hump) == outcome(old @yard, old @course.to_hump)
  claim if (old self).is_on_par() { @is_on_par() }

  @confirm_changes()
  if @box is not none { @box = SignalBox {} }
  draw_out_all(edit @yard, siding)
  relay(edit @yard, siding, @wanted[siding])
  proof collecting_keeps_outcome(old @yard, @yard, siding)
  if @yard.is_gathered() { @tapestry.weave(cause_for(@is_signaled), @yard.lead) }
}

fn cause_for(is_signaled: Bool) -> Cause {
  if is_signaled { :signaled } else { :pass }
}

fn draw_out_all(edit yard: Yard, siding: SidingId) {
  claim yard.lead == (old yard.sidings)[siding].cars + old yard.lead
  claim yard.sidings[siding].cars.is_empty() and yard.manifest == old yard.manifest
  claim every id in 0..siding_count { id == siding or yard.sidings[id] == (old yard.sidings)[id] }

  while yard.draw_out(siding) {
    invariant yard.sidings[siding].cars + yard.lead
      == (old yard.sidings)[siding].cars + old yard.lead
  }
}

pub fn Dispatcher.depart(edit self) -> List<Car> {
  proved require @order() == :depart
  claim is_permutation(result, old @yard.manifest) and in_delivery_order(result)

  claim @scorecard.round == :unplayed

  // A train that a person has played is scored by the passes that it took, and par as it was shown.
  claim @scorecard.last
    == if (old @scorecard).round == :unplayed {
      none
    } else {
      Score { passes: @passes_begun, par: (old self).par() }
    }

  @confirm_changes()
  @scorecard.finish(@passes_begun)
  @yard.depart() else never
}

// ## A person's changes

// Lays the track, and adapts the course to it. undoing.stet has the steps that make an undo free.
pub fn Dispatcher.set_track(edit self, siding: SidingId, track: Track) {
  spec is_undoing = goes_back(old @history, siding, (old @wanted)[siding].room(), track.room())
  spec is_planners = old @box is none

  claim @wanted == (old @wanted).with_item_at(siding, track)

  // A pass that still has room goes on just as it would have.
  claim if is_planners and not is_undoing and leaves_room(@wanted, @yard, old @course.to_hump) {
    @course.to_hump == old @course.to_hump
      and outcome(@yard, @course.to_hump) == outcome(old @yard, old @course.to_hump)
  }

  // A pass is cut short just when the open sidings can't take all of the cars that it has left.
  claim if not is_undoing and not old @course.to_hump.is_empty() and @wanted != old @wanted {
    @is_cut_short == @course.to_hump.is_empty() and @is_cut_short != can_take_lead(@wanted, @yard)
  }

  // A pass that has stopped humping only goes on if it was cut short since the trains last moved.
  claim if (old self).is_done_humping() { @is_done_humping() }
  claim @yard.lead == old @yard.lead
  claim every id in 0..siding_count { @yard.sidings[id].cars == (old @yard.sidings)[id].cars }

  // Each change is remembered. Undoing it costs no pass, unless a hand has spoiled the old plan.
  claim if is_planners and @wanted != old @wanted {
    @history == old @history + [Snapshot { rooms: rooms_of(old @wanted), course: old @course }]
  }

  claim if is_planners
      and is_undoing
      and course_for(old @history, rooms_of(@wanted)) is some(course)
      and is_workable(course, @yard, @wanted)
      and course.plan is some(before) {
    @course.plan is some(after) and after.size <= before.size
  }

  // More room never costs a pass.
  claim if is_planners
      and track.room() >= (old @wanted)[siding].room()
      and old @course.plan is some(before) {
    @course.plan is some(after) and after.size <= before.size
  }

  // A person keeps their choices up to the first that no longer fits, and undoing may restore more.
  claim if not is_undoing and @wanted != old @wanted and not @switch_list().is_empty() {
    @choices() == fitting((old self).choices(), rooms_left(@wanted, @yard))
  }

  if @wanted[siding] == track { return }
  is_undo = goes_back(@history, siding, @wanted[siding].room(), track.room())
  before = @set_choices_aside()
  @wanted[siding] = track
  relay(edit @yard, siding, track)
  proof laying_keeps_outcome(old @yard, @yard, @course.to_hump)
  proof if is_planners
      and track.room() >= (old @wanted)[siding].room()
      and @course.plan is some(plan) {
    more_room_keeps_plan(plan, outcome(old @yard, @course.to_hump), old @wanted, @wanted)
  }

  var next = @course.adapted(@yard, @wanted)
  if is_undo {
    next.resume_best(
      worth_resuming(@history, siding, rooms_of(@wanted)),
      @box is not none,
      @yard,
      @wanted,
    )
  }

  // The humping has either been stopped, or been resumed by an undo.
  if next.to_hump.size != @course.to_hump.size { @is_cut_short = next.to_hump.is_empty() }
  @course = next

  // No car has moved, so every snapshot is still for the cars that are on the lead.
  prove every snapshot in @history { is_resumable(snapshot, @yard) }
  prove is_resumable(before, @yard)
  @history.push(before)
  if edit @box is some(box) {
    box.restore_choices(@history, is_undo, edit @course, @yard, @wanted)
  }
}

// Moves each car in turn from one place in the train to another. In the middle of a pass, a car
// still goes to the siding that it was given, since the sidings have room for just those cars.
pub fn Dispatcher.move_cars(edit self, moves: [(Size, Size)]) {
  require moves.all(((from, to)) => max(from, to) < @yard.lead.size)
  claim is_permutation(@yard.lead, old @yard.lead) and identical(@yard.sidings, old @yard.sidings)
  claim if old @box is none { is_permutation(@course.to_hump, old @course.to_hump) }
  claim @choices().is_empty() and @scorecard.round is not :playing(_, _)
  claim if (old self).is_done_humping() { @is_done_humping() }
  claim if @yard.is_gathered() {
    reweaves_by_hand(old @tapestry.stripes, @tapestry.stripes, @yard.lead)
  }

  @scorecard.spoil()
  if edit @box is some(box) { box.clear_choices(edit @course, @yard, @wanted) }
  for (from, to) in moves {
    invariant @course.to_hump.size == old @course.to_hump.size
      and @yard.lead.size == old @yard.lead.size

    @yard.move_car(from, to)
    @course.move_car(from, to)
    for edit snapshot in @history { snapshot.course.move_car(from, to) }
  }

  if @yard.is_gathered() { @tapestry.weave(:hand, @yard.lead) }
  replan(edit @course.plan, forecast_for(@yard, @course.to_hump), @wanted)
  if edit @box is some(box) { box.follow_moves(moves, edit @course, @yard, @wanted) }
}

// Brings a siding as near to what's wanted as the cars in it allow.
fn relay(edit yard: Yard, siding: SidingId, wanted: Track) {
  claim is_laid_for(yard, siding, wanted)
  claim yard.lead == old yard.lead and yard.manifest == old yard.manifest
  claim yard.sidings[siding].cars == (old yard.sidings)[siding].cars
  claim every id in 0..siding_count { id == siding or yard.sidings[id] == (old yard.sidings)[id] }

  needed = yard.sidings[siding].cars.size
  track = Track { length: max(wanted.length, needed), is_open: wanted.is_open or needed > 0 }
  if not yard.lay(siding, track) { never }
}
