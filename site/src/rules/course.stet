// What's in store for a train, and how that's worked out again when something changes.
part of dispatcher

pub data Course {
  // The sidings for the cars that this pass has yet to hump. It's empty between passes.
  to_hump: Pass = [],
  // The passes that haven't begun. It's none if the sidings can't sort the train.
  plan: List<Pass>? = some([]),
}

// ## What makes a course a good one

// Whether the rest of the pass can be carried out, and the plan takes over where that leaves off.
spec fn is_workable(course: Course, yard: Yard, wanted: [Track]) -> Bool {
  covers_lead(course.to_hump, yard)
    and leaves_room(wanted, yard, course.to_hump)
    and suits(course.plan, outcome(yard, course.to_hump), wanted)
}

spec fn covers_lead(to_hump: [SidingId], yard: Yard) -> Bool {
  to_hump.size == 0 or (to_hump.size == yard.lead.size and not yard.is_gathered())
}

// How many more cars a siding may be sent.
spec fn room_left(wanted: [Track], yard: Yard, id: Int) -> Int {
  if 0 <= id < min(wanted.size, siding_count) and wanted[id].is_open {
    max(wanted[id].length - yard.sidings[id].cars.size, 0)
  } else {
    0
  }
}

spec fn leaves_room(wanted: [Track], yard: Yard, to_hump: [SidingId]) -> Bool {
  every id in 0..siding_count { to_hump.count(to => to == id) <= room_left(wanted, yard, id) }
}

spec fn can_take_lead(wanted: [Track], yard: Yard) -> Bool {
  range_list(0, siding_count).sum(id => room_left(wanted, yard, id)) >= yard.lead.size
}

// Whether there's a plan just when the train can be sorted, and it's one that sorts it.
spec fn suits(plan: List<Pass>?, train: [Car], tracks: [Track]) -> Bool {
  (plan is not none) == (is_deliverable(train) or can_sort(train.size, tracks))
    and if plan is some(passes) { is_good_plan(passes, train, tracks) }
}

// The cars that a siding will have once the rest of the pass has gone over the hump.
spec fn bound_for(id: Int, yard: Yard, to_hump: [SidingId]) -> [Car] {
  if 0 <= id < siding_count {
    yard.sidings[id].cars + rolled_into(id, yard.lead, to_hump)
  } else {
    []
  }
}

// The train as it will stand once the pass that's under way is over. Any car on the lead that isn't
// waiting for the hump has been collected already.
spec fn outcome(yard: Yard, to_hump: [SidingId]) -> [Car] {
  collected: [Car] = if to_hump.size == 0 { yard.lead } else { [] }
  range_list(0, siding_count).flat_map(id => bound_for(id, yard, to_hump)) + collected
}

// ## Following a course

// The sidings for the cars on the lead, in the pass that's under way or about to begin.
fn Course.switch_list(self, yard: Yard) -> Pass {
  if yard.is_gathered() and @plan is some(passes) and passes.first() is some(pass) {
    pass
  } else {
    @to_hump
  }
}

spec fn has_next_car(course: Course) -> Bool {
  course.to_hump.size > 0 or (course.plan is some(plan) and plan.size > 0 and plan[0].size > 0)
}

// Takes the next car off the switch list, and returns its siding. It may begin the next pass.
fn Course.advance(edit self) -> SidingId {
  proved require has_next_car(self)

  if @to_hump.is_empty() and edit @plan is some(plan) { @to_hump = plan.remove(0) }
  @to_hump.remove(0)
}

fn forecast_for(yard: Yard, to_hump: [SidingId]) -> List<Car> {
  proved require to_hump.is_empty() or to_hump.size == yard.lead.size
  claim result == outcome(yard, to_hump)

  var train = List<Car>()
  for id in 0..siding_count {
    invariant train == range_list(0, id).flat_map(done => bound_for(done, yard, to_hump))

    train.extend(yard.sidings[id].cars)
    train.append(cars_for(id, yard.lead[..to_hump.size], to_hump))
  }

  train + yard.lead[to_hump.size..]
}

// ## Changing course

// The course that this one becomes, on sidings like these. If they can't take the cars that it has
// yet to hump, it humps no more.
fn Course.adapted(take self, yard: Yard, wanted: [Track]) -> Course {
  require wanted.size == siding_count
  proved require covers_lead(@to_hump, yard)
  claim is_workable(result, yard, wanted)
  claim if leaves_room(wanted, yard, old @to_hump) { result.to_hump == old @to_hump }
  claim if not old @to_hump.is_empty() { result.to_hump.is_empty() != can_take_lead(wanted, yard) }
  claim if old @plan is some(before)
      and is_good_plan(before, outcome(yard, result.to_hump), wanted)
      and (is_deliverable(outcome(yard, result.to_hump))
        or can_sort(outcome(yard, result.to_hump).size, wanted)) {
    result.plan is some(after) and after.size <= before.size
  }

  if not @to_hump.is_empty() {
    held = yard.sidings.map(siding => siding.cars)
    @to_hump = rerouted(@to_hump, yard.lead, held, rooms_left(wanted, yard)) else []
  }

  replan(edit @plan, forecast_for(yard, @to_hump), wanted)
  self
}

// The course that this one becomes, with `pass` in place of its switch list.
fn Course.diverted(take self, pass: Pass, yard: Yard, wanted: [Track]) -> Course {
  require wanted.size == siding_count
  proved require pass.size == yard.lead.size > 0 and leaves_room(wanted, yard, pass)
  proved require if yard.is_gathered() {
    is_workable(self, yard, wanted) and not @switch_list(yard).is_empty()
  }

  claim is_workable(result, yard, wanted) and result.switch_list(yard) == pass

  if not yard.is_gathered() {
    replan(edit @plan, forecast_for(yard, pass), wanted)
    return Course { to_hump: pass, plan: @plan }
  }

  proof gathered_outcome(yard, [])
  proof gathered_outcome(yard, pass)
  proof pass_keeps_size(yard.lead, pass)
  var later: List<Pass>? = copy (@plan else never)[1..]
  replan(edit later, forecast_for(yard, pass), wanted)
  Course { plan: [pass] + (later else never) }
}

// A car that's moved in the middle of a pass keeps its siding.
fn Course.move_car(edit self, from: Size, to: Size) {
  require @to_hump.is_empty() or max(from, to) < @to_hump.size

  if @to_hump.is_empty() { return }
  siding = @to_hump.remove(from)
  @to_hump.insert(to, siding)
}

// The planner doesn't always find the shortest plan, so the old one stays if it still works and is
// shorter.
fn replan(edit plan: List<Pass>?, train: [Car], tracks: [Track]) {
  require tracks.size == siding_count
  claim suits(plan, train, tracks)
  claim if old plan is some(kept) and plan is some(now) and is_good_plan(kept, train, tracks) {
    now.size <= kept.size
  }

  fresh = plan_passes(train, tracks)
  if plan is some(passes) and fresh is some(rival) and sorts(passes, train, tracks) {
    kept = finished_early(passes, train, tracks)
    plan = if kept.size < rival.size { kept } else { rival }
  } else {
    plan = fresh
  }
}

fn rooms_left(wanted: [Track], yard: Yard) -> List<Size> {
  require wanted.size == siding_count

  List.filled_by(siding_count, id => max(wanted[id].room() - yard.sidings[id].cars.size, 0))
}
