// Lemmas for the dispatcher's claims. None of this runs.
part of dispatcher

proof fn gathered_outcome(yard: Yard, pass: [SidingId]) {
  require yard.is_gathered()
  claim outcome(yard, pass) == if pass.size == 0 { yard.lead } else { pulled_back(yard.lead, pass) }
}

proof fn humping_keeps_outcome(before: Yard, after: Yard, to_hump: [SidingId]) {
  require to_hump.size == before.lead.size > 0 and after.lead == before.lead[1..]
  require every id in 0..siding_count {
    after.sidings[id].cars
      == if id == to_hump[0] {
        before.sidings[id].cars + [before.lead[0]]
      } else {
        before.sidings[id].cars
      }
  }

  claim outcome(after, to_hump[1..]) == outcome(before, to_hump)

  prove every id in 0..siding_count {
    bound_for(id, after, to_hump[1..]) == bound_for(id, before, to_hump)
  }
}

// A switch list that isn't empty has a siding for every car on the lead, and room for it there.
proof fn switch_list_fits(course: Course, yard: Yard, wanted: [Track]) {
  spec pass = course.switch_list(yard)

  require wanted.size == siding_count and is_workable(course, yard, wanted)

  claim leaves_room(wanted, yard, pass)
  claim if pass.size > 0 { pass.size == yard.lead.size and has_next_car(course) }
  claim if yard.is_gathered() { outcome(yard, course.to_hump) == yard.lead }
}

// A course still works once its next car has gone over, and the pass will leave the same train.
proof fn humping_keeps_course(
  course: Course,
  rest: Course,
  before: Yard,
  after: Yard,
  wanted: [Track],
) {
  spec pass = course.switch_list(before)

  require wanted.size == siding_count and is_workable(course, before, wanted) and pass.size > 0
  require rest.to_hump == pass[1..]
  require rest.plan
    == if before.is_gathered() { course.plan.map(plan => plan[1..]) } else { course.plan }
  require before.lead.size > 0 and after.lead == before.lead[1..]
  require every id in 0..siding_count {
    after.sidings[id].cars
      == if id == pass[0] {
        before.sidings[id].cars + [before.lead[0]]
      } else {
        before.sidings[id].cars
      }
  }

  claim is_workable(rest, after, wanted)
  claim outcome(after, rest.to_hump)
    == if before.is_gathered() { pulled_back(before.lead, pass) } else { outcome(before, pass) }

  switch_list_fits(course, before, wanted)
  humping_keeps_outcome(before, after, pass)
  if before.is_gathered() {
    gathered_outcome(before, pass)
    pass_keeps_size(before.lead, pass)
  }
}

proof fn laying_keeps_outcome(before: Yard, after: Yard, to_hump: [SidingId]) {
  require after.lead == before.lead
  require every id in 0..siding_count { after.sidings[id].cars == before.sidings[id].cars }
  claim outcome(after, to_hump) == outcome(before, to_hump)
}

spec fn sidings_from(from: Int, to: Int, yard: Yard) -> [Car] {
  range_list(from, to).flat_map(id => bound_for(id, yard, []))
}

proof fn collecting_keeps_outcome(before: Yard, after: Yard, siding: SidingId) {
  require after.lead == before.sidings[siding].cars + before.lead
  require every id in 0..siding { after.sidings[id].cars == before.sidings[id].cars }
  require every id in siding..siding_count { after.sidings[id].cars.size == 0 }
  require every id in siding + 1..siding_count { before.sidings[id].cars.size == 0 }
  claim outcome(after, []) == outcome(before, [])

  prove every id in 0..siding_count { bound_for(id, after, []) == after.sidings[id].cars }
  prove every id in 0..siding_count { bound_for(id, before, []) == before.sidings[id].cars }

  prove sidings_from(0, siding, after) == sidings_from(0, siding, before)
  prove sidings_from(siding, siding_count, after).size == 0
  prove sidings_from(siding + 1, siding_count, before).size == 0

  range_list_join(0, siding, siding_count)
  range_list_join(0, siding + 1, siding_count)
  prove sidings_from(0, siding_count, after) == sidings_from(0, siding, after)
  prove sidings_from(0, siding_count, before) == sidings_from(0, siding + 1, before)
  prove sidings_from(0, siding + 1, before)
    == sidings_from(0, siding, before) + before.sidings[siding].cars
}

proof fn more_room_keeps_plan(plan: [Pass], train: [Car], before: [Track], after: [Track]) {
  require before.size == after.size
    and every id, track in before { track.room() <= after[id].room() }
  require is_good_plan(plan, train, before)
  claim is_good_plan(plan, train, after)

  if plan.size > 0 {
    more_room_keeps_plan(plan[1..], pulled_back(train, plan[0]), before, after)
  }
}

proof fn pass_keeps_size(train: [Car], pass: [SidingId]) {
  require pass.size == train.size
  claim pulled_back(train, pass).size == train.size

  prove range_list(0, siding_count).sum(id => rolled_into(id, train, pass).size) == train.size by {
    every_car_rolls(train, pass)
  }
}

proof fn every_car_rolls(train: [Car], pass: [SidingId]) {
  require pass.size == train.size
  claim range_list(0, siding_count).sum(id => rolled_into(id, train, pass).size) == train.size

  if train.size > 0 { every_car_rolls(train[1..], pass[1..]) }
}

proof fn first_cars_fit(first: [SidingId], pass: [SidingId], wanted: [Track], yard: Yard) {
  require first.is_prefix_of(pass) and leaves_room(wanted, yard, pass)
  claim leaves_room(wanted, yard, first)
}

proof fn whole_on_lead(yard: Yard) {
  claim if yard.is_empty() { yard.manifest.size == 0 }
  claim if yard.lead == yard.manifest { yard.is_gathered() }

  if yard.manifest.size > 0 { prove yard.manifest.count_of(yard.manifest[0]) > 0 }
  if yard.sidings.find_where(siding => siding.cars.size > 0) is some(id) {
    car = yard.sidings[id].cars[0]
    prove yard.sidings[id].cars.count_of(car) > 0
  }
}
