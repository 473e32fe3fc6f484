// Gives sidings to the cars that have yet to go over the hump, in a single pass. Throughout, `held`
// has the cars that are in each siding already, and `rooms` says how many more each may take.
import ./cars { Car, in_delivery_order, stop_count }
import ./passes { Pass, cars_for, fits, is_within, load }
import ./tracks { SidingId, siding_count }

spec fn fills(pass: [SidingId], rooms: [Size]) -> Bool {
  every siding, room in rooms { pass.count(to => to == siding) >= room }
}

// What holds of each siding's load and room holds of their totals.
pub proof fn loads_add_up(pass: [SidingId], rooms: [Size]) {
  spec total = pass.count(to => to < rooms.size)

  claim if is_within(pass, rooms) { total <= rooms.sum() }
  claim if fills(pass, rooms) { total >= rooms.sum() + Int(not is_within(pass, rooms)) }

  if rooms.size > 0 {
    last = rooms.size - 1
    loads_add_up(pass, rooms[..last])
  }
}

// The rest of a pass, once the sidings have changed. It's none if they can't take all of its cars.
pub fn rerouted(pass: [SidingId], lead: [Car], held: [List<Car>], rooms: [Size]) -> Pass? {
  require held.size == siding_count and rooms.size == siding_count and pass.size == lead.size
  claim if is_within(pass, rooms) { result is some(kept) and kept == pass }
  claim (result is none) == (rooms.sum() < lead.size)
  claim if result is some(routed) { routed.size == lead.size and is_within(routed, rooms) }

  proof loads_add_up(pass, rooms)
  if fits(pass, rooms) { pass } else { best_fit(pass, lead, held, rooms) }
}

// The choices that come before the first one for which there's no room.
pub fn fitting(choices: [SidingId], rooms: [Size]) -> Pass {
  require rooms.size == siding_count
  claim result.is_prefix_of(choices) and is_within(result, rooms)
  claim result.size == choices.size or not is_within(choices[..result.size + 1], rooms)

  var kept = Pass()
  for siding in choices {
    if load(kept, siding) >= rooms[siding] { break }
    kept.push(siding)
  }

  kept
}

// A pass that begins with a person's choices. The other cars go so that it sorts the train, if they
// can. If not, they keep their planned sidings where there's room.
pub fn steered(
  planned: [SidingId],
  choices: [SidingId],
  lead: [Car],
  held: [List<Car>],
  rooms: [Size],
) -> Pass {
  require held.size == siding_count and rooms.size == siding_count
  require choices.size <= lead.size and planned.size == lead.size
  proved require is_within(choices, rooms) and rooms.sum() >= lead.size
  claim result.size == lead.size and choices.is_prefix_of(result) and is_within(result, rooms)

  count = choices.size
  filled = List.filled_by(siding_count, id => held[id] + cars_for(id, lead[..count], choices))
  spare = List<Size>.filled_by(siding_count, id => rooms[id] - load(choices, id))
  choices + (best_fit(planned[count..], lead[count..], filled, spare) else never)
}

// Sidings that sort the train, if there are any, and otherwise as much of this pass as has room.
// It's none if the sidings can't take all of the cars.
fn best_fit(pass: [SidingId], lead: [Car], held: [List<Car>], rooms: [Size]) -> Pass? {
  require held.size == siding_count and rooms.size == siding_count and pass.size == lead.size
  claim (result is none) == (rooms.sum() < lead.size)
  claim if result is some(routed) { routed.size == lead.size and is_within(routed, rooms) }

  spilled = try spill(pass, rooms)
  sorting = sorting_pass(lead, held, rooms) else return spilled
  if not fits(sorting, rooms) { panic("the sorting pass overfills a siding") }
  sorting
}

// Each siding keeps the first of its cars, and the rest take whatever room is spare. The last car
// takes the last room, so that those come back in their order.
fn spill(take pass: Pass, rooms: [Size]) -> Pass? {
  require rooms.size == siding_count
  claim (result is none) == (rooms.sum() < old pass.size)
  claim if result is some(routed) { routed.size == old pass.size and is_within(routed, rooms) }

  for place in reverse 0..pass.size {
    invariant every id in 0..siding_count {
      pass.count(to => to == id) <= rooms[id] or pass[place..].count(to => to == id) == 0
    }

    proof loads_add_up(pass, rooms)
    if load(pass, pass[place]) > rooms[pass[place]] { pass[place] = try last_spare(pass, rooms) }
  }

  proof loads_add_up(pass, rooms)
  pass
}

fn last_spare(pass: [SidingId], rooms: [Size]) -> SidingId? {
  require rooms.size == siding_count

  for siding in reverse 0..siding_count {
    if load(pass, siding) < rooms[siding] { return siding }
  }

  none
}

// Sidings for the cars on the lead that leave the whole train in order, if there are any.
//
// The sidings come back one after another, so each takes the next cars for delivery, and as many as
// it can. Of the cars for one stop, it takes those that come last. They're the likeliest to follow
// its earlier stops, and they leave the likeliest to go ahead of the next siding's later ones.
pub fn sorting_pass(lead: [Car], held: [List<Car>], rooms: [Size]) -> Pass? {
  require held.size == siding_count and rooms.size == siding_count

  in_turn =
    List<Size>.filled_by(lead.size, place => place).sorted_by(place => (lead[place].stop, -place))
  var pass = List<SidingId>.filled(lead.size, 0), sent: Size = 0, train = List<Car>()
  for siding in 0..siding_count {
    last_stop = held[siding + 1..].flat_map(cars => cars).first()?.stop else stop_count
    var taken = List<Size>()
    for place in in_turn[sent..] {
      more = (taken + [place]).sorted()
      if more.size > rooms[siding] or lead[place].stop > last_stop { break }
      if not in_delivery_order(cars_at(more, lead)) { break }
      (taken, pass[place]) = (more, siding)
    }

    sent += taken.size
    train.append(held[siding] + cars_at(taken, lead))
  }

  if sent == lead.size and in_delivery_order(train) { pass } else { none }
}

fn cars_at(places: [Size], lead: [Car]) -> List<Car> { places.map(place => lead[place]) }
