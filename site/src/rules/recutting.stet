// Chooses the sidings for a pass again, if a draft's would leave the train in more stretches.
//
// A draft only cares that each block comes out in order, and fills up the sidings with no regard
// for the order between blocks. So the same blocks can usually be cut in a way that keeps more of
// it. Cars are counted by their rank here, as they are in cutting.stet.
import ./cars { Car }
import ./cutting { RankedPass }
import ./passes { after_pass }
import ./stretches { find_stretches }
import ./tracks { SidingId, longest_siding, siding_count }

// A search usually tries under a hundred states, but one that starts badly can try millions. So
// it's given up early, and made again with the sidings in another order, and then with more
// patience.
const state_limits: List<Int> = [3000, 200_000]

// Each of these gives another order. See `cost_of`.
const step_costs: List<Int> = [longest_siding, 0, 4, 2, 1]

// `place` is where the car stands before the pass.
data RankedCar { place: Size, begins_block: Bool }

// `sidings` has the choices so far, and `rooms` is what they've left. A state is the last choice,
// the breaks that may still be made, and the rooms.
type Search {
  step_cost: Int,
  most_states: Int,
  sidings: List<SidingId> = [],
  rooms: List<Size>,
  tried: Set<(SidingId, Int, List<Size>)> = Set(),
}

// The draft, with each pass that would lose order cut again, unless no better cut is found. `ranks`
// has the rank of each car in the train.
pub fn recut_setbacks(
  take draft: List<RankedPass>,
  take train: List<Car>,
  take ranks: List<Size>,
  rooms: [Size],
) -> List<RankedPass> {
  for at in 0..draft.size {
    stretch_count = find_stretches(train).size
    if stretch_count == 1 { break }
    after = after_pass(train, draft[at].by_place(ranks))
    if find_stretches(after).size > stretch_count
        and recut(ranked_cars(ranks, draft[at + 1..]), rooms, stretch_count) is some(better) {
      draft[at] = better
    }

    pass = draft[at].by_place(ranks)
    (train, ranks) = (after_pass(train, pass), after_pass(ranks, pass))
  }

  draft
}

// A block's cars stay together through all of the later passes.
fn ranked_cars(ranks: [Size], later: [RankedPass]) -> List<RankedCar> {
  List.filled_by(ranks.size, rank => RankedCar {
    place: ranks.find(rank) else panic("every rank has a car"),
    begins_block: rank > 0 and later.any(pass => pass.sidings[rank] != pass.sidings[rank - 1]),
  })
}

// A pass that leaves every block in order, and the train in no more than this many stretches.
fn recut(cars: [RankedCar], rooms: [Size], most_stretches: Int) -> RankedPass? {
  for most_states in state_limits {
    for step_cost in step_costs {
      var search = Search { step_cost, most_states, rooms }
      if search.finish(cars, most_stretches - 1) { return RankedPass { sidings: search.sidings } }
    }
  }

  none
}

fn Search.finish(edit self, cars: [RankedCar], breaks_left: Int) -> Bool {
  (rank, last) = (@sidings.size, @sidings.last() else 0)
  if rank == cars.size { return true }
  if @tried.size == @most_states or not @tried.add((last, breaks_left, @rooms)) { return false }

  // A choice breaks the stretch if it leaves this car nearer the tail than the last.
  var choices = List<(SidingId, Bool)>.filled_by(
    siding_count,
    siding => (siding, rank > 0 and (siding, cars[rank].place) < (last, cars[rank - 1].place)),
  )

  choices.sort_by(((siding, is_break)) => (is_break, @cost_of(last, siding)))
  for (siding, is_break) in choices {
    if @rooms[siding] == 0 { continue }
    if is_break and (breaks_left == 0 or not cars[rank].begins_block) { continue }

    @sidings.push(siding)
    @rooms[siding] -= 1
    if @finish(cars, breaks_left - Int(is_break)) { return true }
    _ = @sidings.pop()
    @rooms[siding] += 1
  }

  false
}

// A siding is likelier to serve if it comes soon after the last car's, or has plenty of room.
fn Search.cost_of(self, last: SidingId, siding: SidingId) -> Int {
  (siding - last).floor_mod(siding_count) * @step_cost - @rooms[siding]
}

test "a break is only made where a block begins, and only if one more stretch is allowed" {
  // The middle two cars are out of order, and the first two can't have a siding to themselves.
  rooms: List<Size> = [1, 3, 0, 0, 0, 0, 0, 0]
  places: List<Size> = [2, 3, 0, 1]
  one_block = places.map(place => RankedCar { place, begins_block: false })
  two_blocks = places.map(place => RankedCar { place, begins_block: place == 0 })
  expect recut(one_block, rooms, 2) is none and recut(two_blocks, rooms, 1) is none
  expect recut(two_blocks, rooms, 2) == RankedPass { sidings: [0, 1, 1, 1] }
}
