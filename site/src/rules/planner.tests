import ./cars { Stop, longest_train, stop_count, train_for }
import ./helpers { tracks_of }
import ./tracks { Length }
import ./yard { Yard }

// Carries out a plan in a real yard, which has its own rules, and returns how many passes it took.
fn passes_to_sort(stops: [Stop], tracks: [Track]) -> Int? {
  plan = try plan_passes(train_for(stops), tracks)
  var yard = Yard(tracks)
  expect yard.receive(train_for(stops))
  for pass in plan {
    for siding in pass { expect yard.hump(siding) }
    for siding in reverse 0..siding_count {
      while yard.draw_out(siding) {}
    }
  }

  expect yard.depart()?.map(car => car.stop) == stops.sorted()
  plan.size
}

fn backward(size: Stop) -> List<Stop> { List.filled_by(size, place => size - place) }

test "a sorted train needs no pass, even with no sidings" {
  expect passes_to_sort([1, 2, 2, 7], tracks_of([])) == 0
  expect passes_to_sort([], tracks_of([])) == 0
}

test "two interleaved stretches take one pass, however long they are" {
  expect passes_to_sort([5, 1, 6, 2, 7, 3, 8, 4], tracks_of([4, 4])) == 1
}

test "more sidings take fewer passes" {
  expect passes_to_sort(backward(16), tracks_of([16, 16])) == 4
  expect passes_to_sort(backward(16), tracks_of([16, 16, 16])) == 3
  expect passes_to_sort(backward(16), tracks_of([4, 4, 4, 4])) == 2
}

test "a siding for one car sorts a train one car at a time" {
  expect passes_to_sort(backward(20), tracks_of([1, 19])) == 19
  expect passes_to_sort(backward(20), tracks_of([19, 1])) == 19
}

test "a plan ends as soon as the train is in order" {
  expect passes_to_sort([1, 1, 1, 1, 1, 1, 2, 1, 1, 1, 1, 1], tracks_of([6, 6])) == 1
}

test "there's no plan without two open sidings and room for the train" {
  train = train_for([3, 2, 1])
  var tracks = tracks_of([9, 9])
  tracks[1].is_open = false
  expect shortage(train, tracks) == :too_few_sidings
  expect shortage(train, tracks_of([1, 1])) == :too_little_room(1)
  expect plan_passes(train, tracks) is none
}

test "any train is sorted by any yard that has room" (stops: List<Stop>, tracks: [Track; 8]) {
  can_sort = stops == stops.sorted() or shortage(train_for(stops), tracks) is none
  expect (passes_to_sort(stops, tracks) is not none) == can_sort
}

test "the longest trains are sorted in yards with no room to spare" (seed: u32) {
  var rng = random.new(seed), lengths = List<Length>.filled(2 + rng.below(7), 1)
  while lengths.sum(length => Int(length)) < longest_train {
    edit length = lengths[rng.below(1 + rng.below(lengths.size))]
    length = min(length + 1, 22)
  }

  stops = List<Stop>.filled_by(longest_train, _ => rng.between(1, stop_count))
  expect passes_to_sort(stops, tracks_of(lengths)) is not none
}

test "long sidings take as few passes as the stretches allow" (seed: u32) {
  var rng = random.new(seed)
  stops = List<Stop>.filled_by(22, _ => rng.between(1, stop_count))
  sidings = rng.between(2, siding_count)
  passes = passes_to_sort(stops, tracks_of(List<Length>.filled(sidings, 22))) else panic("no plan")
  expect passes == 0 or sidings.pow(passes - 1) < find_stretches(train_for(stops)).size
}

test "in a roomy yard, even a long plan's first pass joins up many stretches" {
  var rng = random.new(each(0..20)), stops = backward(30)
  rng.shuffle(edit stops)
  train = train_for(stops)
  plan = plan_passes(train, tracks_of([11, 16, 13, 9])) else panic("no plan")
  expect stretch_counts(plan, train)[0] * 4 <= find_stretches(train).size * 3
}
