import ./cars { Stop, longest_train, stop_count, train_for }
import ./helpers { opening_yard, tracks_of, unsorted_by }
import ./timetable { Service, Timetable, shortest_train }
import ./tracks { Length, SidingId, longest_siding }
import ./yard { Yard }

// Carries out a plan in a real yard, which has its own rules, and returns how many passes it took.
fn passes_to_sort(stops: [Stop], tracks: [Track]) -> Int? {
  plan = try plan_passes(train_for(stops), tracks)
  var yard = Yard(tracks)
  expect yard.receive(train_for(stops))
  for pass in plan {
    for siding in pass { expect yard.hump(siding) }
    for siding in reverse 0..siding_count {
      while yard.draw_out(siding) {}
    }
  }

  expect yard.depart()?.map(car => car.stop) == stops.sorted()
  plan.size
}

fn backward(size: Stop) -> List<Stop> { List.filled_by(size, place => size - place) }

// Two or more sidings that hold this many cars between them.
fn yard_for(room: Int, edit rng: Rng) -> List<Track> {
  var lengths = List<Length>.filled(rng.between(2, siding_count), 1)
  while lengths.sum(length => Int(length)) < room {
    edit length = lengths[rng.below(1 + rng.below(lengths.size))]
    length = min(length + 1, longest_siding)
  }

  rng.shuffle(edit lengths)
  tracks_of(lengths)
}

test "a sorted train needs no pass, even with no sidings" {
  expect passes_to_sort([1, 2, 2, 7], tracks_of([])) == 0
  expect passes_to_sort([], tracks_of([])) == 0
}

test "two interleaved stretches take one pass, however long they are" {
  expect passes_to_sort([5, 1, 6, 2, 7, 3, 8, 4], tracks_of([4, 4])) == 1
}

test "more sidings take fewer passes" {
  expect passes_to_sort(backward(16), tracks_of([16, 16])) == 4
  expect passes_to_sort(backward(16), tracks_of([16, 16, 16])) == 3
  expect passes_to_sort(backward(16), tracks_of([4, 4, 4, 4])) == 2
}

test "a siding for one car sorts a train one car at a time" {
  expect passes_to_sort(backward(20), tracks_of([1, 19])) == 19
  expect passes_to_sort(backward(20), tracks_of([19, 1])) == 19
}

test "a plan ends as soon as the train is in order" {
  expect passes_to_sort([1, 1, 1, 1, 1, 1, 2, 1, 1, 1, 1, 1], tracks_of([6, 6])) == 1
}

test "cars that share a stop are divided between sidings, if that saves passes" {
  expect passes_to_sort([1, 1, 1, 1, 1, 1, 1, 1, 1, 2, 1, 2], tracks_of([0, 0, 1, 12])) == 1
  expect passes_to_sort([1, 2, 1, 2, 1, 2, 1, 2, 1, 2, 1, 2], tracks_of([4, 4, 4])) == 1
  expect passes_to_sort([3, 2, 1, 3, 2, 1, 3, 2, 1, 3, 2, 1], tracks_of([3, 3, 3, 3])) == 1
}

test "a train that one pass can sort takes one, however tight the yard" (seed: u32) {
  set_time_limit(2m)
  var rng = random.new(seed), pass = List<SidingId>()
  size = rng.between(shortest_train, longest_train)
  tracks = yard_for(size + rng.below(3), edit rng)
  for siding, track in tracks { pass.grow_by(track.length, siding) }
  rng.shuffle(edit pass)
  stops = unsorted_by(pass[..size], edit rng)
  expect passes_to_sort(stops, tracks) == Int(stops != stops.sorted())
}

test "a longer plan takes one more pass, from the first time that one will do" (seed: u32) {
  set_time_limit(2m)
  var rng = random.new(seed)
  var train = train_for(List<Stop>.filled_by(8, _ => rng.between(1, 3)))
  short = rng.between(1, 4)
  tracks = tracks_of([short, 8 - short])
  all = List.filled_by(256, n => List<SidingId>.filled_by(8, place => (n >> place) & 1))
  plan = plan_passes(train, tracks) else panic("no plan")
  for at, pass in plan {
    expect all.any(single => sorts([single], train, tracks)) == (at == plan.size - 1)
    train = after_pass(train, pass)
  }
}

test "there's no plan without two open sidings and room for the train" {
  train = train_for([3, 2, 1])
  var tracks = tracks_of([9, 9])
  tracks[1].is_open = false
  expect shortage(train, tracks) == :too_few_sidings
  expect shortage(train, tracks_of([1, 1])) == :too_little_room(1)
  expect plan_passes(train, tracks) is none
}

test "any train is sorted by any yard that has room" (stops: List<Stop>, tracks: [Track; 8]) {
  is_sortable = stops == stops.sorted() or shortage(train_for(stops), tracks) is none
  expect (passes_to_sort(stops, tracks) is not none) == is_sortable
}

test "every train of five is sorted by every yard of three sidings that only just holds it" {
  set_time_limit(2m)
  stops = List<Stop>.filled_by(5, _ => each(1, 2, 3, 4))
  for first in 0..=4 {
    for second in max(1 - first, 0)..=min(5 - first, 4) {
      tracks = tracks_of([first, 0, 0, second, 0, 0, 0, 5 - first - second])
      expect passes_to_sort(stops, tracks) is not none
    }
  }
}

test "the longest trains are sorted in yards with no room to spare" (seed: u32) {
  var rng = random.new(seed)
  tracks = yard_for(longest_train, edit rng)
  stops = List<Stop>.filled_by(longest_train, _ => rng.between(1, stop_count))
  expect passes_to_sort(stops, tracks) is not none
}

// The fewest passes that could join a train's stretches, with this many sidings open.
fn fewest_passes(stops: [Stop], sidings: Int) -> Int {
  var passes = 0
  while sidings.pow(passes) < find_stretches(train_for(stops)).size { passes += 1 }
  passes
}

test "a pass joins no more stretches into one than it has sidings" (cars: List<(Stop, SidingId)>) {
  (train, pass) = (train_for(cars.map(car => car.0)), cars.map(car => car.1))
  expect find_stretches(train).size
    <= Set.of(pass).size * find_stretches(after_pass(train, pass)).size
}

// This many sidings that each hold a train of this size, among others that are closed or not laid.
fn long_tracks(sidings: Int, size: Int, edit rng: Rng) -> List<Track> {
  var tracks = List.filled_by(siding_count, id => {
    length = rng.between(size, longest_siding)
    if id < sidings { return Track { length } }
    if rng.below(2) == 0 { Track { length, is_open: false } } else { Track {} }
  })

  rng.shuffle(edit tracks)
  tracks
}

test "sidings that each hold the whole train take as few passes as the stretches allow" (
  seed: u32,
) {
  set_time_limit(2m)
  var rng = random.new(seed)
  for size in [rng.between(2, longest_siding - 1), longest_siding] {
    last_stop = if rng.below(3) == 0 { 5 } else { stop_count }
    stops = List<Stop>.filled_by(size, _ => rng.between(1, last_stop))
    sidings = rng.between(2, siding_count)
    expect passes_to_sort(stops, long_tracks(sidings, size, edit rng))
      == fewest_passes(stops, sidings)
  }
}

// These have the most stretches, and so reach each power of the number of sidings.
test "so does a backward train of any size, on sidings that only just hold it" {
  (size, sidings) = (each(1..=longest_siding), each(2..=siding_count))
  expect passes_to_sort(backward(size), tracks_of(List<Length>.filled(sidings, size)))
    == fewest_passes(backward(size), sidings)
}

// README.md warns of this. If a better planner fails it, that warning needs another look.
test "a train that no siding holds may take a pass more than its stretches allow" {
  stops: List<Stop> = [
    8, 15, 27, 28, 23, 26, 23, 7, 19, 22, 25, 8, 4, 6, 14, 18, 22, 6, 1, 29, 14, 30, 24, 11, 23, 17,
    15, 29, 16, 17, 23, 26, 10, 13, 9, 26,
  ]

  expect fewest_passes(stops, 2) == 4 and passes_to_sort(stops, tracks_of([22, 22])) == 5
}

test "in a roomy yard, even a long plan's first pass joins up many stretches" {
  var rng = random.new(each(0..20)), stops = backward(30)
  rng.shuffle(edit stops)
  train = train_for(stops)
  plan = plan_passes(train, tracks_of([11, 16, 13, 9])) else panic("no plan")
  expect stretch_counts(plan, train)[0] * 4 <= find_stretches(train).size * 3
}

// The numbers that the tapestry will have under a train's stripes.
fn counts_for(stops: [Stop], tracks: [Track]) -> List<Int> {
  train = train_for(stops)
  plan = plan_passes(train, tracks) else panic("no plan")
  [Int(find_stretches(train).size)] + stretch_counts(plan, train)
}

test "a riffled train in a tight yard isn't broken into more stretches on its way" {
  stops: List<Stop> = [16, 8, 17, 23, 1, 10, 25, 19, 26, 20, 11, 13, 2, 4, 22, 28, 30, 5, 14, 7]
  counts = counts_for(stops, tracks_of([3, 4, 2, 1, 2, 7, 1]))
  expect counts.size == 3 and counts[0] == 4
  expect counts[1] <= 4
}

test "no pass leaves any kind of train in more stretches, however tight the yard" (seed: u32) {
  set_time_limit(2m)
  var rng = random.new(seed), timetable = Timetable(seed)
  for service in Service.all {
    timetable.request = service
    train = timetable.next(rng.between(shortest_train, longest_train)).cars
    tracks = yard_for(train.size + rng.below(3), edit rng)
    counts = counts_for(train.map(car => car.stop), tracks)
    expect counts == counts.sorted().reversed()
  }
}

test "nor does one where a single long siding makes the cut hard to find, or cars share stops" {
  (lengths, stops): (List<Length>, List<Stop>) = each(
    (
      [7, 2, 5, 3, 16, 3, 1],
      [
        23, 1, 24, 1, 8, 2, 9, 10, 11, 16, 25, 3, 11, 16, 17, 26, 26, 27, 12, 4, 13, 5, 18, 14, 6,
        19,
        28, 15, 29, 20, 6, 21, 21, 7, 22, 30,
      ],
    ),
    (
      [3, 1, 7, 2, 12],
      [5, 20, 1, 25, 15, 15, 30, 5, 10, 15, 30, 30, 20, 5, 10, 1, 25, 25, 15, 1, 5, 1, 10, 25, 20],
    ),
  )

  counts = counts_for(stops, tracks_of(lengths))
  expect counts == counts.sorted().reversed()
}

// No claim limits a plan's length, so this stops one that works but dawdles.
test "in the opening yard, a train takes at most one pass more than its stretches allow" (
  seed: u32,
) {
  set_time_limit(2m)
  var timetable = Timetable(seed)
  for service in Service.all {
    timetable.request = service
    stops = timetable.next(longest_train).cars.map(car => car.stop)
    expect passes_to_sort(stops, tracks_of(opening_yard)) is some(passes)
      and passes <= fewest_passes(stops, 4) + 1
  }
}

test "of two plans that are equally short, the one that joins stretches sooner is better" {
  train = train_for([4, 3, 2, 1])
  brisk: List<Pass> = [[2, 1, 0, 2], [1, 1, 2, 0]]
  slow: List<Pass> = [[1, 1, 1, 0], [0, 3, 2, 1]]
  expect stretch_counts(brisk, train) == [2, 1] and stretch_counts(slow, train) == [3, 1]
  expect demerits(brisk, train) < demerits(slow, train)
}
