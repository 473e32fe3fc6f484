// Plans the passes that put a train in order.
//
// If each open siding holds the whole train, the stretches can simply be dealt out in turn, and no
// plan is shorter. Otherwise the best plan is hard to find, so the planner drafts several and keeps
// the best. But it always knows when a single pass will do.
import random { Rng }
import ./cars { Car, in_delivery_order, is_deliverable }
import ./cutting { Block, RankedPass, Weights, cut_blocks }
import ./passes { Pass, after_pass, is_good_plan, sorts }
import ./recutting { recut_setbacks }
import ./routing { sorting_pass }
import ./stretches { find_stretches }
import ./tracks { Track, rooms_of, siding_count, total_room }

const most_drafts = 24

// These put the stretches first, and the crowding last. So the most jumbled block is always cut
// somewhere, and a draft always comes to an end.
const strict = Weights { stretches: 10_000.0, length: 100.0, crowding: 1.0 }

// Why a jumbled train can't be sorted. One siding gives a train back just as it was.
pub type Shortage = too_few_sidings | too_little_room(missing: Int)

// Whether two sidings are open, and the open ones have room for this many cars between them.
pub spec fn can_sort(size: Int, tracks: [Track]) -> Bool {
  tracks.count(track => track.is_open and track.length > 0) >= 2 and room_in(tracks) >= size
}

pub spec fn room_in(tracks: [Track]) -> Int {
  tracks.sum(track => if track.is_open { track.length } else { 0 })
}

pub fn shortage(train: [Car], tracks: [Track]) -> Shortage? {
  claim (result is none) == can_sort(train.size, tracks)
  claim if result is some(:too_little_room(missing)) { room_in(tracks) + missing == train.size }

  room = total_room(tracks)
  if open_count(tracks) < 2 { return :too_few_sidings }
  if room < train.size { return :too_little_room(train.size - room) }
  none
}

fn open_count(tracks: [Track]) -> Int { tracks.count(track => track.room() > 0) }

pub fn plan_passes(train: [Car], tracks: [Track]) -> List<Pass>? {
  require tracks.size == siding_count
  claim if in_delivery_order(train) { result is some(plan) and plan.is_empty() }
  claim if result is some(plan) { is_good_plan(plan, train, tracks) }
  claim (result is not none) == (is_deliverable(train) or can_sort(train.size, tracks))

  is_sorted = in_delivery_order(train)
  if not is_sorted and shortage(train, tracks) is not none { return none }
  plan: List<Pass> = if is_sorted { [] } else { best_draft(train, rooms_of(tracks)) }
  if not sorts(plan, train, tracks) { panic("the planner drafted a plan that doesn't work") }
  finished_early(plan, train, tracks)
}

// The plan up to the first time that one pass can sort the train, and then that pass.
pub fn finished_early(plan: [Pass], train: [Car], tracks: [Track]) -> List<Pass> {
  proved require tracks.size == siding_count and is_good_plan(plan, train, tracks)
  claim result.size <= plan.size and is_good_plan(result, train, tracks)

  if plan.size <= 1 { return plan }
  held = List<List<Car>>.filled(siding_count, [])
  if sorting_pass(train, held, rooms_of(tracks)) is some(pass) {
    if not sorts([pass], train, tracks) { panic("the planner's single pass doesn't work") }
    return [pass]
  }

  plan[..1] + finished_early(plan[1..], after_pass(train, plan[0]), tracks)
}

fn best_draft(train: [Car], rooms: [Size]) -> List<Pass> {
  var stretch_of = List<Int>(), ranks = List<Size>.filled(train.size, 0)
  for number, stretch in find_stretches(train) {
    for place in stretch {
      ranks[place] = stretch_of.size
      stretch_of.push(number)
    }
  }

  first = draft(stretch_of, rooms, strict, train.size) else panic("a strict draft always ends")
  var drafts: List<List<RankedPass>> = [first]
  var best = by_place(first, train, ranks)
  var rng = random.new(1)
  for _ in 1..most_drafts {
    by_rank = draft(stretch_of, rooms, random_weights(edit rng), best.size) else continue
    plan = by_place(by_rank, train, ranks)
    is_better = demerits(plan, train) < demerits(best, train)
    drafts.insert(if is_better { 0 } else { drafts.size }, by_rank)
    if is_better { best = plan }
  }

  // The best draft comes first, and nearly always serves. But steady progress isn't worth a pass.
  for by_rank in drafts {
    plan = by_place(recut_setbacks(by_rank, copy train, copy ranks, rooms), train, ranks)
    if plan.size <= best.size and not has_setback(plan, train) { return plan }
  }

  best
}

fn has_setback(plan: [Pass], train: [Car]) -> Bool {
  var before: Int = find_stretches(train).size
  for after in stretch_counts(plan, train) {
    if after > before { return true }
    before = after
  }

  false
}

fn random_weights(edit rng: Rng) -> Weights {
  Weights {
    stretches: 1.0,
    length: rng.float() * 2.0,
    crowding: rng.float().powi(2) * 6.0,
    pieces: rng.float().powi(3) * 60.0,
  }
}

// Of two plans that are equally short, the better one brings order sooner.
fn demerits(plan: [Pass], train: [Car]) -> (Int, Int) {
  (plan.size, stretch_counts(plan, train).sum())
}

// How many stretches are left after each pass.
pub fn stretch_counts(plan: [Pass], take train: List<Car>) -> List<Int> {
  var counts = List<Int>()
  for pass in plan {
    train = after_pass(train, pass)
    counts.push(find_stretches(train).size)
  }

  counts
}

// Passes that sort the train, or none if it takes more than `most_passes`.
fn draft(
  stretch_of: [Int],
  rooms: [Size],
  weights: Weights,
  most_passes: Int,
) -> List<RankedPass>? {
  var plan = List<RankedPass>(), blocks: List<Block> = [Block { from: 0, to: stretch_of.size }]
  while blocks.any(block => block.stretch_count(stretch_of) > 1) {
    if plan.size == most_passes { return none }
    (pass, pieces) = cut_blocks(blocks, stretch_of, copy rooms, weights)
    plan.insert(0, pass)
    blocks = pieces
  }

  plan
}

// Lists each pass in the order that the cars will come to the hump. A draft ranks even the cars for
// one stop, so the train may be in delivery order before the draft is over.
fn by_place(by_rank: [RankedPass], take train: List<Car>, take ranks: List<Size>) -> List<Pass> {
  var plan = List<Pass>()
  for ranked in by_rank {
    if in_delivery_order(train) { break }
    pass = ranked.by_place(ranks)
    (train, ranks) = (after_pass(train, pass), after_pass(ranks, pass))
    plan.push(pass)
  }

  plan
}
