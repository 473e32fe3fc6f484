// Follows the signal box with a plain model of the choices and the score, through any mix of
// presses. The trains are short, so that each hint can be compared with every way to end the pass.
import random { Rng }
import ./cars { Stop }
import ./dispatcher { Dispatcher }
import ./helpers { dispatcher_with, run, work }
import ./passes { load }
import ./scorecard { Score }
import ./tracks { SidingId, Track }

const size = 6

// All but `dispatcher` is the model. Only the first three sidings are ever laid.
type Watch {
  dispatcher: Dispatcher,
  has_box: Bool = false,
  choices: List<SidingId> = [],
  // The choices before each change of this pause, with the sidings as they then were.
  before_changes: List<(List<Track>, List<SidingId>)> = [],
  has_strayed: Bool = false,
  // These are set by the first car that a person sends.
  scored_tracks: List<Track>? = none,
  par: Int? = none,
}

fn Watch.spare(self, siding: SidingId, choices: [SidingId]) -> Int {
  (track, held) = (@dispatcher.wanted[siding], @dispatcher.yard.sidings[siding].cars.size)
  if track.is_open { max(track.length - held, 0) - load(choices, siding) } else { 0 }
}

fn Watch.is_humping(self) -> Bool { @dispatcher.order() is :hump | :hold }

fn Watch.accepts(self, siding: SidingId, choices: [SidingId]) -> Bool {
  @is_humping() and choices.size < @dispatcher.yard.lead.size and @spare(siding, choices) > 0
}

// Whether some pass that begins with these choices sorts the train.
fn Watch.can_sort_after(self, choices: [SidingId]) -> Bool {
  yard = @dispatcher.yard
  if choices.size < yard.lead.size {
    return [SidingId(0), 1, 2].any(
      siding => @accepts(siding, choices) and @can_sort_after(choices + [siding])
    )
  }

  var back = yard.sidings.map(siding => siding.cars)
  for place, siding in choices { back[siding].push(yard.lead[place]) }
  stops = back.flat_map(cars => cars).map(car => car.stop)
  stops == stops.sorted()
}

fn Watch.compare(self) {
  expect @dispatcher.choices() == @choices and (@dispatcher.box is not none) == @has_box
  expect if @has_box and @choices.is_empty() {
    @dispatcher.order() != :hump
  } else {
    @dispatcher.order() != :hold
  }

  if not @has_box { return }
  for siding in 0..4 {
    expect (@dispatcher.refusal(siding) is none) == @accepts(siding, @choices)
  }

  hint = @dispatcher.hint() else return
  expect @accepts(hint, @choices)
  if @has_strayed and @can_sort_after(@choices) { expect @can_sort_after(@choices + [hint]) }
}

// The passes that the planner takes in all, if it's given the box and left alone.
fn passes_alone(take dispatcher: Dispatcher) -> Int? {
  dispatcher.hand_back()
  run(edit dispatcher)
  if dispatcher.order() == :depart { dispatcher.passes_begun } else { none }
}

// A moment of running.
fn Watch.run(edit self) {
  @dispatcher.confirm_changes()
  @before_changes.clear()
  if @scored_tracks is some(tracks) and tracks != @dispatcher.wanted { @par = none }
  if @dispatcher.order() != :hump {
    if work(edit @dispatcher) { @has_strayed = false }
    return
  }

  if not @has_box {
    @par = none
    _ = @dispatcher.hump()
    return
  }

  if @scored_tracks is none {
    (@scored_tracks, @par) = (@dispatcher.wanted, passes_alone(@dispatcher))
    expect @dispatcher.par() == @par
  }

  var planner = copy @dispatcher
  planner.hand_back()
  if planner.hump() != @choices[0] { @has_strayed = true }
  expect @dispatcher.hump() == @choices.remove(0)
}

// A change only ever drops choices, unless it undoes another. Undoing in full brings them all back.
fn Watch.set_track(edit self, siding: SidingId, track: Track) {
  if @dispatcher.wanted[siding] == track { return }
  @before_changes.push((@dispatcher.wanted, @choices))
  could_undo = not @dispatcher.history.is_empty()
  @dispatcher.set_track(siding, track)
  (first_tracks, first_choices) = copy @before_changes[0]
  wished = if could_undo and @dispatcher.choices().size > @choices.size {
    first_choices
  } else {
    @choices
  }

  var kept = List<SidingId>()
  while kept.size < wished.size and @accepts(wished[kept.size], kept) {
    kept.push(wished[kept.size])
  }

  @choices = kept
  if @dispatcher.wanted == first_tracks { expect @choices == first_choices }
}

fn Watch.press(edit self, edit rng: Rng) {
  siding = rng.below(3)
  match rng.below(25) {
    0 => {
      if @has_box { @dispatcher.hand_back() } else { @dispatcher.take_box() }
      (@has_box, @choices, @before_changes, @has_strayed) = (not @has_box, [], [], false)
    }
    1 => if @dispatcher.yard.lead.size > 1 and rng.below(3) == 0 {
      @dispatcher.move_cars([(0, 1)])
      (@choices, @before_changes, @par) = ([], [], none)
    }
    2 | 3 => {
      @dispatcher.take_back()
      if @choices.pop() is not none { @before_changes.clear() }
    }
    4 | 5 | 6 => {
      before = copy @dispatcher.wanted[siding]
      @set_track(siding, Track { length: rng.between(1, 5), is_open: rng.below(4) > 0 })
      @compare()
      if rng.below(4) > 0 { @set_track(siding, before) }
    }
    7..=16 => {
      if @has_box and @accepts(siding, @choices) {
        @choices.push(siding)
        @before_changes.clear()
      }

      @dispatcher.choose(siding)
    }
    17 => {
      @dispatcher.start_over()
      (@choices, @before_changes, @has_strayed) = ([], [], false)
      (@scored_tracks, @par) = (none, none)
    }
    else => @run()
  }

  @compare()
}

test "the choices, the hints and the score agree with the model, whatever is pressed" (seed: u32) {
  set_time_limit(3m)
  var rng = random.new(seed)
  for _ in 0..10 {
    stops = List<Stop>.filled_by(size, _ => rng.between(1, 5))
    var watch = Watch {
      dispatcher: dispatcher_with([3, 3, 2], stops, has_box: true),
      has_box: true,
    }

    for _ in 0..rng.below(80) { watch.press(edit rng) }
    if watch.dispatcher.course.plan is none {
      for siding in 0..2 { watch.set_track(siding, Track { length: size }) }
    }

    // From here the hints are followed, and give the passes that were foretold.
    foretold =
      watch.dispatcher.passes_begun + (watch.dispatcher.course.plan else panic("there's room")).size
    while watch.dispatcher.order() != :depart {
      if watch.has_box and watch.dispatcher.hint() is some(siding) {
        watch.dispatcher.choose(siding)
        watch.choices.push(siding)
      }

      watch.run()
    }

    watch.run()
    _ = watch.dispatcher.depart()
    expect watch.dispatcher.passes_begun == foretold
    expect watch.dispatcher.scorecard.last
      == watch.scored_tracks.map(_ => Score { passes: foretold, par: watch.par })
  }
}
