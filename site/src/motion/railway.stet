// The railway in motion. The dispatcher says what happens next, and this takes the time to do it.
import shading { exp, sqrt }
import ../rules/cars { Car, is_deliverable }
import ../rules/dispatcher { Dispatcher }
import ../rules/timetable { Timetable }
import ../rules/tracks { SidingId, Track, siding_count, total_room }
import ../rules/yard { Yard }
import ./loom { Loom }
import ./map { Route }
import ./mover { Mover }
import ./rewind { Rewind }
import ./spur { Spur }
import ./steam { Steam }
import ./vehicles { chimney_ahead, engines }

// A panic would stop the page. This proves that the dispatcher is only asked for what it ordered.
must only panic explicitly

const humping_speed: F32 = 3
const running_speed: F32 = 17
const engine_power: F32 = 13

// A train stands this long before each pass, and before it leaves.
const standing_seconds: F32 = 3.5

// Its tail is then here, just clear of the junction.
const standing_place: F32 = -0.8

// Trains come from, and go to, places that are well out of sight.
const entrance: F32 = 45
const exit: F32 = -110

pub type Phase = arriving | standing(seconds: F32) | pushing | fetching(SidingId) | hauling

pub data Departure { name: Text, cars: List<Car>, passes: Int, engine: Mover }

pub type Railway {
  pub readonly dispatcher: Dispatcher,
  pub readonly spurs: List<Spur>,
  pub readonly train_name: Text = "",
  // An engine's place is that of its coupling, which stays put as cars come and go.
  pub readonly engine: Mover = Mover { along: entrance },
  pub readonly route: Route = :main_line,
  pub readonly phase: Phase = :arriving,
  pub readonly departure: Departure? = none,
  // The car that went over the hump in the last step, or the cars that left in it.
  pub readonly just_gone: List<Car> = [],
  pub readonly loom: Loom = Loom {},
  pub readonly steam: Steam = Steam(),
  // How far each car that a hand has displaced still has to slide to its place, by the car's id.
  pub readonly slides: List<F32> = [],
  // Where a train that's been started over is seen to be, until it's back on the lead.
  pub readonly rewind: Rewind? = none,
  pub timetable: Timetable,
} where spurs.size == siding_count
  // The engine only fetches what it was told to, whatever a person changes while it's on its way.
  claim if @phase is :fetching(siding) {
    @dispatcher.order() == :collect(siding) and @dispatcher.is_done_humping()
  }
  // Each car in a siding is shown there, and no other.
  claim every id in 0..siding_count {
    @spurs[id].id == id and @spurs[id].cars.size == @dispatcher.yard.sidings[id].cars.size
  }
  claim every car in @dispatcher.yard.manifest { car.id < @slides.size }
  // Only a person changes the sidings that are wanted.
  claim every method except [set_track] { @dispatcher.wanted == old @dispatcher.wanted }
  // Only a person takes the signal box or hands it back. Meanwhile a car only goes over by a choice
  // that was waiting, and into that siding.
  claim every method except [take_box, hand_back] {
    (@dispatcher.box is none) == (old @dispatcher.box is none)
  }
  claim every method {
    every id in 0..siding_count {
      if old @dispatcher.box is some(box) and @spurs[id].cars.size > (old @spurs)[id].cars.size {
        box.choices == [id] + @dispatcher.choices()
      }
    }
  }
  // The train that's seen to leave is in delivery order, with just the cars that it came with.
  claim if @departure is some(leaving) { is_deliverable(leaving.cars) }
  claim every method {
    if @departure is some(leaving) and (old @departure)?.cars != leaving.cars {
      is_permutation(leaving.cars, old @dispatcher.yard.manifest)
    }
  }
  // A train is only replaced by the next once it has left.
  claim every method except [call_next_train] {
    @dispatcher.yard.manifest == old @dispatcher.yard.manifest
      or (@departure is some(leaving)
        and is_permutation(leaving.cars, old @dispatcher.yard.manifest))
  }

pub fn Railway.new(tracks: [Track], take timetable: Timetable) -> Railway {
  require tracks.size == siding_count

  spurs = List.filled_by(tracks.size, id => Spur(id, tracks[id].length))
  var railway = Railway { dispatcher: Dispatcher(tracks), spurs, timetable }
  railway.call_next_train()
  railway
}

// ## Where things are

fn Railway.train_length(self) -> F32 { F32(@dispatcher.yard.lead.size) }

pub fn Railway.tail(self) -> F32 { @engine.along + @train_length() }

// A hand can't reach the cars that are beyond the hump, even if they're coupled to the train.
pub fn Railway.first_in_reach(self) -> Size {
  if @route == :main_line { return 0 }
  (@tail() - 0.5 - map.crest).ceil().to_int_clamped(0, @dispatcher.yard.lead.size)
}

pub fn Railway.cars_in_reach(self) -> List<Car> { @dispatcher.yard.lead[@first_in_reach()..] }

// A siding can't be altered while the engine is working in it, or cars are running back out of it.
pub fn Railway.is_working_in(self, siding: SidingId) -> Bool {
  if @rewind is some(rewind) { return rewind.is_leaving(siding) }
  @route == :siding(siding) and (@phase is :fetching(_) or @tail() > map.first_switch)
}

// ## A person's changes

pub fn Railway.set_track(edit self, siding: SidingId, track: Track) {
  claim @dispatcher.wanted == (old @dispatcher.wanted).with_item_at(siding, track)

  @dispatcher.set_track(siding, track)
}

pub fn Railway.move_cars(edit self, moves: [(Size, Size)]) {
  require moves.all(((from, to)) => min(from, to) >= @first_in_reach())
  require moves.all(((from, to)) => max(from, to) < @dispatcher.yard.lead.size)

  before = copy @dispatcher.yard.lead
  @dispatcher.move_cars(moves)

  // Cars that are running back only slide to their places once they're home.
  if @rewind is not none { return }
  for place, car in @dispatcher.yard.lead {
    old_place = before.find(car) else never
    slide_to(place, old_place, @dispatcher.yard, edit @slides)
  }

  // A standing train waits a little longer, in case there's more to come.
  if @phase is :standing(so_far) { @phase = :standing(min(so_far, standing_seconds / 2)) }
}

// Shows the car that's now at this place on the lead as sliding there from its old one.
fn slide_to(place: Size, old_place: Size, yard: Yard, edit slides: [F32]) {
  proved require place < yard.lead.size and every car in yard.manifest { car.id < slides.size }

  car = yard.lead[place]
  slides[car.id] += F32(place - old_place)
}

pub fn Railway.start_over(edit self) {
  claim @dispatcher.yard.lead == old @dispatcher.yard.manifest
  claim @dispatcher.scorecard.tally == old @dispatcher.scorecard.tally
    and @dispatcher.scorecard.last == old @dispatcher.scorecard.last

  // It's the same train, and neither the last one nor the next is disturbed.
  claim @train_name == old @train_name
  claim identical(@departure, old @departure) and identical(@timetable, old @timetable)

  if @dispatcher.is_untouched() {
    @dispatcher.start_over()
    return
  }

  if @rewind is none {
    @rewind = Rewind(@dispatcher.yard, @spurs, @route, @engine.along)
  }

  @dispatcher.start_over()
  for edit spur in @spurs { spur.clear() }

  // A train that's still arriving carries on, since the last one may be where it's to stand.
  if @phase != :arriving {
    @phase = :standing(0)
    @engine = Mover { along: standing_place - @train_length() }
  }

  // A whole train that's on the lead is home at once.
  @run_back(0)
}

fn Railway.run_back(edit self, seconds: F32) {
  if not (edit @rewind is some(running) and running.run_back(@engine.along, seconds)) { return }
  rewind = @rewind.take() else never
  for place, car in @dispatcher.yard.lead {
    old_place = rewind.runners.size - 1 - rewind.rank_of(car)
    slide_to(place, old_place, @dispatcher.yard, edit @slides)
  }

  // It's shown with its arcs, even while the trains are paused.
  if @phase is :standing(_) { @phase = :standing(standing_seconds / 2) }
}

pub fn Railway.take_box(edit self) {
  // A train that's only on its way to the hump goes back, to stand until the first choice.
  if @dispatcher.box is none and @phase == :pushing and @dispatcher.yard.is_gathered() {
    @phase = :hauling
  }

  @dispatcher.take_box()
}

pub fn Railway.hand_back(edit self) { @dispatcher.hand_back() }

pub fn Railway.choose(edit self, siding: SidingId) { @dispatcher.choose(siding) }

pub fn Railway.take_back(edit self) { @dispatcher.take_back() }

// Lets a person's changes show, which they do even while the trains are paused.
pub fn Railway.settle(edit self, seconds: F32) {
  @loom.follow(@dispatcher, seconds)
  for edit slide in @slides { slide *= exp(-9 * seconds) }
  @run_back(seconds)
  for id, siding in @dispatcher.yard.sidings {
    if not @is_working_in(id) { @spurs[id].lay(siding.track.length, seconds) }
  }
}

// ## Running the trains

pub fn Railway.run(edit self, seconds: F32) {
  @dispatcher.confirm_changes()
  @just_gone.clear()
  for edit spur in @spurs { spur.roll(seconds) }
  if edit @departure is some(leaving) and leaving.engine.drive_to(exit, running_speed, 6, seconds) {
    @departure = none
  }

  @raise_steam(seconds)
  match @phase {
    :arriving => @draw_up(seconds)
    :standing(so_far) => if @rewind is none { @stand(so_far + seconds) }
    :pushing => @push(seconds)
    :fetching(siding) => @fetch(siding, seconds)
    :hauling => @haul(seconds)
  }
}

fn Railway.raise_steam(edit self, seconds: F32) {
  @steam.drift(seconds)
  for engine in engines(self) {
    @steam.raise(engine.pose.offset(chimney_ahead, 0), engine.speed, seconds)
  }
}

fn Railway.call_next_train(edit self) {
  proved require @dispatcher.yard.is_empty()

  train = @timetable.next(total_room(@dispatcher.wanted))
  @dispatcher.receive(train.cars)
  @slides = List<F32>.filled(train.cars.size, 0)
  (@train_name, @route, @phase) = (train.name, :main_line, :arriving)
  @engine = Mover { along: entrance, speed: -running_speed }
}

// Drives until the train's tail is at this place.
fn Railway.bring_tail_to(edit self, along: F32, seconds: F32) -> Bool {
  @engine.drive_to(along - @train_length(), running_speed, engine_power, seconds)
}

// Stops the train on the lead.
fn Railway.draw_up(edit self, seconds: F32) {
  if @bring_tail_to(standing_place, seconds) { @phase = :standing(0) }
}

fn Railway.stand(edit self, seconds: F32) {
  @phase = :standing(min(seconds, standing_seconds))
  if seconds < standing_seconds { return }
  match @dispatcher.order() {
    :hump => (@phase, @route) = (:pushing, :siding(0))
    :depart => @depart()
    :hold | :wait | :collect(_) => {}
  }
}

fn Railway.depart(edit self) {
  proved require @dispatcher.order() == :depart

  cars = @dispatcher.depart()
  @just_gone = cars
  @departure = Departure {
    name: @train_name,
    cars,
    passes: @dispatcher.passes_begun,
    engine: @engine,
  }

  @call_next_train()
}

fn Railway.push(edit self, seconds: F32) {
  proved require @phase == :pushing and @dispatcher.history.is_empty()

  match @dispatcher.order() {
    :hump => @push_toward_crest(seconds)
    :hold => @wait_at_crest(seconds)
    :collect(siding) => {
      // If the pass was cut short, the cars that are left wait at the crest with the engine.
      @wait_at_crest(seconds)
      if @spurs.all(spur => spur.is_clear_of_switches()) { @begin_fetching(siding) }
    }

    // A person has made the pass needless or impossible, before its first car went over.
    :depart | :wait => @phase = :hauling
  }
}

// The engine slows to a walk as the tail nears the crest.
fn Railway.pushing_speed(self) -> F32 {
  run_up = max(map.crest - @tail(), 0)
  sqrt(humping_speed * humping_speed + engine_power * run_up)
}

fn Railway.wait_at_crest(edit self, seconds: F32) {
  _ = @engine.drive_to(map.crest + 0.3 - @train_length(), @pushing_speed(), engine_power, seconds)
}

// Each car is let go at the crest. One that has waited there gets a shove, to keep it ahead of the
// next.
fn Railway.push_toward_crest(edit self, seconds: F32) {
  proved require @phase == :pushing and @dispatcher.order() == :hump

  _ = @engine.drive_to(map.crest + 1, @pushing_speed(), engine_power, seconds)
  middle = @tail() - 0.5
  if middle >= map.crest {
    @just_gone = [@dispatcher.yard.lead[0]]
    speed = max(@engine.speed, humping_speed)
    @spurs[@dispatcher.hump()].receive(Mover { along: middle, speed })
  }
}

fn Railway.begin_fetching(edit self, siding: SidingId) {
  proved require @dispatcher.order() == :collect(siding) and @dispatcher.history.is_empty()

  (@phase, @route) = (:fetching(siding), :siding(siding))
}

fn Railway.fetch(edit self, siding: SidingId, seconds: F32) {
  proved require @phase == :fetching(siding)

  if @bring_tail_to(@spurs[siding].open_end(), seconds) and @spurs[siding].is_at_rest() {
    @dispatcher.collect(siding)
    @spurs[siding].clear()
    @phase = :hauling
  }
}

// With more cars to collect, the train only backs out as far as the switch that leads to them.
fn Railway.haul(edit self, seconds: F32) {
  proved require @dispatcher.history.is_empty()

  if @dispatcher.order() is :collect(next) and @route is :siding(current) {
    if @bring_tail_to(map.parting(current, next) - 0.2, seconds) { @begin_fetching(next) }
  } else {
    @draw_up(seconds)
  }
}
