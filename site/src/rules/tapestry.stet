// A record of the order that each train was in, when it arrived and after each pass.
import ./cars { Car }
import ./stretches { find_stretches }

// This is more than the widest window shows.
const most_stripes = 90

// A pass is `signaled` if a person in the signal box sent any of its cars.
pub type Cause = arrival | pass | signaled | hand

// Stripes are numbered from the first that was ever woven.
pub data Stripe { number: Int, cause: Cause, cars: List<Car>, stretch_count: Int }

pub type Tapestry { pub readonly stripes: List<Stripe> = [] }
  claim @stripes.size <= most_stripes
  claim every at in 1..@stripes.size { @stripes[at].number == @stripes[at - 1].number + 1 }

pub fn Tapestry.new() -> Tapestry { Tapestry {} }

pub spec fn ends_with(stripes: [Stripe], cars: [Car]) -> Bool {
  stripes.size > 0 and stripes[stripes.size - 1].cars == cars
}

// Whether `after` is `before` with exactly one more stripe. A full tapestry lets its oldest go.
pub spec fn adds_stripe(before: [Stripe], after: [Stripe], cause: Cause, cars: [Car]) -> Bool {
  kept = if before.size == most_stripes { before[1..] } else { before }
  after.size == kept.size + 1
    and after[..kept.size] == kept
    and after[kept.size].cause == cause
    and after[kept.size].cars == cars
}

// Whether `after` differs from `before` only by a last stripe that was made by hand.
pub spec fn reweaves_by_hand(before: [Stripe], after: [Stripe], cars: [Car]) -> Bool {
  is_redone = before.size > 0 and before[before.size - 1].cause == :hand
  settled = if is_redone { before[..before.size - 1] } else { before }
  if ends_with(settled, cars) { after == settled } else { adds_stripe(settled, after, :hand, cars) }
}

pub fn Tapestry.next_number(self) -> Int {
  if @stripes.last() is some(last) { last.number + 1 } else { 0 }
}

pub fn Tapestry.next_stripe(self, cause: Cause, cars: [Car]) -> Stripe {
  claim result.stretch_count == find_stretches(cars).size

  Stripe { number: @next_number(), cause, cars, stretch_count: find_stretches(cars).size }
}

// All that's done by hand between two passes makes one stripe, or none if it changes nothing.
pub fn Tapestry.weave(edit self, cause: Cause, cars: [Car]) {
  claim ends_with(@stripes, cars)
  claim if cause == :hand {
    reweaves_by_hand(old @stripes, @stripes, cars)
  } else {
    adds_stripe(old @stripes, @stripes, cause, cars)
  }

  if cause == :hand and @stripes.last()?.cause == :hand { _ = @stripes.pop() }
  if cause == :hand and @stripes.last() is some(last) and last.cars == cars { return }
  @stripes.push(@next_stripe(cause, cars))

  // The numbers run on before the oldest is let go. Without this step the proof is slow to find.
  prove every at in 1..@stripes.size { @stripes[at].number == @stripes[at - 1].number + 1 }
  if @stripes.size > most_stripes { _ = @stripes.remove(0) }
}

// The stripes since the last train arrived, or since it was last started over.
pub fn Tapestry.latest_try(self) -> [Stripe] {
  @stripes[(@stripes.find_last_where(stripe => stripe.cause == :arrival) else 0)..]
}

test "the oldest stripes are let go, and the rest keep their numbers" {
  var tapestry = Tapestry()
  for _ in 0..100 { tapestry.weave(:pass, []) }
  expect tapestry.stripes.size == 90 and tapestry.stripes[0].number == 10
}
