// What a pass over the hump does to a train, and what makes a plan of passes a good one.
import ./cars { Car, in_delivery_order }
import ./tracks { SidingId, Track, siding_count }

// The siding that each car is switched to, from the train's tail to its engine.
pub type Pass = List<SidingId>

// The train once it's been pulled back together. The engine collects the last siding first, so the
// first siding's cars end up at the tail. Cars that share a siding keep their order.
pub fn after_pass<T: Copy>(train: [T], pass: [SidingId]) -> List<T> {
  require pass.size == train.size

  var gathered = List<T>()
  for siding in 0..siding_count {
    for place, car in train {
      if pass[place] == siding { gathered.push(car) }
    }
  }

  gathered
}

pub fn load(pass: [SidingId], siding: Int) -> Int { pass.count(to => to == siding) }

pub fn fits(pass: [SidingId], tracks: [Track]) -> Bool {
  claim result == every siding, track in tracks {
    pass.count(to => to == siding) <= if track.is_open { track.length } else { 0 }
  }

  for siding, track in tracks {
    if load(pass, siding) > track.room() { return false }
  }

  true
}

// Whether these passes leave the train in order, without overfilling a siding on the way, or going
// on once it's sorted.
pub fn sorts(plan: [Pass], train: [Car], tracks: [Track]) -> Bool {
  pass = plan.first() else return in_delivery_order(train)
  pass.size == train.size
    and not in_delivery_order(train)
    and fits(pass, tracks)
    and sorts(plan[1..], after_pass(train, pass), tracks)
}

expect after_pass(['a', 'b', 'c', 'd'], [5, 0, 5, 2]) == ['b', 'd', 'a', 'c']
