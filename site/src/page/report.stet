// What the page says about the train.
import ../motion/railway { Railway }
import ../rules/cars { Car }
import ../rules/dispatcher { Dispatcher }
import ../rules/planner { shortage }
import ../rules/scorecard { Score, Tally }
import ../rules/stretches { find_stretches }
import ../rules/tracks { SidingId }

// This many steps fit across a phone.
const most_steps = 5

// `steps` counts the train's stretches at each stage, and the first `steps_done` are behind it.
// The first `steps_folded` of those are shown as one, to leave room for the rest.
pub data Report {
  title: Text,
  activity: Text,
  steps: List<Int> = [],
  steps_done: Int = 0,
  steps_folded: Int = 0,
  is_stuck: Bool = false,
}

pub fn letter(siding: SidingId) -> Text { "{Char(u8('A' + siding))}" }

pub fn report(railway: Railway) -> Report {
  dispatcher = railway.dispatcher
  var steps = List<Int>()
  for stripe in dispatcher.tapestry.latest_try() {
    // A shuffle by hand isn't a pass, so it only changes the count that the train had reached.
    if stripe.cause == :hand { _ = steps.pop() }
    steps.push(stripe.stretch_count)
  }

  steps_done = steps.size
  if not dispatcher.yard.is_gathered() { steps.push(find_stretches(dispatcher.forecast()).size) }
  steps.append(dispatcher.stretches_to_come())

  // A person may make any number of passes.
  surplus = min(steps.size - most_steps + 1, steps_done - 1)
  Report {
    title: "{railway.train_name}, {dispatcher.yard.manifest.size} cars",
    activity: activity(railway),
    steps,
    steps_done,
    steps_folded: if dispatcher.scorecard.round != :unplayed and surplus > 1 { surplus } else { 0 },
    is_stuck: dispatcher.course.plan is none,
  }
}

fn activity(railway: Railway) -> Text {
  dispatcher = railway.dispatcher
  if dispatcher.is_cut_short and dispatcher.course.plan is none {
    return "Pass {dispatcher.passes_begun} cut short. {trouble(dispatcher)}"
  }

  plan = dispatcher.course.plan else return trouble(dispatcher)
  if railway.phase == :arriving and railway.departure is some(left) {
    how = if left.passes == 0 { "without a pass" } else { "after {passes(left.passes)}" }
    return "Arriving, as {left.name} leaves {how}."
  }

  total = dispatcher.passes_begun + plan.size
  match dispatcher.order() {
    :depart | :wait => "In delivery order, and ready to leave."
    :collect(siding) if dispatcher.is_cut_short =>
      "Pass {dispatcher.passes_begun} of {total} cut short: collecting siding {letter(siding)}."
    :collect(siding) =>
      "Pass {dispatcher.passes_begun} of {total}: collecting siding {letter(siding)}."
    :hump | :hold if dispatcher.course.to_hump.is_empty() => outlook(dispatcher)
    :hold => "Pass {dispatcher.passes_begun} of {total}: waiting at the crest."
    :hump => "Pass {dispatcher.passes_begun} of {total}: over the hump."
  }
}

// What the train still needs, once any pass that's under way is over.
pub fn outlook(dispatcher: Dispatcher) -> Text {
  plan = dispatcher.course.plan else return trouble(dispatcher)
  count = find_stretches(dispatcher.forecast()).size
  opening = if dispatcher.yard.is_gathered() {
    "The train is"
  } else {
    "This pass will leave the train"
  }

  if plan.is_empty() { return "{opening} in delivery order." }
  "{opening} in {count} stretches. Joining them takes {passes(plan.size)}."
}

// A person's pass number and par, if they have the signal box or have sent a car of this train.
pub fn standing(dispatcher: Dispatcher) -> Text? {
  round = dispatcher.scorecard.round_on(dispatcher.wanted)
  if dispatcher.box is none and round == :unplayed { return none }
  if dispatcher.par() == 0 { return "No pass needed" }
  stage: Text = match dispatcher.passes_begun {
    0 => "No pass yet"
    else => "{if dispatcher.yard.is_gathered() { "After pass" } else { "Pass" }} {dispatcher.passes_begun}"
  }

  par = dispatcher.par() else {
    return "{stage}, {if round == :unscored { "unscored" } else { "no par" }}"
  }

  "{stage}, par {par}"
}

pub fn verdict(score: Score) -> Text {
  par = score.par else return "Last train: {passes(score.passes)}, unscored"
  side = if score.passes < par { "under" } else if score.passes == par { "at" } else { "over" }
  "Last train: {passes(score.passes)}, {side} its par of {par}"
}

pub fn tallied(tally: Tally) -> Text { "{tally.under} under, {tally.at} at, {tally.over} over par" }

// The number of each car's stretch, counted from 1. It's empty while the train is broken up.
pub fn stretch_numbers(dispatcher: Dispatcher) -> Map<Car, Int> {
  var numbers = Map<Car, Int>()
  if not dispatcher.yard.is_gathered() { return numbers }
  for at, stretch in find_stretches(dispatcher.yard.lead) {
    for place in stretch { numbers[dispatcher.yard.lead[place]] = at + 1 }
  }

  numbers
}

fn passes(count: Int) -> Text { count.with_noun("pass", "passes") }

fn trouble(dispatcher: Dispatcher) -> Text {
  match shortage(dispatcher.yard.manifest, dispatcher.wanted) {
    some(:too_little_room(missing)) =>
      "The sidings need room for {missing.with_noun("more car", "more cars")}."
    else => "Sorting takes at least two open sidings."
  }
}
