// Starting a train over, at any moment, and whoever has the switches.
part of dispatcher

// Whether the train has made no pass, and is in the order in which it arrived.
pub fn Dispatcher.is_untouched(self) -> Bool {
  @passes_begun == 0 and @yard.is_gathered() and @yard.lead == @yard.manifest
}

// The dispatcher of a new yard with these sidings, once this train has come in.
spec fn newly_arrived(train: [Car], tracks: [Track], is_manned: Bool) -> Dispatcher {
  require tracks.size == siding_count

  var dispatcher = Dispatcher(tracks)
  if is_manned { dispatcher.take_box() }
  dispatcher.receive(train)
  dispatcher
}

// Gives up this try at the train that's in the yard, and begins again as if it had just arrived.
pub fn Dispatcher.start_over(edit self) {
  // Only the record of earlier trains and tries tells it from a new arrival on these sidings.
  claim if old @yard.is_empty() {
    identical(self, old self)
  } else {
    @scorecard.round == :unplayed
      and self == Dispatcher {
        ..newly_arrived(old @yard.manifest, old @wanted, old @box is not none),
        is_signaled: @is_signaled,
        tapestry: @tapestry,
        scorecard: @scorecard,
      }
  }

  claim @yard.is_gathered() and @yard.lead == old @yard.manifest
  claim if old @yard.is_empty() or (old @passes_begun == 0 and old @yard.lead == @yard.manifest) {
    @tapestry == old @tapestry
  } else {
    adds_stripe(old @tapestry.stripes, @tapestry.stripes, :arrival, @yard.manifest)
  }

  // The new try can be played at par, whatever became of the old one.
  claim if not old @yard.is_empty() and @course.plan is not none { @is_on_par() }

  proof whole_on_lead(@yard)
  if @yard.is_empty() { return }
  is_untouched = @is_untouched()
  clear_sidings(edit @yard, @wanted)
  if not @yard.restore_order() { never }
  (@is_cut_short, @passes_begun, @history) = (false, 0, [])
  @course = Course { plan: plan_passes(@yard.lead, @wanted) }
  if @box is not none { @box = SignalBox {} }
  @scorecard.give_up()
  if not is_untouched { @tapestry.weave(:arrival, @yard.lead) }
}

fn clear_sidings(edit yard: Yard, wanted: [Track]) {
  require wanted.size == siding_count
  claim yard.manifest == old yard.manifest
  claim every id in 0..siding_count {
    yard.sidings[id].cars.is_empty() and yard.sidings[id].track == wanted[id]
  }

  for siding in 0..siding_count {
    draw_out_all(edit yard, siding)
    relay(edit yard, siding, wanted[siding])
  }
}
