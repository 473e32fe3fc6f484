// How a person in the signal box has done against par, which is what the planner would have taken.
import ./tracks { Track }

must only panic explicitly

// The train that's in the yard. Its par is set, for the `tracks` of the time, as a person sends
// their first car.
pub type Round = unplayed | playing(par: Int, tracks: List<Track>) | unscored

// A train that has left. It has no par if it was unscored.
pub data Score { passes: Int, par: Int? }

pub data Tally { under: Int = 0, at: Int = 0, over: Int = 0 }

pub type Scorecard {
  pub readonly round: Round = :unplayed,
  // It's none if a person sent no car of the last train.
  pub readonly last: Score? = none,
  pub readonly tally: Tally = Tally {},
}

pub fn Scorecard.new() -> Scorecard { Scorecard {} }

// The round as it stands with these sidings. A change that's yet to be confirmed may be undone.
pub fn Scorecard.round_on(self, tracks: [Track]) -> Round {
  if @round is :playing(_, first) and not are_alike(first, tracks) { :unscored } else { @round }
}

// It makes no difference to a train whether a siding that isn't laid is open or closed.
fn are_alike(a: [Track], b: [Track]) -> Bool {
  a.map(track => (track.length, track.room())) == b.map(track => (track.length, track.room()))
}

// A person sends a car. There's no par if the planner couldn't have sorted the train.
pub fn Scorecard.play(edit self, par: Int?, tracks: [Track]) {
  if @round != :unplayed { return }
  @round = if par is some(passes) { :playing(passes, tracks) } else { :unscored }
}

pub fn Scorecard.spoil(edit self) {
  if @round != :unplayed { @round = :unscored }
}

pub fn Scorecard.confirm(edit self, tracks: [Track]) {
  if @round_on(tracks) == :unscored { @spoil() }
}

// The train is started over, and this try at it isn't tallied.
pub fn Scorecard.give_up(edit self) { @round = :unplayed }

pub fn Scorecard.finish(edit self, passes: Int) {
  spec before = old @tally

  claim @round == :unplayed
  claim match old @round {
    :playing(par, _) => @last == Score { passes, par }
      and @tally.under == before.under + Int(passes < par)
      and @tally.at == before.at + Int(passes == par)
      and @tally.over == before.over + Int(passes > par)
    :unscored => @last == Score { passes, par: none } and @tally == before
    :unplayed => @last is none and @tally == before
  }

  match @round {
    :unplayed => @last = none
    :unscored => @last = Score { passes, par: none }
    :playing(par, _) => {
      @last = Score { passes, par }
      if passes < par {
        @tally.under += 1
      } else if passes == par {
        @tally.at += 1
      } else {
        @tally.over += 1
      }
    }
  }

  @round = :unplayed
}
