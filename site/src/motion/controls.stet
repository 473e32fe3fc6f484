// What each of a siding's controls does. package.stet lets nothing else change a siding, so these
// claims cover every knob, slider and key.
import ../rules/tracks { Length, SidingId, Track, siding_count }
import ./railway { Railway }
import ./targets { shows_plus }

const new_siding = Track { length: 12 }

spec fn spares_others(before: Railway, after: Railway, siding: SidingId) -> Bool {
  every id in 0..siding_count {
    id == siding or after.dispatcher.wanted[id] == before.dispatcher.wanted[id]
  }
}

pub fn set_length(edit railway: Railway, siding: SidingId, length: Length) {
  claim railway.dispatcher.wanted[siding].length == length
  claim spares_others(old railway, railway, siding)

  // It never opens or closes a siding, even one that's been removed.
  claim railway.dispatcher.wanted[siding].is_open == (old railway).dispatcher.wanted[siding].is_open

  railway.set_track(siding, Track { ..railway.dispatcher.wanted[siding], length })
}

pub fn toggle_open(edit railway: Railway, siding: SidingId) {
  claim railway.dispatcher.wanted[siding].is_open != (old railway).dispatcher.wanted[siding].is_open
  claim railway.dispatcher.wanted[siding].length == (old railway).dispatcher.wanted[siding].length
  claim spares_others(old railway, railway, siding)

  track = railway.dispatcher.wanted[siding]
  railway.set_track(siding, Track { length: track.length, is_open: not track.is_open })
}

pub fn press_knob(edit railway: Railway, siding: SidingId) {
  claim if shows_plus(old railway, siding) {
    railway.dispatcher.wanted[siding] == Track { length: 12, is_open: true }
  } else {
    identical(railway, old railway)
  }

  claim spares_others(old railway, railway, siding)

  // Whatever is shown, a press never replaces a siding that a person has kept.
  claim if (old railway).dispatcher.wanted[siding].length > 0 { identical(railway, old railway) }

  if shows_plus(railway, siding) { railway.set_track(siding, new_siding) }
}
