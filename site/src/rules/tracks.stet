// The part of a siding that a person can change.

pub const siding_count = 8
pub const longest_siding = 22

pub type SidingId = Int where 0 <= it < siding_count

// A length is a number of cars.
pub type Length = Int where 0 <= it <= longest_siding

// A track of no length isn't laid, and `is_open` is then how it would be if it were lengthened.
pub data Track { length: Length = 0, is_open: Bool = true }

// How many cars may be sent to this track.
pub fn Track.room(self) -> Length {
  if @is_open { @length } else { 0 }
}

// Each track's room, which is all that planning and routing need to know of it.
pub fn rooms_of(tracks: [Track]) -> List<Size> { tracks.map(track => Size(track.room())) }

pub fn total_room(tracks: [Track]) -> Int { tracks.sum(track => Int(track.room())) }
