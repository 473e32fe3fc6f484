import random { Rng }
import ./cars { Stop, stop_count }
import ./tracks { Length, SidingId, Track, siding_count }

// On two sidings, one pass sorts this: stops 1 to 6 go into the first, and 7 to 12 into the second.
pub const riffled_twelve: List<Stop> = [7, 1, 8, 2, 9, 3, 10, 4, 11, 5, 12, 6]

// The sidings that these letters name, as in "DCC".
pub fn sidings_named(letters: Str) -> List<SidingId> { letters.bytes.map(letter => letter - 'A') }

// Open tracks of these lengths, and then some that aren't laid.
pub fn tracks_of(lengths: [Length]) -> List<Track> {
  List.filled_by(siding_count, id => Track { length: lengths.get(id) else 0 })
}

// The stops of a train that this pass sorts. Several cars often share one.
pub fn unsorted_by(pass: [SidingId], edit rng: Rng) -> List<Stop> {
  last_stop = [2, 3, 7, stop_count][rng.below(4)]
  sorted = List<Stop>.filled_by(pass.size, _ => rng.between(1, last_stop)).sorted()
  var stops = List<Stop>.filled(pass.size, 1)
  for rank, (_, place) in List.filled_by(pass.size, at => (pass[at], at)).sorted() {
    stops[place] = sorted[rank]
  }

  stops
}
