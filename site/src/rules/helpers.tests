import ./tracks { Length, Track, siding_count }

// Open tracks of these lengths, and then some that aren't laid.
pub fn tracks_of(lengths: [Length]) -> List<Track> {
  List.filled_by(siding_count, id => Track { length: lengths.get(id) else 0 })
}
