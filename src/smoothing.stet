// Finds aims for a stretch that nobody has surveyed, from the machine's own measurements.
import ./geometry { Offset, Tenths }
import ./line { Span }

// Aims each tie at the reference between the wheels, with the rear one on track that has already
// been smoothed. Humps can't be lowered, so `raise` lifts all the aims to bring the rest up to
// them.
pub fn aims(track: [Offset], span: Span, raise: Tenths) -> List<Offset> {
  require span.last < track.size

  var smoothed = copy track
  for tie in span.first..=span.last { smoothed[tie] = geometry.reference(smoothed, tie) }

  smoothed[span.first..=span.last].map(position => position.plus(Offset { up: raise }))
}
