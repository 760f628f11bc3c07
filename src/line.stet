// Makes up a line of worn track.
import random
import ./geometry { Offset, Tenths }

// The generous limit on a line's length. With ties 600 mm apart, that's 12 km.
pub const max_ties = 20_000

// A stretch of the line, which includes both of these ties. Ties are numbered from 0.
pub data Span { first: Size, last: Size } where first <= last

pub fn Span.has(self, tie: Int) -> Bool { @first <= tie <= @last }

pub fn Span.size(self) -> Int { @last - @first + 1 }

// Track settles, so on average it lies this far below its design level.
const settlement: Tenths = 100

// One scale of crookedness, which takes a new random size every `spacing` ties.
data Wave { spacing: Int, height: Tenths, width: Tenths }

const waves = [
  Wave { spacing: 7, height: 18, width: 10 },
  Wave { spacing: 23, height: 45, width: 30 },
  Wave { spacing: 83, height: 80, width: 70 },
]

// Returns where each tie lies. The same seed always gives the same line.
pub fn make_up(seed: Int, ties: Size) -> List<Offset> {
  var track = List.filled(ties, Offset { up: -settlement })
  for index, wave in waves {
    var rng = random.stream(seed, index)
    knots = List.filled_by(ties / wave.spacing + 2, _ => Offset {
      up: rng.between(-wave.height, wave.height),
      right: rng.between(-wave.width, wave.width),
    })

    for tie in 0..ties {
      track[tie] = track[tie].plus(curve_through(knots, wave.spacing, tie))
    }
  }

  track
}

// Eases from each knot to the next along 3t² - 2t³, since rails bend and don't kink.
fn curve_through(knots: [Offset], spacing: Int, tie: Size) -> Offset {
  knot = tie / spacing
  along = tie % spacing
  eased = along * along * (3 * spacing - 2 * along)
  geometry.between(knots[knot], knots[knot + 1], eased, spacing.pow(3))
}
