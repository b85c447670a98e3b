// Merges an artist's copy of a layer into the shared one, which others may have changed since.
import ./color { Ink }
import ./drawing { Drawing, Square }

pub data Merged {
  layer: Drawing,
  proposed: Map<Square, Ink>,  // by spot: what the artist wanted where it's contested
}

// `base` is what the artist started from, `mine` is their copy now, and `theirs` is the shared
// layer. `held` is the spots that are already contested, which only a director may change.
pub fn merge(base: Drawing, mine: Drawing, theirs: Drawing, held: Set<Square>) -> Merged {
  var layer = copy theirs, proposed = Map<Square, Ink>()
  for y in 0..base.height {
    for x in 0..base.width {
      spot = Square { x, y }
      (seen, wanted, current) = (base.ink_of(spot), mine.ink_of(spot), theirs.ink_of(spot))
      if wanted == seen { continue }
      if (current == seen or current == wanted) and not held.has(spot) {
        layer.set_spot(spot, wanted)
      } else {
        proposed[spot] = wanted
      }
    }
  }

  layer.shift(mine.offset.x - base.offset.x, mine.offset.y - base.offset.y)
  Merged { layer, proposed }
}
