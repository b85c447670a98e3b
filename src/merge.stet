// Merges an artist's copy of a layer into the shared one, which others may have changed since.
import ./color { Ink }
import ./drawing { Drawing, Square }

pub data Merged {
  layer: Drawing,
  proposed: Map<Square, Ink>,  // by spot: what the artist wanted where it's contested
}

// `base` is what the artist started from, `mine` is their copy now, and `theirs` is the shared
// layer. `held` is the spots that are already contested, which only a director may change.
pub fn merge(base: Drawing, mine: Drawing, theirs: Drawing, held: Set<Square>) -> Merged {
  require base.width == mine.width == theirs.width and base.height == mine.height == theirs.height
  claim result.layer.is_size_of(base)
  claim result.layer.offset.x
    == (theirs.offset.x + mine.offset.x - base.offset.x).floor_mod(base.width)
  claim result.layer.offset.y
    == (theirs.offset.y + mine.offset.y - base.offset.y).floor_mod(base.height)
  claim every spot: Square {
    if base.has(spot) {
      is_fair(base, mine, theirs, held, result.layer, result.proposed, spot)
    }
  }

  claim every spot, _ in result.proposed { base.has(spot) }

  var layer = copy theirs, proposed = Map<Square, Ink>()
  for y in 0..base.height {
    invariant is_done_before(base, mine, theirs, held, layer, proposed, 0, y)

    for x in 0..base.width {
      invariant is_done_before(base, mine, theirs, held, layer, proposed, x, y)

      spot = Square { x, y }
      (seen, wanted, current) = (base.ink_of(spot), mine.ink_of(spot), theirs.ink_of(spot))
      if wanted == seen { continue }
      if (current == seen or current == wanted) and not held.has(spot) {
        layer.set_spot(spot, wanted)
      } else {
        proposed[spot] = wanted
      }
    }
  }

  layer.shift(mine.offset.x - base.offset.x, mine.offset.y - base.offset.y)
  Merged { layer, proposed }
}

// What each person is promised about one spot, where `layer` and `proposed` are the outcome.
spec fn is_fair(
  base: Drawing,
  mine: Drawing,
  theirs: Drawing,
  held: Set<Square>,
  layer: Drawing,
  proposed: Map<Square, Ink>,
  spot: Square,
) -> Bool {
  (seen, wanted, current) = (base.ink_of(spot), mine.ink_of(spot), theirs.ink_of(spot))
  outcome = layer.ink_of(spot)
  is_disputed = held.has(spot) or (current != seen and current != wanted)

  leaves_the_rest = if wanted == seen { outcome == current and not proposed.has(spot) }
  overwrites_nothing_unseen = if current != seen or held.has(spot) { outcome == current }
  loses_no_stroke = if wanted != seen { outcome == wanted or proposed.get(spot) == some(wanted) }
  contests_only_disputes = proposed.has(spot) == (wanted != seen and is_disputed)
  leaves_the_rest and overwrites_nothing_unseen and loses_no_stroke and contests_only_disputes
}

// The spots before (x, y) in reading order are merged, and the others are as they were.
spec fn is_done_before(
  base: Drawing,
  mine: Drawing,
  theirs: Drawing,
  held: Set<Square>,
  layer: Drawing,
  proposed: Map<Square, Ink>,
  x: Int,
  y: Int,
) -> Bool {
  layer.is_size_of(base)
    and mine.is_size_of(base)
    and theirs.is_size_of(base)
    and layer.offset == theirs.offset
    and every spot: Square {
      if not base.has(spot) {
        not proposed.has(spot)
      } else if spot.y < y or (spot.y == y and spot.x < x) {
        is_fair(base, mine, theirs, held, layer, proposed, spot)
      } else {
        layer.ink_of(spot) == theirs.ink_of(spot) and not proposed.has(spot)
      }
    }
}

// Whatever others have done meanwhile, a fill that's made on `base` and then merged neither changes
// nor contests anything outside the patch that it covers on `base`. Nothing calls this.
pub fn offline_fill_stays_in_its_patch(
  base: Drawing,
  start: Square,
  ink: Ink,
  theirs: Drawing,
  held: Set<Square>,
) -> ProofOnly<Bool> {
  claim result

  var mine = copy base
  patch = mine.fill(start, ink)
  Merged { layer, proposed } = merge(base, mine, theirs, held)
  proof_only(
    base.is_patch(start, patch) and every square: Square {
      if base.has(square) and not patch.has(square) {
        spot = base.spot_on(square)
        layer.ink_of(spot) == theirs.ink_of(spot) and not proposed.has(spot)
      }
    }
  )
}
