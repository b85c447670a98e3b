// Merges an artist's copy of a layer into the shared one, which others may have changed since.
import ./color { Ink }
import ./drawing { Drawing, Square }
import ./edition { Edition }

pub data Merged {
  own_copy: Edition,           // the artist's, with a new stamp on what they changed
  layer: Edition,              // the shared layer, in the revision after that
  proposed: Map<Square, Ink>,  // by spot: what the artist wanted where it's contested
}

// `base` is what the artist started from, `mine` is their copy now, and `theirs` is the shared
// layer. `held` is the spots that are already contested, which only a director may change.
pub fn merge(base: Edition, mine: Drawing, theirs: Edition, held: Set<Square>) -> Merged {
  require base.drawing.width == mine.width == theirs.drawing.width
  require base.drawing.height == mine.height == theirs.drawing.height
  require base.revision <= theirs.revision
  claim result.own_copy.revision == theirs.revision + 1
  claim result.layer.revision == theirs.revision + 2
  claim result.own_copy.drawing.is_size_of(mine) and result.own_copy.drawing.offset == mine.offset
  claim result.layer.drawing.is_size_of(mine)
  claim result.layer.drawing.offset.x
    == (theirs.drawing.offset.x + mine.offset.x - base.drawing.offset.x).floor_mod(mine.width)
  claim result.layer.drawing.offset.y
    == (theirs.drawing.offset.y + mine.offset.y - base.drawing.offset.y).floor_mod(mine.height)
  claim every spot: Square {
    if mine.has(spot) { result.is_fair(base, mine, theirs, held, spot) }
  }

  claim every spot, _ in result.proposed { mine.has(spot) }

  var merged = Merged {
    own_copy: base.renumbered(theirs.revision + 1),
    layer: theirs.renumbered(theirs.revision + 2),
    proposed: Map(),
  }

  for y in 0..mine.height {
    invariant merged.is_done_before(base, mine, theirs, held, 0, y)

    for x in 0..mine.width {
      invariant merged.is_done_before(base, mine, theirs, held, x, y)

      spot = Square { x, y }
      (seen, wanted, current) = (base.ink_of(spot), mine.ink_of(spot), theirs.ink_of(spot))
      if wanted == seen { continue }
      is_seen = current == seen and theirs.stamp_of(spot) == base.stamp_of(spot)
      merged.own_copy.set_spot(spot, wanted, merged.own_copy.revision)
      if held.has(spot) or not (is_seen or current == wanted) {
        merged.proposed[spot] = wanted
      } else {
        // If they only happen to agree, the spot holds work that's in neither artist's copy.
        stamp = if is_seen { merged.own_copy.revision } else { merged.layer.revision }
        merged.layer.set_spot(spot, wanted, stamp)
      }
    }
  }

  (right, down) = (mine.offset.x - base.drawing.offset.x, mine.offset.y - base.drawing.offset.y)
  merged.own_copy.shift(right, down)
  merged.layer.shift(right, down)
  merged
}

// What each person is promised about one spot.
pub spec fn Merged.is_fair(
  self,
  base: Edition,
  mine: Drawing,
  theirs: Edition,
  held: Set<Square>,
  spot: Square,
) -> Bool {
  (seen, wanted, current) = (base.ink_of(spot), mine.ink_of(spot), theirs.ink_of(spot))
  (outcome, stamp) = (@layer.ink_of(spot), @layer.stamp_of(spot))
  has_unseen_work = current != seen or theirs.stamp_of(spot) != base.stamp_of(spot)
  is_disputed = held.has(spot) or (has_unseen_work and current != wanted)
  is_landed = wanted != seen and not @proposed.has(spot)

  leaves_the_rest = if not is_landed { outcome == current and stamp == theirs.stamp_of(spot) }
  overwrites_nothing_unseen = if has_unseen_work or held.has(spot) { outcome == current }
  loses_no_stroke = if wanted != seen { outcome == wanted or @proposed.get(spot) == some(wanted) }
  contests_only_disputes = @proposed.has(spot) == (wanted != seen and is_disputed)

  // No earlier copy passes for having seen what lands, and the artist's new one passes for being
  // up to date only if their stroke is all that it lacked.
  stamps_what_lands = if is_landed {
    stamp > theirs.revision and (stamp == @own_copy.revision) == not has_unseen_work
  }

  keeps_their_copy = @own_copy.ink_of(spot) == wanted
    and @own_copy.stamp_of(spot)
      == if wanted == seen { base.stamp_of(spot) } else { @own_copy.revision }

  leaves_the_rest
    and overwrites_nothing_unseen
    and loses_no_stroke
    and contests_only_disputes
    and stamps_what_lands
    and keeps_their_copy
}

// The spots before (x, y) in reading order are merged, and the others are as they were.
spec fn Merged.is_done_before(
  self,
  base: Edition,
  mine: Drawing,
  theirs: Edition,
  held: Set<Square>,
  x: Int,
  y: Int,
) -> Bool {
  base.drawing.is_size_of(mine)
    and theirs.drawing.is_size_of(mine)
    and @own_copy.drawing.is_size_of(mine)
    and @layer.drawing.is_size_of(mine)
    and @own_copy.revision == theirs.revision + 1
    and @layer.revision == theirs.revision + 2
    and @own_copy.drawing.offset == base.drawing.offset
    and @layer.drawing.offset == theirs.drawing.offset
    and every spot: Square {
      if not mine.has(spot) {
        not @proposed.has(spot)
      } else if spot.y < y or (spot.y == y and spot.x < x) {
        @is_fair(base, mine, theirs, held, spot)
      } else {
        @own_copy.agrees_with(base, spot)
          and @layer.agrees_with(theirs, spot)
          and not @proposed.has(spot)
      }
    }
}
