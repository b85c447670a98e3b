// One revision of a layer: what it shows, and when each spot was last worked on. Colors alone can't
// tell whether an artist has seen a spot's latest work, since that may have left it as it was.
import ./color { Ink }
import ./drawing { Drawing, Square }

// A spot's *stamp* is the revision that last painted it or ruled on it, or 0 if none has.
pub type Edition {
  pub readonly revision: Size,
  pub readonly drawing: Drawing,
  pub readonly stamps: List<List<Size>>,  // by y, and then by x
}
  claim @stamps.size == @drawing.height and every line in @stamps { line.size == @drawing.width }
  claim every line in @stamps {
    every stamp in line { stamp <= @revision }
  }

pub fn Edition.new(
  revision: Size,
  take drawing: Drawing,
  take stamps: List<List<Size>>,
) -> Edition {
  require stamps.size == drawing.height and stamps.all(line => line.size == drawing.width)
  require stamps.all(line => line.all(stamp => stamp <= revision))

  Edition { revision, drawing, stamps }
}

// A drawing that nobody has worked on yet.
pub fn Edition.first(take drawing: Drawing) -> Edition {
  stamps = List.filled(drawing.height, List.filled(drawing.width, Size(0)))
  Edition { revision: 0, drawing, stamps }
}

// The same under a later number, to be worked on.
pub fn Edition.renumbered(take self, revision: Size) -> Edition {
  require revision > @revision

  Edition { ..self, revision }
}

pub fn Edition.ink_of(self, spot: Square) -> Ink { @drawing.ink_of(spot) }

pub fn Edition.stamp_of(self, spot: Square) -> Size { @stamps[spot.y][spot.x] }

pub spec fn Edition.agrees_with(self, other: Edition, spot: Square) -> Bool {
  @ink_of(spot) == other.ink_of(spot) and @stamp_of(spot) == other.stamp_of(spot)
}

// Whether the two differ in nothing but their numbers.
pub fn Edition.is_like(self, other: Edition) -> Bool {
  @drawing == other.drawing and @stamps == other.stamps
}

pub fn Edition.set_spot(edit self, spot: Square, ink: Ink, stamp: Size) {
  require @drawing.has(spot) and stamp <= @revision
  claim @revision == old @revision
  claim @drawing.is_size_of(old @drawing) and @drawing.offset == old @drawing.offset
  claim every other: Square {
    if @drawing.has(other) {
      @ink_of(other) == (if other == spot { ink } else { (old self).ink_of(other) })
        and @stamp_of(other) == if other == spot { stamp } else { (old self).stamp_of(other) }
    }
  }

  @drawing.set_spot(spot, ink)
  @stamps[spot.y][spot.x] = stamp
}

pub fn Edition.shift(edit self, right: Int, down: Int) { @drawing.shift(right, down) }
