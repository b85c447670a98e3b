// An edition as it's stored. Every revision of a layer is kept whole, so that an artist's copy can
// be rebuilt exactly however long they were away.
import ./color { Ink, clear }
import ./drawing { Drawing, Square }
import ./edition { Edition }
import ./mosaic { Height, Width }
import ./runs { Run }

pub data Snapshot {
  width: Width,
  height: Height,
  offset: Square,
  runs: List<Run<Ink>>,
  stamps: List<Run<Size>> = [],  // A revision from before there were stamps has none.
}

pub spec fn Snapshot.ink_of(self, spot: Square) -> Ink {
  runs.value_at(@runs, @width, spot.x, spot.y, clear)
}

// The spot that lies on a square.
pub spec fn Snapshot.spot_on(self, square: Square) -> Square {
  Square {
    x: (square.x - @offset.x).floor_mod(@width),
    y: (square.y - @offset.y).floor_mod(@height),
  }
}

pub spec fn Snapshot.stamp_of(self, spot: Square) -> Int {
  runs.value_at(@stamps, @width, spot.x, spot.y, Size(0))
}

pub spec fn Snapshot.shows(self, shown: Drawing) -> Bool {
  @width == shown.width
    and @height == shown.height
    and @offset == shown.offset
    and every spot: Square {
      if shown.has(spot) { @ink_of(spot) == shown.ink_of(spot) }
    }
}

pub spec fn Snapshot.holds(self, whole: Edition) -> Bool {
  @shows(whole.drawing) and every spot: Square {
    if whole.drawing.has(spot) { @stamp_of(spot) == whole.stamp_of(spot) }
  }
}

pub fn Snapshot.of(source: Edition) -> Snapshot {
  claim result.holds(source)

  Drawing { width, height, offset, sheet } = source.drawing
  Snapshot {
    width,
    height,
    offset,
    runs: runs.encode(sheet, width),
    stamps: runs.encode(source.stamps, width),
  }
}

// Just what it shows, which is quicker than restoring all of it.
pub fn Snapshot.drawing(self) -> Drawing {
  claim @shows(result)

  Drawing(@width, @height, runs.decode(@runs, @width, @height, clear), @offset)
}

pub fn Snapshot.restored(self, revision: Size) -> Edition {
  claim @holds(result) and result.revision == revision

  Edition(revision, @drawing(), runs.decode(@stamps, @width, @height, Size(0)))
}

// What an artist fetched is what their strokes are replayed on.
pub proof fn reads_back(saved: Edition, spot: Square) {
  require saved.drawing.has(spot)
  claim if Snapshot.of(saved).restored(saved.revision) returns restored {
    restored.drawing.is_size_of(saved.drawing)
      and restored.drawing.offset == saved.drawing.offset
      and restored.agrees_with(saved, spot)
  }
}

// Roughly how many bytes it takes to store.
pub fn Snapshot.stored_size(self) -> Int { 100 + 4 * (@runs.size + @stamps.size) }
