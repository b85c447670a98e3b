// An edition as it's stored. Every revision of a layer is kept whole, so that an artist's copy can
// be rebuilt exactly however long they were away.
import ./color { Ink, clear }
import ./drawing { Drawing, Square }
import ./edition { Edition }
import ./mosaic { Height, Width }
import ./runs { Run }

pub data Snapshot {
  width: Width,
  height: Height,
  offset: Square,
  runs: List<Run<Ink>>,
  stamps: List<Run<Size>> = [],  // A revision from before there were stamps has none.
}

pub fn Snapshot.of(source: Edition) -> Snapshot {
  Snapshot {
    width: source.drawing.width,
    height: source.drawing.height,
    offset: source.drawing.offset,
    runs: runs.encode(source.drawing.sheet),
    stamps: runs.encode(source.stamps),
  }
}

// Just what it shows, which is quicker than restoring all of it.
pub fn Snapshot.drawing(self) -> Drawing {
  Drawing(@width, @height, runs.decode(@runs, @width, @height, clear), @offset)
}

pub fn Snapshot.restored(self, revision: Size) -> Edition {
  Edition(revision, @drawing(), runs.decode(@stamps, @width, @height, Size(0)))
}

// Roughly how many bytes it takes to store.
pub fn Snapshot.stored_size(self) -> Int { 100 + 4 * (@runs.size + @stamps.size) }
