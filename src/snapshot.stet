// An edition as it's stored. Every revision of a layer is kept, so that an artist's copy can be
// rebuilt exactly however long they were away. Most are stored as a patch on an earlier one that's
// whole, which is called their *ground*.
import ./color { Ink, clear }
import ./drawing { Drawing, Square }
import ./edition { Edition }
import ./mosaic { Height, Width }
import ./runs { Run }

pub data Snapshot {
  width: Width,
  height: Height,
  offset: Square,
  runs: List<Run<Ink>>,
  stamps: List<Run<Size>> = [],  // A revision from before there were stamps has none.

  // If it has a patch, `runs` and `stamps` are its ground's, and are only stored in that one's row.
  patch: Patch? = none,
}

// All that has changed since the ground, so a revision is read from two rows at most.
pub data Patch {
  ground: Int,
  runs: List<Run<Ink?>>,
  stamps: List<Run<Size?>>,
  spent: Int,  // the runs in this patch, and in those that led up to it from the ground
}

// A whole revision, and the runs that have been spent on a line of patches on it.
pub data Ground { revision: Int, whole: Snapshot, spent: Int }

fn Snapshot.changed_runs(self) -> [Run<Ink?>] {
  if @patch is some(patch) { patch.runs } else { [] }
}

fn Snapshot.changed_stamps(self) -> [Run<Size?>] {
  if @patch is some(patch) { patch.stamps } else { [] }
}

// Completes a stored patch.
pub fn Snapshot.laid_on(take self, take ground: Snapshot) -> Snapshot {
  Snapshot { ..self, runs: take ground.runs, stamps: take ground.stamps }
}

pub spec fn Snapshot.ink_of(self, spot: Square) -> Ink {
  runs.change_at(@changed_runs(), @width, spot.x, spot.y)
    else runs.value_at(@runs, @width, spot.x, spot.y, clear)
}

// The spot that lies on a square.
pub spec fn Snapshot.spot_on(self, square: Square) -> Square {
  Square {
    x: (square.x - @offset.x).floor_mod(@width),
    y: (square.y - @offset.y).floor_mod(@height),
  }
}

pub spec fn Snapshot.stamp_of(self, spot: Square) -> Int {
  runs.change_at(@changed_stamps(), @width, spot.x, spot.y)
    else runs.value_at(@stamps, @width, spot.x, spot.y, Size(0))
}

pub spec fn Snapshot.shows(self, shown: Drawing) -> Bool {
  @width == shown.width
    and @height == shown.height
    and @offset == shown.offset
    and every spot: Square {
      if shown.has(spot) { @ink_of(spot) == shown.ink_of(spot) }
    }
}

pub spec fn Snapshot.holds(self, whole: Edition) -> Bool {
  @shows(whole.drawing) and every spot: Square {
    if whole.drawing.has(spot) { @stamp_of(spot) == whole.stamp_of(spot) }
  }
}

pub fn Snapshot.of(source: Edition) -> Snapshot {
  claim result.holds(source) and result.patch is none

  Drawing { width, height, offset, sheet } = source.drawing
  Snapshot {
    width,
    height,
    offset,
    runs: runs.encode(sheet, width),
    stamps: runs.encode(source.stamps, width),
  }
}

// Returns the row to store. Each patch repeats the changes in those before it, so once they have
// cost as much as their ground, it's cheaper to start again from a whole one.
pub fn Snapshot.on(ground: Ground, source: Edition) -> Snapshot {
  claim if result.patch is some(patch) {
    patch.ground == ground.revision and result.laid_on(ground.whole).holds(source)
  } else {
    result.holds(source)
  }

  Drawing { width, height, offset, sheet } = source.drawing
  whole = ground.whole
  inks = runs.encode_changes(runs.decode(whole.runs, [], width, height, clear), sheet, width)
  stamps =
    runs.encode_changes(runs.decode(whole.stamps, [], width, height, Size(0)), source.stamps, width)

  spent = ground.spent + inks.size + stamps.size
  if spent >= whole.run_count() { return Snapshot.of(source) }
  patch = Patch { ground: ground.revision, runs: inks, stamps, spent }
  Snapshot { width, height, offset, runs: [], patch }
}

// Just what it shows, which is quicker than restoring all of it.
pub fn Snapshot.drawing(self) -> Drawing {
  claim @shows(result)

  Drawing(@width, @height, runs.decode(@runs, @changed_runs(), @width, @height, clear), @offset)
}

pub fn Snapshot.restored(self, revision: Size) -> Edition {
  claim @holds(result) and result.revision == revision

  Edition(revision, @drawing(), runs.decode(@stamps, @changed_stamps(), @width, @height, Size(0)))
}

// What an artist fetched is what their strokes are replayed on.
pub proof fn reads_back(saved: Edition, spot: Square) {
  require saved.drawing.has(spot)
  claim if Snapshot.of(saved).restored(saved.revision) returns restored {
    restored.drawing.is_size_of(saved.drawing)
      and restored.drawing.offset == saved.drawing.offset
      and restored.agrees_with(saved, spot)
  }
}

fn Snapshot.run_count(self) -> Int {
  @runs.size + @stamps.size + @changed_runs().size + @changed_stamps().size
}

// Roughly how many bytes it takes to store.
pub fn Snapshot.stored_size(self) -> Int { 100 + 4 * @run_count() }
