// An edition as it's stored. Every revision of a layer is kept, so that an artist's copy can be
// rebuilt exactly however long they were away.
//
// Most are stored as a patch on the revision that they were made from. Unless it's a small one, a
// patch also *sweeps* the next few lines, which means that it holds them in full. Once the sweep
// has been all the way round, the rows from before it needn't be read. That keeps reads quick. So
// would storing a whole revision now and then, but if one small upload had to do that, so would
// every other from the same base.
import server/store
import ./color { Ink, clear }
import ./drawing { Drawing, Square }
import ./edition { Edition }
import ./mosaic { Height, Width }
import ./runs { Run }

pub data SavedRevision {
  width: Width,
  height: Height,
  offset: Square,
  runs: List<Run<Ink>>,
  stamps: List<Run<Size>> = [],  // A revision from before there were stamps has none.
  patch: Patch? = none,          // If it has one, `runs` and `stamps` are empty.
}

pub data Patch {
  ground: List<Int>,  // the revisions whose rows it's laid on, oldest first
  runs: List<Run<Ink?>>,
  stamps: List<Run<Size?>>,
  swept: Int,  // how many lines it and the patches before it have swept, since a whole revision
}

pub Patch is store.Row {
  version = 2
  fn upgrade(take old: PatchV1) -> Patch {
    PatchV1 { ground, runs: inks, stamps, .. } = take old
    Patch { ground: [ground], runs: inks, stamps, swept: 0 }
  }
}

data PatchV1 { ground: Int, runs: List<Run<Ink?>>, stamps: List<Run<Size?>>, spent: Int }
pub PatchV1 is store.Row

// A revision's row, along with those that it's laid on.
pub data Snapshot {
  width: Width,
  height: Height,
  offset: Square,
  ground: List<SavedRevision>,  // oldest first. Only the first can be whole.
  top: SavedRevision,
}

// The rows to lay a new patch on, with their revisions, oldest first.
pub type Ground = List<(Int, SavedRevision)>

// A patch with fewer runs than this isn't worth a read of its own, so the next one repeats it.
const small_patch = 250

pub fn SavedRevision.ground(self) -> [Int] {
  if @patch is some(patch) { patch.ground } else { [] }
}

fn SavedRevision.changed_runs(self) -> List<Run<Ink?>> { @patch?.runs else [] }

fn SavedRevision.changed_stamps(self) -> List<Run<Size?>> { @patch?.stamps else [] }

fn SavedRevision.swept(self) -> Int { @patch?.swept else 0 }

fn Patch.run_count(self) -> Int { @runs.size + @stamps.size }

// Given all of a revision's rows, returns those to lay a patch on it with.
pub fn next_ground(take rows: Ground) -> Ground {
  top = rows[rows.size - 1].1
  (swept, is_small) = (top.swept(), top.patch is some(patch) and patch.run_count() < small_patch)
  if is_small { _ = rows.pop() }
  rows.retain(((_, row)) => swept - row.swept() < row.height)
  rows
}

pub fn SavedRevision.laid_on(take self, take ground: List<SavedRevision>) -> Snapshot {
  Snapshot { width: @width, height: @height, offset: @offset, ground, top: self }
}

fn Snapshot.bottom(self) -> read SavedRevision { @ground.first() else @top }

pub spec fn Snapshot.ink_of(self, spot: Square) -> Ink {
  patches = @ground.map(row => row.changed_runs()) + [@top.changed_runs()]
  runs.last_change_at(patches, @width, spot.x, spot.y)
    else runs.value_at(@bottom().runs, @width, spot.x, spot.y, clear)
}

// The spot that lies on a square.
pub spec fn Snapshot.spot_on(self, square: Square) -> Square {
  Square {
    x: (square.x - @offset.x).floor_mod(@width),
    y: (square.y - @offset.y).floor_mod(@height),
  }
}

pub spec fn Snapshot.stamp_of(self, spot: Square) -> Int {
  patches = @ground.map(row => row.changed_stamps()) + [@top.changed_stamps()]
  runs.last_change_at(patches, @width, spot.x, spot.y)
    else runs.value_at(@bottom().stamps, @width, spot.x, spot.y, Size(0))
}

pub spec fn Snapshot.shows(self, shown: Drawing) -> Bool {
  @width == shown.width
    and @height == shown.height
    and @offset == shown.offset
    and every spot: Square {
      if shown.has(spot) { @ink_of(spot) == shown.ink_of(spot) }
    }
}

pub spec fn Snapshot.holds(self, whole: Edition) -> Bool {
  @shows(whole.drawing) and every spot: Square {
    if whole.drawing.has(spot) { @stamp_of(spot) == whole.stamp_of(spot) }
  }
}

pub fn SavedRevision.of(source: Edition) -> SavedRevision {
  claim result.laid_on([]).holds(source) and result.patch is none

  Drawing { width, height, offset, sheet } = source.drawing
  SavedRevision {
    width,
    height,
    offset,
    runs: runs.encode(sheet, width),
    stamps: runs.encode(source.stamps, width),
  }
}

// Returns the row to store.
pub fn SavedRevision.on(ground: Ground, source: Edition) -> SavedRevision {
  require not ground.is_empty()
  claim if result.patch is some(patch) {
    patch.ground == ground.map(each => each.0)
      and result.laid_on(ground.map(each => each.1)).holds(source)
  } else {
    result.laid_on([]).holds(source)
  }

  Drawing { width, height, offset, sheet } = source.drawing
  bottom = ground[0].1
  old_inks =
    runs.decode(bottom.runs, ground.map(each => each.1.changed_runs()), width, height, clear)
  old_stamps =
    runs.decode(bottom.stamps, ground.map(each => each.1.changed_stamps()), width, height, Size(0))
  var patch = Patch {
    ground: ground.map(each => each.0),
    runs: runs.encode_changes(old_inks, sheet, width, []),
    stamps: runs.encode_changes(old_stamps, source.stamps, width, []),
    swept: ground[ground.size - 1].1.swept(),
  }

  lines = lines_to_sweep(source, patch) else return SavedRevision.of(source)
  if not lines.is_empty() {
    patch.runs = runs.encode_changes(old_inks, sheet, width, lines)
    patch.stamps = runs.encode_changes(old_stamps, source.stamps, width, lines)
    patch.swept += lines.size
  }

  SavedRevision { width, height, offset, runs: [], patch }
}

// A patch sweeps as many runs as it changes, so that a revision's rows come to a few times the
// layer's size at most. Returns none if the edition would be no larger whole.
fn lines_to_sweep(source: Edition, patch: Patch) -> List<Int>? {
  sizes = List.filled_by(source.drawing.height, y => {
    runs.break_count(source.drawing.sheet[y]) + runs.break_count(source.stamps[y])
  })

  wanted = if patch.run_count() < small_patch { 0 } else { patch.run_count() }
  if sizes.sum() <= patch.run_count() + wanted { return none }

  var lines = List<Int>(), total = 0
  while total < wanted {
    y = (patch.swept + lines.size) % sizes.size
    lines.push(y)
    total += sizes[y]
  }

  lines
}

// Just what it shows, which is quicker than restoring all of it.
pub fn Snapshot.drawing(self) -> Drawing {
  claim @shows(result)

  patches = @ground.map(row => row.changed_runs()) + [@top.changed_runs()]
  Drawing(@width, @height, runs.decode(@bottom().runs, patches, @width, @height, clear), @offset)
}

pub fn Snapshot.restored(self, revision: Size) -> Edition {
  claim @holds(result) and result.revision == revision

  patches = @ground.map(row => row.changed_stamps()) + [@top.changed_stamps()]
  Edition(revision, @drawing(), runs.decode(@bottom().stamps, patches, @width, @height, Size(0)))
}

// What an artist fetched is what their strokes are replayed on.
pub proof fn reads_back(saved: Edition, spot: Square) {
  require saved.drawing.has(spot)
  claim if SavedRevision.of(saved).laid_on([]).restored(saved.revision) returns restored {
    restored.drawing.is_size_of(saved.drawing)
      and restored.drawing.offset == saved.drawing.offset
      and restored.agrees_with(saved, spot)
  }
}

// Roughly how many bytes it takes to store.
pub fn SavedRevision.stored_size(self) -> Int {
  in_patch = if @patch is some(patch) {
    patch.ground.size + patch.runs.size + patch.stamps.size
  } else {
    0
  }

  100 + 4 * (@runs.size + @stamps.size + in_patch)
}
