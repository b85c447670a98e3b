// An edition as it's stored. Every revision of a layer is kept, so that an artist's copy can be
// rebuilt exactly however long they were away.
//
// Each revision has one row. Most rows are a patch on the revision that they were made from, so
// reading one also takes the earlier rows that it's laid on, which are its *underlay*.
//
// Unless it's a small one, a patch also *sweeps* the next few lines, which means that it holds them
// in full. Once the sweep has been all the way round, the rows from before it drop out of the
// underlay. That keeps reads quick. So would storing a whole revision now and then, but if one
// small upload had to do that, so would every other from the same base.
import server/store
import ./color { Ink, clear }
import ./drawing { Drawing, Square }
import ./edition { Edition }
import ./mosaic { Height, Width }
import ./runs { Run }

pub data SavedRevision {
  width: Width,
  height: Height,
  offset: Square,
  runs: List<Run<Ink>>,
  stamps: List<Run<Size>> = [],  // A revision from before there were stamps has none.
  patch: Patch? = none,          // If it has one, `runs` and `stamps` are empty.
}

pub data Patch {
  ground: List<Int>,  // the revision numbers of its underlay
  runs: List<Run<Ink?>>,
  stamps: List<Run<Size?>>,
  swept: Int,  // how many lines it and the patches before it have swept, since a whole revision
}

pub Patch is store.Row {
  version = 2
  fn upgrade(take old: PatchV1) -> Patch {
    PatchV1 { ground, runs: inks, stamps, .. } = take old
    Patch { ground: [ground], runs: inks, stamps, swept: 0 }
  }
}

// A patch as it was saved before there were sweeps. This has to stay, since a row on disk is only
// upgraded as it's read, and a revision's row is never saved again.
data PatchV1 { ground: Int, runs: List<Run<Ink?>>, stamps: List<Run<Size?>>, spent: Int }
pub PatchV1 is store.Row

// Rows with their revision numbers, oldest first. Only the first can be whole.
pub type Underlay = List<(Int, SavedRevision)>

// All that it takes to read one revision: its own row, on that row's underlay.
pub data Snapshot { underlay: Underlay, top: SavedRevision }

// A patch with fewer runs than this isn't worth a read of its own, so the next one repeats it.
const small_patch = 250

pub fn SavedRevision.ground(self) -> [Int] {
  if @patch is some(patch) { patch.ground } else { [] }
}

fn SavedRevision.changed_runs(self) -> List<Run<Ink?>> { @patch?.runs else [] }

fn SavedRevision.changed_stamps(self) -> List<Run<Size?>> { @patch?.stamps else [] }

fn SavedRevision.swept(self) -> Int { @patch?.swept else 0 }

fn Patch.run_count(self) -> Int { @runs.size + @stamps.size }

pub fn SavedRevision.laid_on(take self, take underlay: Underlay) -> Snapshot {
  Snapshot { underlay, top: self }
}

// The underlay for a patch on this snapshot, which is that of `revision`.
pub fn Snapshot.next_underlay(take self, revision: Int) -> Underlay {
  (swept, is_small) = (@top.swept(), @top.patch is some(patch) and patch.run_count() < small_patch)
  var rows = take @underlay
  if not is_small { rows.push((revision, take @top)) }
  rows.retain(((_, row)) => swept - row.swept() < row.height)
  rows
}

fn Snapshot.bottom(self) -> read SavedRevision {
  if @underlay.is_empty() { @top } else { @underlay[0].1 }
}

pub spec fn Snapshot.ink_of(self, spot: Square) -> Ink {
  patches = @underlay.map(((_, row)) => row.changed_runs()) + [@top.changed_runs()]
  runs.last_change_at(patches, @top.width, spot.x, spot.y)
    else runs.value_at(@bottom().runs, @top.width, spot.x, spot.y, clear)
}

// The spot that lies on a square.
pub spec fn Snapshot.spot_on(self, square: Square) -> Square {
  Square {
    x: (square.x - @top.offset.x).floor_mod(@top.width),
    y: (square.y - @top.offset.y).floor_mod(@top.height),
  }
}

pub spec fn Snapshot.stamp_of(self, spot: Square) -> Int {
  patches = @underlay.map(((_, row)) => row.changed_stamps()) + [@top.changed_stamps()]
  runs.last_change_at(patches, @top.width, spot.x, spot.y)
    else runs.value_at(@bottom().stamps, @top.width, spot.x, spot.y, Size(0))
}

pub spec fn Snapshot.shows(self, shown: Drawing) -> Bool {
  @top.width == shown.width
    and @top.height == shown.height
    and @top.offset == shown.offset
    and every spot: Square {
      if shown.has(spot) { @ink_of(spot) == shown.ink_of(spot) }
    }
}

pub spec fn Snapshot.holds(self, whole: Edition) -> Bool {
  @shows(whole.drawing) and every spot: Square {
    if whole.drawing.has(spot) { @stamp_of(spot) == whole.stamp_of(spot) }
  }
}

pub fn SavedRevision.of(source: Edition) -> SavedRevision {
  claim result.laid_on([]).holds(source) and result.patch is none

  Drawing { width, height, offset, sheet } = source.drawing
  SavedRevision {
    width,
    height,
    offset,
    runs: runs.encode(sheet, width),
    stamps: runs.encode(source.stamps, width),
  }
}

// Returns the row to store: a patch on `underlay`, or else the whole edition if that's no larger.
pub fn SavedRevision.on(take underlay: Underlay, source: Edition) -> SavedRevision {
  require not underlay.is_empty()
  claim if result.patch is some(patch) {
    patch.ground == (old underlay).map(each => each.0)
      and result.laid_on(old underlay).holds(source)
  } else {
    result.laid_on([]).holds(source)
  }

  Drawing { width, height, offset, sheet } = source.drawing
  (ground, swept) = (underlay.map(each => each.0), underlay[underlay.size - 1].1.swept())

  // This is how the revision would read if its row had no changes.
  unchanged = SavedRevision { width, height, offset, runs: [] }.laid_on(underlay)
  (old_inks, old_stamps) = (unchanged.inks(), unchanged.stamps())
  var patch = Patch {
    ground,
    runs: runs.encode_changes(old_inks, sheet, width, []),
    stamps: runs.encode_changes(old_stamps, source.stamps, width, []),
    swept,
  }

  lines = lines_to_sweep(source, patch) else return SavedRevision.of(source)
  if not lines.is_empty() {
    patch.runs = runs.encode_changes(old_inks, sheet, width, lines)
    patch.stamps = runs.encode_changes(old_stamps, source.stamps, width, lines)
    patch.swept += lines.size
  }

  SavedRevision { width, height, offset, runs: [], patch }
}

// A patch sweeps as many runs as it changes, so that a revision's rows come to a few times the
// layer's size at most. Returns none if the edition would be no larger whole.
fn lines_to_sweep(source: Edition, patch: Patch) -> List<Int>? {
  sizes = List.filled_by(source.drawing.height, y => {
    runs.break_count(source.drawing.sheet[y]) + runs.break_count(source.stamps[y])
  })

  wanted = if patch.run_count() < small_patch { 0 } else { patch.run_count() }
  if sizes.sum() <= patch.run_count() + wanted { return none }

  var lines = List<Int>(), total = 0
  while total < wanted {
    y = (patch.swept + lines.size) % sizes.size
    lines.push(y)
    total += sizes[y]
  }

  lines
}

fn Snapshot.inks(self) -> List<List<Ink>> {
  patches = @underlay.map(((_, row)) => row.changed_runs()) + [@top.changed_runs()]
  runs.decode(@bottom().runs, patches, @top.width, @top.height, clear)
}

fn Snapshot.stamps(self) -> List<List<Size>> {
  patches = @underlay.map(((_, row)) => row.changed_stamps()) + [@top.changed_stamps()]
  runs.decode(@bottom().stamps, patches, @top.width, @top.height, Size(0))
}

// Just what it shows, which is quicker than restoring all of it.
pub fn Snapshot.drawing(self) -> Drawing {
  claim @shows(result)

  Drawing(@top.width, @top.height, @inks(), @top.offset)
}

pub fn Snapshot.restored(self, revision: Size) -> Edition {
  claim @holds(result) and result.revision == revision

  Edition(revision, @drawing(), @stamps())
}

// Roughly how many bytes it takes to store.
pub fn SavedRevision.stored_size(self) -> Int {
  in_patch = if @patch is some(patch) {
    patch.ground.size + patch.runs.size + patch.stamps.size
  } else {
    0
  }

  100 + 4 * (@runs.size + @stamps.size + in_patch)
}
