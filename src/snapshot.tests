import ./sketches { drawn, first, square }

type Side = Int where 1 <= it <= 5

test "an edition reads back the same" (
  width: Side,
  height: Side,
  dabs: List<(u8, u8, Ink, u8)>,
  right: Int,
  down: Int,
) {
  var sketch = Edition.first(Drawing.blank(width, height)).renumbered(255)
  for (x, y, ink, stamp) in dabs { sketch.set_spot(square(x % width, y % height), ink, stamp) }
  sketch.shift(right, down)
  expect Snapshot.of(sketch).restored(255) == sketch
}

expect Snapshot.of(first("RR. ..B")).runs.map(run => run.length) == [2, 3, 1]

test "a revision that was saved without stamps reads as if nobody had worked on it" {
  saved = Snapshot { ..Snapshot.of(first("RR. ..B")), stamps: [] }
  expect saved.restored(7).is_like(first("RR. ..B"))
}

test "a revision is stored as a patch until the patches have cost as much as their ground" {
  whole = Snapshot.of(first("R.R.R.R. R.R.R.R."))
  var sketch = whole.restored(1)
  sketch.set_spot(square(1, 0), clear, 1)
  sketch.shift(3, 1)

  // The ground has 17 runs. The patch has one for its ink, and three for its stamps.
  stored = Snapshot.on(Ground { revision: 0, whole, spent: 12 }, sketch)
  expect stored.patch?.spent == some(16) and stored.stored_size() == 116
  expect stored.laid_on(whole).restored(1) == sketch
  expect Snapshot.on(Ground { revision: 0, whole, spent: 13 }, sketch) == Snapshot.of(sketch)
}
