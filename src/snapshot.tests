import ./sketches { drawn, first, square }

type Side = Int where 1 <= it <= 5

test "an edition reads back the same" (
  width: Side,
  height: Side,
  dabs: List<(u8, u8, Ink, u8)>,
  right: Int,
  down: Int,
) {
  var sketch = Edition.first(Drawing.blank(width, height)).renumbered(255)
  for (x, y, ink, stamp) in dabs { sketch.set_spot(square(x % width, y % height), ink, stamp) }
  sketch.shift(right, down)
  expect Snapshot.of(sketch).restored(255) == sketch
}

expect Snapshot.of(first("RR. ..B")).runs.map(run => run.length) == [2, 3, 1]

test "a revision that was saved without stamps reads as if nobody had worked on it" {
  saved = Snapshot { ..Snapshot.of(first("RR. ..B")), stamps: [] }
  expect saved.restored(7).is_like(first("RR. ..B"))
}
