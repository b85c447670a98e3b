import ./sketches { drawn, square }

type Side = Int where 1 <= it <= 5

test "a drawing reads back the same" (
  width: Side,
  height: Side,
  dabs: List<(u8, u8, Ink)>,
  right: Int,
  down: Int,
) {
  var sketch = Drawing.blank(width, height)
  for (x, y, ink) in dabs { sketch.paint([square(x % width, y % height)], ink) }
  sketch.shift(right, down)
  expect Snapshot.of(sketch).restored() == sketch
}

expect Snapshot.of(drawn("RR. ..B")).runs.map(run => run.length) == [2, 3, 1]
