import random
import ./sketches { first, ink, square }

type Side = Int where 1 <= it <= 5

test "an edition reads back the same" (
  width: Side,
  height: Side,
  dabs: List<(u8, u8, Ink, u8)>,
  right: Int,
  down: Int,
) {
  var sketch = Edition.first(Drawing.blank(width, height)).renumbered(255)
  for (x, y, ink, stamp) in dabs { sketch.set_spot(square(x % width, y % height), ink, stamp) }
  sketch.shift(right, down)
  expect SavedRevision.of(sketch).laid_on([]).restored(255) == sketch
}

expect SavedRevision.of(first("RR. ..B")).runs.map(run => run.length) == [2, 3, 1]

test "a revision that was saved without stamps reads as if nobody had worked on it" {
  saved = SavedRevision { ..SavedRevision.of(first("RR. ..B")), stamps: [] }
  expect saved.laid_on([]).restored(7).is_like(first("RR. ..B"))
}

// Stripes one square wide, at revision 0.
fn busy(width: Width, height: Height) -> Edition {
  var stripes = Drawing.blank(width, height)
  for y in 0..height {
    stripes.paint(List.filled_by(width / 2, i => square(2 * i, y)), ink('R'))
  }

  Edition.first(stripes)
}

test "a small patch has just what changed, and the next one repeats it" {
  whole = SavedRevision.of(busy(8, 2))
  var sketch = busy(8, 2).renumbered(1)
  sketch.set_spot(square(1, 0), clear, 1)
  sketch.shift(3, 1)

  // The patch names its ground, and has one run for its ink and three for its stamps.
  stored = SavedRevision.on([(0, whole)], sketch)
  expect stored.stored_size() == 120
  expect stored.laid_on([(0, whole)]).restored(1) == sketch
  expect stored.laid_on([(0, whole)]).next_underlay(1) == [(0, whole)]
}

test "a larger patch sweeps as many runs as it changes, unless the whole is no larger than that" {
  repainted = each(1, 6)
  whole = SavedRevision.of(busy(200, 10))
  var sketch = busy(200, 10).renumbered(1)
  for y in 10 - repainted..10 {
    for x in 0..200 by 2 { sketch.set_spot(square(x, y), ink('B'), 1) }
  }

  stored = SavedRevision.on([(0, whole)], sketch)
  expect if repainted == 1 { stored.swept() == 3 } else { stored == SavedRevision.of(sketch) }
}

test "a large patch from before there were sweeps reads the same, and isn't repeated" {
  whole = SavedRevision.of(busy(300, 2))
  inks = List.filled_by(300, x => Run {
    value: if x % 2 == 0 { some(ink('B')) } else { none },
    length: 1,
  })

  patch = Patch.upgrade(PatchV1 { ground: 0, runs: inks, stamps: [], spent: 300 })
  stored = SavedRevision { ..whole, runs: [], stamps: [], patch }
  expect stored.ground() == [0]
  expect stored.laid_on([(0, whole)]).drawing().lines() == ["B.".repeat(150), "R.".repeat(150)]
  expect stored.laid_on([(0, whole)]).next_underlay(1).size == 2
}

test "a long line of patches reads back exactly, each from a few times its whole size" (seed: u32) {
  var sketch = busy(300, 8), rng = random.new(seed)
  var underlay: Underlay = [(0, SavedRevision.of(sketch))]
  for revision in 1..40 {
    sketch = sketch.renumbered(revision)
    for _ in 0..[1, 1, 10, 200][rng.below(4)] {
      sketch.set_spot(square(rng.below(300), rng.below(8)), ink("RB."[rng.below(3)]), revision)
    }

    stored = SavedRevision.on(underlay, sketch)
    underlay.retain(each => stored.ground().has(each.0))
    saved = stored.laid_on(underlay)
    expect saved.restored(revision) == sketch

    rows = underlay.map(each => each.1) + [stored]
    expect rows.size <= 9
    expect rows.sum(row => row.stored_size()) < 4 * SavedRevision.of(sketch).stored_size()
    underlay = saved.next_underlay(revision)
  }
}
