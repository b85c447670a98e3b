import ./sketches { drawn, ink, pictured }

test "the highest layer with a color wins, and the background fills the rest" {
  grid = Mosaic { title: "Derby", width: 4, height: 1, background: ink('W'), palette: Map() }
  var whole = Picture.blank(grid), top = drawn("BB..")
  top.shift(1, 0)
  whole.cover(drawn("RR.."))
  whole.cover(top)
  expect whole.lines() == ["RBBW"]
}

test "pictures with different lines have different drafts" {
  drafts =
    ["RW WW", "WR WW", "WW RW", "WW WR", "rW WW", "RWWW"].map(lines => pictured(lines).draft())
  expect Set.of(drafts).size == 6
}
