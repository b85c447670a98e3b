import ./sketches { first, ink, shown, square }

fn fill_at(x: Int, y: Int) -> Stroke { :fill(Fill { color: ink('B'), at: square(x, y) }) }

test "each stroke sees those before it" {
  strokes = json.decode<List<Stroke>>("""
    [\{"tool":"paint","color":"R","squares":[\{"x":1,"y":0}]},
     \{"tool":"shift","right":1},
     \{"tool":"fill","color":"B","at":\{"x":0,"y":0}}]
    """)

  expect shown(replay(first("...."), strokes).drawing) == "BBR."
}

test "a stroke off the grid is refused" {
  for (x, y) in [(-1, 0), (2, 0), (0, -1), (0, 1), (Int.max_value(), Int.min_value())] {
    paint = Stroke.paint(Paint { color: ink('B'), squares: [square(0, 0), square(x, y)] })
    expect replay(first(".."), [paint]) fails :off_grid(0)
    expect replay(first(".."), [fill_at(0, 0), fill_at(x, y)]) fails :off_grid(1)
  }
}

test "the squares that one list fills are limited" {
  strokes = [fill_at(0, 0), fill_at(0, 0)]
  expect shown(replay(first("..."), strokes, max_filled: 6).drawing) == "BBB"
  expect replay(first("..."), strokes, max_filled: 5) fails :too_much_filling(1)
}
