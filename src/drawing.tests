import ./sketches { drawn, ink, shown, square }

fn filled(take sketch: Drawing, x: Int, y: Int, symbol: u8) -> Text {
  _ = sketch.fill(square(x, y), ink(symbol))
  shown(sketch)
}

fn shifted(take sketch: Drawing, right: Int, down: Int) -> Drawing {
  sketch.shift(right, down)
  sketch
}

test "a fill stops at another color, and doesn't slip past a corner" {
  expect filled(drawn("..R. .R.. R..."), 0, 0, 'B') == "BBR. BR.. R..."
  expect filled(drawn("..R. .R.. R..."), 1, 1, '.') == "..R. .... R..."
}

test "a fill follows a winding patch" {
  expect filled(drawn(".R... .R.R. ...R."), 0, 0, 'B') == "BRBBB BRBRB BBBRB"
}

expect filled(drawn("RR R."), 0, 0, 'R') == "RR R."

test "a fill stops at the edge of the grid, and not at the edge of a shifted sheet" {
  expect filled(shifted(drawn("R..."), 1, 0), 2, 0, 'B') == ".RBB"
  expect filled(shifted(drawn(".R.."), 2, 0), 0, 0, 'B') == "BBBR"
}

test "a shift wraps around" {
  expect shown(shifted(drawn("RB. ..."), 2, 1)) == "... B.R"
  expect shown(shifted(drawn("RB. ..."), -1, -4)) == "B.R ..."
}

test "a shift loses nothing" (right: i32, down: i32) {
  sketch = drawn("RB. .WR")
  expect shifted(shifted(sketch, right, down), -Int(right), -Int(down)) == sketch
}

test "paint lands on the square that's named, after a shift too" {
  var sketch = shifted(drawn("R.. ..."), 1, 1)
  sketch.paint([square(0, 0), square(2, 1)], ink('B'))
  expect shown(sketch) == "B.. .RB"
}
