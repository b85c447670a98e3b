// The whole mosaic, as it looks from the pitch. Unlike a layer, it has a color in every square.
import codec
import sha256
import ./color { Color, clear }
import ./drawing { Drawing, Square }
import ./mosaic { Mosaic }

pub data Picture { colors: List<List<Color>> }  // by y, and then by x

// The color of a square, or none if it's off the grid.
pub spec fn Picture.at(self, square: Square) -> Color? { (try @colors.get(square.y)).get(square.x) }

pub fn Picture.blank(grid: Mosaic) -> Picture {
  claim every square: Square {
    result.at(square)
      == if 0 <= square.x < grid.width and 0 <= square.y < grid.height {
        some(grid.background)
      } else {
        none
      }
  }

  Picture { colors: List.filled(grid.height, List.filled(grid.width, grid.background)) }
}

// Lays a layer over what's there so far.
pub fn Picture.cover(edit self, layer: Drawing) {
  claim @is_covered_before(old self, layer, 0, layer.height)

  for y in 0..layer.height {
    for x in 0..layer.width {
      invariant @is_covered_before(old self, layer, x, y)

      ink = layer.at(Square { x, y })
      if ink != clear { @colors[y][x] = ink }
    }
  }
}

// Up to (x, y) in reading order, it has the layer's color wherever that has one. The rest is
// `below`.
spec fn Picture.is_covered_before(self, below: Picture, layer: Drawing, x: Int, y: Int) -> Bool {
  every square: Square {
    is_reached = square.y < y or (square.y == y and square.x < x)
    if is_reached and layer.has(square) and layer.at(square) != clear {
      @at(square) is some(color) and color == layer.at(square)
    } else {
      @at(square) == below.at(square)
    }
  }
}

pub fn Picture.lines(self) -> List<Text> {
  @colors.map(colors => {
    var line = ""
    for color in colors { line.push(color.symbol) }
    line
  })
}

// A short text that stands for exactly these lines, however the layers came to show them.
pub fn Picture.draft(self) -> Text { codec.hex(sha256.sha256(@lines().join("\n"))) }
