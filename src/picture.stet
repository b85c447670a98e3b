// The whole mosaic, as it looks from the pitch. Unlike a layer, it has a color in every square.
import ./color { Color, clear }
import ./drawing { Drawing, Square }
import ./mosaic { Mosaic }

pub data Picture { colors: List<List<Color>> }  // by y, and then by x

pub fn Picture.blank(grid: Mosaic) -> Picture {
  Picture { colors: List.filled(grid.height, List.filled(grid.width, grid.background)) }
}

// Lays a layer over what's there so far.
pub fn Picture.cover(edit self, layer: Drawing) {
  for y in 0..layer.height {
    for x in 0..layer.width {
      ink = layer.at(Square { x, y })
      if ink != clear { @colors[y][x] = ink }
    }
  }
}

pub fn Picture.lines(self) -> List<Text> {
  @colors.map(colors => {
    var line = ""
    for color in colors { line.push(color.symbol) }
    line
  })
}
