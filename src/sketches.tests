// Short ways for tests to write drawings.
import ./color { Color, Ink }
import ./drawing { Drawing, Square }
import ./edition { Edition }
import ./picture { Picture }

pub fn ink(symbol: u8) -> Ink { Ink { symbol } }

pub fn square(x: Int, y: Int) -> Square { Square { x, y } }

// Reads lines with spaces between them, as in "RR. .B.".
pub fn drawn(text: Str) -> Drawing {
  lines = text.words().list()
  var sketch = Drawing.blank(lines[0].size, lines.size)
  for y, line in lines {
    for x, symbol in line.bytes { sketch.paint([square(x, y)], ink(symbol)) }
  }

  sketch
}

pub fn first(text: Str) -> Edition { Edition.first(drawn(text)) }

// The same for a whole picture.
pub fn pictured(text: Str) -> Picture {
  Picture { colors: text.words().map(line => line.bytes.map(symbol => Color(ink(symbol)))) }
}

pub fn shown(sketch: Drawing) -> Text { sketch.lines().join(" ") }
