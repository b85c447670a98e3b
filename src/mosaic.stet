// A mosaic's fixed grid, and the colors that the club has cards in.
import error
import json { Json }
import ./color { Color, Ink, clear }

pub type Title = Text where 1 <= it.char_count() <= 100
pub type Width = Int where 1 <= it <= 1_000
pub type Height = Int where 1 <= it <= 200
pub type CardCount = Int where 0 <= it <= 100_000_000

// `stock` is all of the club's cards of this color, including those that are already in bags.
pub data Swatch is Json { name: Title, stock: CardCount }

pub data Mosaic {
  title: Title,
  width: Width,
  height: Height,
  background: Color,  // what a seat holds up where no layer has a color
  palette: Map<Color, Swatch>,
}

pub fn Mosaic.extends(self, earlier: Mosaic) -> Bool {
  @width == earlier.width
    and @height == earlier.height
    and @background == earlier.background
    and every color, _ in earlier.palette { @palette.has(color) }
}

pub fn Mosaic.check_ink(self, ink: Ink) {
  error.check(
    ink == clear or @palette.has(ink),
    "a color isn't in the palette",
    code: "unknown_color",
  )
}
