// An artist's strokes, and how their copy of a layer is rebuilt from them.
import json { Json }
import ./color { Ink }
import ./drawing { Drawing, Square }

pub type Stroke = paint(Paint) | fill(Fill) | shift(Shift)
pub Stroke is Json { tag = :member("tool") }

pub data Paint { color: Ink, squares: List<Square> }
pub data Fill { color: Ink, at: Square }
pub data Shift { right: Int = 0, down: Int = 0 }

pub fn Stroke.ink(self) -> Ink? {
  match self {
    :paint(paint) => paint.color
    :fill(fill) => fill.color
    :shift(_) => none
  }
}

// `stroke` is a position in the list, from 0.
pub type Refusal = off_grid(stroke: Int) | too_much_filling(stroke: Int)

// Returns the artist's copy: `base`, which is the layer as they last saw it, with their strokes
// made in order. Nothing that others have done since comes into it, so it can't steer a fill.
pub fn replay(take base: Drawing, strokes: [Stroke], max_filled: Size = 5_000_000) -> Drawing {
  var filled = 0
  for at, stroke in strokes {
    match stroke {
      :paint(paint) => {
        if not paint.squares.all(square => base.has(square)) { fail Refusal.off_grid(at) }
        base.paint(paint.squares, paint.color)
      }
      :fill(fill) => {
        if not base.has(fill.at) { fail Refusal.off_grid(at) }
        filled += base.fill(fill.at, fill.color).size
        if filled > max_filled { fail Refusal.too_much_filling(at) }
      }
      :shift(shift) => base.shift(shift.right, shift.down)
    }
  }

  base
}
