// An artist's strokes, and how their copy of a layer is rebuilt from them.
import json { Json }
import ./color { Ink }
import ./drawing { Drawing, Square }
import ./edition { Edition }

pub type Stroke = paint(Paint) | fill(Fill) | shift(Shift)
pub Stroke is Json { tag = :member("tool") }

pub data Paint { color: Ink, squares: List<Square> }
pub data Fill { color: Ink, at: Square }
pub data Shift { right: Int = 0, down: Int = 0 }

pub fn Stroke.ink(self) -> Ink? {
  match self {
    :paint(paint) => paint.color
    :fill(fill) => fill.color
    :shift(_) => none
  }
}

// `stroke` is a position in the list, from 0.
pub type Refusal = off_grid(stroke: Int) | too_much_filling(stroke: Int)

// One stroke on an artist's copy, and the squares that it inked there.
pub spec data Step { before: Drawing, stroke: Stroke, inked: List<Square>, after: Drawing }

spec fn Step.is_right(self) -> Bool {
  match @stroke {
    :paint(paint) => @inked == paint.squares and @after.is_inked(@before, @inked, paint.color)
    :fill(fill) =>
      @before.is_patch(fill.at, @inked) and @after.is_inked(@before, @inked, fill.color)
    :shift(shift) => @inked.size == 0 and @after.is_shifted(@before, shift.right, shift.down)
  }
}

// Whether each step is made on what the one before it left, from `first` to `last`.
spec fn is_chain(first: Drawing, steps: [Step], last: Drawing) -> Bool {
  last == (if steps.size == 0 { first } else { steps[steps.size - 1].after })
    and every at, step in steps {
      step.is_right() and step.before == if at == 0 { first } else { steps[at - 1].after }
    }
}

pub spec fn any_inks(steps: [Step], spot: Square) -> Bool {
  any step in steps {
    step.before.has(spot) and step.inked.has(step.before.square_under(spot))
  }
}

spec fn differs_only_where_inked(first: Drawing, steps: [Step], last: Drawing) -> Bool {
  last.is_size_of(first) and every spot: Square {
    if first.has(spot) and not any_inks(steps, spot) { last.ink_of(spot) == first.ink_of(spot) }
  }
}

// An artist's copy: `base`, which is the layer as they last saw it, with their strokes made in
// order. Nothing that others have done since comes into it, so it can't steer a fill.
pub type Replay {
  pub readonly base: Edition,
  pub readonly drawing: Drawing,
  pub readonly steps: ProofOnly<List<Step>>,
}
  claim is_chain(@base.drawing, @steps, @drawing)
  claim differs_only_where_inked(@base.drawing, @steps, @drawing)

pub spec fn are_steps_of(steps: [Step], strokes: [Stroke]) -> Bool {
  steps.size == strokes.size and every at, step in steps { step.stroke == strokes[at] }
}

pub fn replay(take base: Edition, strokes: [Stroke], max_filled: Size = 5_000_000) -> Replay {
  claim if succeeds {
    result.base == old base and are_steps_of(result.steps, strokes)
  }

  var mine = copy base.drawing, filled = 0
  spec var steps = List<Step>()
  for at, stroke in strokes {
    invariant are_steps_of(steps, strokes[..at]) and is_chain(base.drawing, steps, mine)

    spec before = mine
    spec var inked = List<Square>()
    match stroke {
      :paint(paint) => {
        if not paint.squares.all(square => mine.has(square)) { fail Refusal.off_grid(at) }
        mine.paint(paint.squares, paint.color)
        spec inked = paint.squares
      }
      :fill(fill) => {
        if not mine.has(fill.at) { fail Refusal.off_grid(at) }
        patch = mine.fill(fill.at, fill.color)
        spec inked = patch
        filled += patch.size
        if filled > max_filled { fail Refusal.too_much_filling(at) }
      }
      :shift(shift) => mine.shift(shift.right, shift.down)
    }

    spec steps = steps + [Step { before, stroke, inked, after: mine }]
  }

  Replay { base, drawing: mine, steps: proof_only(steps) }
}
