// A drawing as it's stored. Every revision of a layer is kept whole, so that an artist's copy can
// be rebuilt exactly however long they were away. A mosaic is mostly long runs of one color.
import ./color { Ink }
import ./drawing { Drawing, Square }
import ./mosaic { Height, Width }

pub data Run { ink: Ink, length: u32 }

// The runs cover the sheet line by line, and may go on from one line to the next.
pub data Snapshot { width: Width, height: Height, offset: Square, runs: List<Run> }

pub fn Snapshot.of(source: Drawing) -> Snapshot {
  var runs = List<Run>()
  for line in source.sheet {
    for ink in line {
      if runs.last()?.ink == some(ink) {
        runs[runs.size - 1].length += 1
      } else {
        runs.push(Run { ink, length: 1 })
      }
    }
  }

  Snapshot { width: source.width, height: source.height, offset: source.offset, runs }
}

pub fn Snapshot.restored(self) -> Drawing {
  var restored = Drawing.blank(@width, @height), spot = Square { x: 0, y: 0 }
  for run in @runs {
    for _ in 0..run.length {
      restored.set_spot(spot, run.ink)
      spot = if spot.x + 1 < @width {
        Square { x: spot.x + 1, y: spot.y }
      } else {
        Square { x: 0, y: spot.y + 1 }
      }
    }
  }

  restored.shift(@offset.x, @offset.y)
  restored
}

// Roughly how many bytes it takes to store.
pub fn Snapshot.stored_size(self) -> Int { 100 + 4 * @runs.size }
