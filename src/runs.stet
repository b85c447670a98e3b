// Grids as they're stored. A mosaic is mostly long runs of one color.
import server/store

pub data Run<T> { value: T, length: u32 }
pub Run<T: store.Row> is store.Row { value as "ink" }

// The runs cover the grid line by line, and may go on from one line to the next.
pub fn encode<T: Plain + Equal>(lines: [List<T>]) -> List<Run<T>> {
  var runs = List<Run<T>>()
  for line in lines {
    for value in line {
      if runs.last()?.value == some(value) {
        runs[runs.size - 1].length += 1
      } else {
        runs.push(Run { value, length: 1 })
      }
    }
  }

  runs
}

// Whatever the runs don't reach is `blank`.
pub fn decode<T: Plain + Equal>(
  runs: [Run<T>],
  width: Size,
  height: Size,
  blank: T,
) -> List<List<T>> {
  var values = List<T>()
  for run in runs { values.grow_by(run.length, run.value) }
  values.grow_to(width * height, blank)
  List.filled_by(height, y => copy values[y * width..(y + 1) * width])
}
