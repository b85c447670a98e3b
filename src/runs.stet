// Grids as they're stored. A mosaic is mostly long runs of one color.
import server/store

pub data Run<T> { value: T, length: u32 }
pub Run<T: store.Row> is store.Row { value as "ink" }

spec fn repeated<T: Plain + Equal>(value: T, count: Int) -> [T] {
  decreases count
  claim result.size == max(count, 0)
  claim every i in 0..result.size { identical(result[i], value) }

  if count <= 0 { [] } else { repeated(value, count - 1) + [value] }
}

// The values that the runs stand for, one after another.
spec fn expanded<T: Plain + Equal>(runs: [Run<T>]) -> [T] {
  runs.flat_map(run => repeated(run.value, run.length))
}

// What the runs hold at (x, y) of a grid. They cover it line by line, and may go on from one line
// to the next. Whatever they don't reach is `blank`.
pub spec fn value_at<T: Plain + Equal>(runs: [Run<T>], width: Int, x: Int, y: Int, blank: T) -> T {
  opaque
  expanded(runs).get(y * width + x) else blank
}

pub fn encode<T: Plain + Equal>(lines: [List<T>], width: Size) -> List<Run<T>> {
  proved require every line in lines { line.size == width }
  claim every blank: T {
    every y in 0..lines.size {
      every x in 0..width { value_at(result, width, x, y, blank) == lines[y][x] }
    }
  }

  var runs = List<Run<T>>()
  for y, line in lines {
    invariant expanded(runs).size == y * width
    invariant every j in 0..y {
      every i in 0..width { expanded(runs)[j * width + i] == lines[j][i] }
    }

    spec done = expanded(runs)
    for x, value in line {
      invariant expanded(runs) == done + line[..x]

      append(edit runs, value)
    }
  }

  runs
}

fn append<T: Plain + Equal>(edit runs: List<Run<T>>, value: T) {
  claim expanded(runs) == expanded(old runs) + [value]

  if runs.last()?.value == some(value) {
    runs[runs.size - 1].length += 1
  } else {
    runs.push(Run { value, length: 1 })
  }
}

// How many times a line's value changes, which is about how many runs it adds to a grid's.
pub fn break_count<T: Plain + Equal>(line: [T]) -> Int {
  var count = 0
  for x in 1..line.size {
    if line[x] != line[x - 1] { count += 1 }
  }

  count
}

// Runs that have the value of `lines` where that differs from `earlier`, and all along the lines
// that are `swept`, and none elsewhere.
pub fn encode_changes<T: Plain + Equal>(
  earlier: [List<T>],
  lines: [List<T>],
  width: Size,
  swept: [Int],
) -> List<Run<T?>> {
  proved require earlier.size == lines.size and every line in earlier { line.size == width }
  proved require every line in lines { line.size == width }
  claim every y in 0..lines.size {
    every x in 0..width {
      (change_at(result, width, x, y) else earlier[y][x]) == lines[y][x]
    }
  }

  changes = List.filled_by(lines.size, y => {
    is_swept = swept.has(y)
    List.filled_by(width, x => {
      if is_swept or lines[y][x] != earlier[y][x] { some(lines[y][x]) } else { none }
    })
  })

  encode(changes, width)
}

pub spec fn change_at<T: Plain + Equal>(changes: [Run<T?>], width: Int, x: Int, y: Int) -> T? {
  value_at<T?>(changes, width, x, y, none)
}

// What the last of the patches to have a value at (x, y) has there.
pub spec fn last_change_at<T: Plain + Equal>(
  patches: [List<Run<T?>>],
  width: Int,
  x: Int,
  y: Int,
) -> T? {
  last = try patches.last()
  change_at(last, width, x, y) else last_change_at(patches[..patches.size - 1], width, x, y)
}

// The grid that `runs` hold, with the changes in each of the patches made to it in turn.
pub fn decode<T: Plain + Equal>(
  runs: [Run<T>],
  patches: [List<Run<T?>>],
  width: Size,
  height: Size,
  blank: T,
) -> List<List<T>> {
  claim result.size == height and every line in result { line.size == width }
  claim every y in 0..height {
    every x in 0..width {
      result[y][x] == (last_change_at(patches, width, x, y) else value_at(runs, width, x, y, blank))
    }
  }

  var values = List<T>()
  for at, run in runs {
    invariant values == expanded(runs[..at])

    values.grow_by(run.length, run.value)
  }

  values.grow_to(width * height, blank)
  for at, changes in patches {
    invariant values.size >= width * height and every y in 0..height {
      every x in 0..width {
        values[y * width + x]
          == (last_change_at(patches[..at], width, x, y) else value_at(runs, width, x, y, blank))
      }
    }

    apply(edit values, changes)
  }

  List.filled_by(height, y => copy values[y * width..(y + 1) * width])
}

// Whether `values` are `before` with `changes` made to them.
spec fn is_changed<T: Plain + Equal>(values: [T], before: [T], changes: [T?]) -> Bool {
  values.size == before.size and every i in 0..values.size {
    values[i] == if i < changes.size and changes[i] is some(value) { value } else { before[i] }
  }
}

fn apply<T: Plain + Equal>(edit values: [T], changes: [Run<T?>]) {
  claim is_changed(values, old values, expanded(changes))

  var start = 0
  for at, run in changes {
    invariant start == expanded(changes[..at]).size

    end = start + run.length
    if run.value is some(value) {
      for i in start..end { values[i] = value }
    }

    start = end
  }
}
