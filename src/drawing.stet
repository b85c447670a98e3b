// What one layer shows, and the three tools that change it: paint, fill and shift.
import ./color { Ink, clear }
import ./mosaic { Height, Width }

// x counts from the left and y from the top, both from 0.
pub data Square { x: Int, y: Int }

// The ink is on a sheet that slides over the grid, and wraps around at its edges. A shift only
// moves the sheet, so a *spot* on the sheet is the same part of the picture in every copy of a
// layer, whichever *square* of the grid it lies on.
pub type Drawing {
  pub readonly width: Width,
  pub readonly height: Height,
  pub readonly sheet: List<List<Ink>>,  // by y, and then by x
  pub readonly offset: Square,          // the square that the sheet's first spot lies on
}
  claim @sheet.size == @height and every line in @sheet { line.size == @width }
  claim 0 <= @offset.x < @width and 0 <= @offset.y < @height

pub fn Drawing.new(
  width: Width,
  height: Height,
  take sheet: List<List<Ink>>,
  offset: Square,
) -> Drawing {
  require sheet.size == height and sheet.all(line => line.size == width)
  require 0 <= offset.x < width and 0 <= offset.y < height

  Drawing { width, height, sheet, offset }
}

pub fn Drawing.blank(width: Width, height: Height) -> Drawing {
  sheet = List.filled(height, List.filled(width, clear))
  Drawing { width, height, sheet, offset: Square { x: 0, y: 0 } }
}

pub fn Drawing.has(self, square: Square) -> Bool {
  0 <= square.x < @width and 0 <= square.y < @height
}

// Brings a position that's less than one lap outside 0..size back inside.
fn wrapped(position: Int, size: Int) -> Int {
  if position < 0 { position + size } else if position >= size { position - size } else { position }
}

pub fn Drawing.spot_on(self, square: Square) -> Square {
  require @has(square)
  claim result.x == (square.x - @offset.x).floor_mod(@width)
  claim result.y == (square.y - @offset.y).floor_mod(@height)

  Square { x: wrapped(square.x - @offset.x, @width), y: wrapped(square.y - @offset.y, @height) }
}

pub fn Drawing.square_under(self, spot: Square) -> Square {
  require @has(spot)
  claim @has(result) and @spot_on(result) == spot

  Square { x: wrapped(spot.x + @offset.x, @width), y: wrapped(spot.y + @offset.y, @height) }
}

pub fn Drawing.ink_of(self, spot: Square) -> Ink { @sheet[spot.y][spot.x] }

pub fn Drawing.at(self, square: Square) -> Ink { @ink_of(@spot_on(square)) }

pub spec fn Drawing.is_size_of(self, other: Drawing) -> Bool {
  @width == other.width and @height == other.height
}

pub fn Drawing.set_spot(edit self, spot: Square, ink: Ink) {
  require @has(spot)
  claim @is_size_of(old self) and @offset == old @offset
  claim every other: Square {
    if @has(other) {
      @ink_of(other) == if other == spot { ink } else { (old self).ink_of(other) }
    }
  }

  @sheet[spot.y][spot.x] = ink
}

// Whether this is `before` with these squares inked, and nothing else changed.
pub spec fn Drawing.is_inked(self, before: Drawing, squares: [Square], ink: Ink) -> Bool {
  @is_size_of(before) and @offset == before.offset and every square: Square {
    if @has(square) {
      @at(square) == if squares.has(square) { ink } else { before.at(square) }
    }
  }
}

pub fn Drawing.paint(edit self, squares: [Square], ink: Ink) {
  claim @is_inked(old self, squares, ink)

  for square in squares { @set_spot(@spot_on(square), ink) }
}

// Inks the patch of one color that `start` is in, and returns its squares.
pub fn Drawing.fill(edit self, start: Square, ink: Ink) -> List<Square> {
  claim (old self).is_patch(start, result) and @is_inked(old self, result, ink)

  squares = @patch(start)
  @paint(squares, ink)
  squares
}

// A patch spreads across the sides of squares, but not across corners or the edge of the grid.
spec fn touch(a: Square, b: Square) -> Bool { (a.x - b.x).abs() + (a.y - b.y).abs() == 1 }

// Whether these squares all have the ink of `start`, and each is joined to it through the others.
spec fn Drawing.is_joined(self, start: Square, squares: [Square]) -> Bool {
  squares.size > 0
    and squares[0] == start
    and every square in squares { @has(square) and @at(square) == @at(start) }
    and every i in 1..squares.size {
      any j in 0..i { touch(squares[j], squares[i]) }
    }
}

// Whether `squares` has each neighbor of `square` that holds this ink.
spec fn Drawing.surrounds(self, squares: [Square], square: Square, ink: Ink) -> Bool {
  every next: Square {
    if @has(next) and touch(square, next) and @at(next) == ink { squares.has(next) }
  }
}

pub spec fn Drawing.is_patch(self, start: Square, squares: [Square]) -> Bool {
  @has(start)
    and @is_joined(start, squares)
    and every square in squares { @surrounds(squares, square, @at(start)) }
}

fn Drawing.patch(self, start: Square) -> List<Square> {
  claim @is_patch(start, result)

  ink = @at(start)
  var found: List<Square> = [start], is_found = List.filled(@height, List.filled(@width, false))
  is_found[start.y][start.x] = true

  // The squares before `done` have had all of their neighbors looked at.
  var done = 0
  while done < found.size {
    square = found[done]
    around = neighbors(square)
    for side, next in around {
      invariant @is_joined(start, found) and @is_index_of(is_found, found)
      invariant every i in 0..done { @surrounds(found, found[i], ink) }
      invariant every i in 0..side {
        if @has(around[i]) and @at(around[i]) == ink { found.has(around[i]) }
      }

      if @has(next) and not is_found[next.y][next.x] and @at(next) == ink {
        is_found[next.y][next.x] = true
        found.push(next)
      }
    }

    done += 1
  }

  found
}

// Whether `flags` has the shape of the grid, and is only set for these squares.
spec fn Drawing.is_index_of(self, flags: [List<Bool>], squares: [Square]) -> Bool {
  flags.size == @height and every line in flags { line.size == @width } and every square: Square {
    if @has(square) and flags[square.y][square.x] { squares.has(square) }
  }
}

fn neighbors(square: Square) -> [Square; 4] {
  Square { x, y } = square
  [Square { x: x - 1, y }, Square { x: x + 1, y }, Square { x, y: y - 1 }, Square { x, y: y + 1 }]
}

pub spec fn Drawing.is_shifted(self, before: Drawing, right: Int, down: Int) -> Bool {
  @is_size_of(before)
    and @sheet == before.sheet
    and @offset.x == (before.offset.x + right).floor_mod(@width)
    and @offset.y == (before.offset.y + down).floor_mod(@height)
}

// Moves the picture right and down, or left and up for negative distances.
pub fn Drawing.shift(edit self, right: Int, down: Int) {
  claim @is_shifted(old self, right, down)

  @offset = Square {
    x: wrapped(@offset.x + right.floor_mod(@width), @width),
    y: wrapped(@offset.y + down.floor_mod(@height), @height),
  }
}

// The grid from top to bottom, with a character for each square.
pub fn Drawing.lines(self) -> List<Text> {
  List.filled_by(@height, y => {
    var line = ""
    for x in 0..@width { line.push(@at(Square { x, y }).symbol) }
    line
  })
}
