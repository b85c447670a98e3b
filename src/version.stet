// The pictures that a director has approved. A mosaic's versions are numbered from 1.
import ./color { Color }
import ./mosaic { Height, Mosaic, Width }
import ./picture { Picture }
import ./runs { Run }

pub const max_versions = 1_000

pub data Version {
  by: Text,              // the director's name
  restore: Int? = none,  // the version whose lines she went back to
}

// A version's picture, as it's stored. It owes nothing to the layers that it was made from.
pub data SavedPicture { width: Width, height: Height, background: Color, runs: List<Run<Color>> }

pub spec fn SavedPicture.holds(self, whole: Picture) -> Bool {
  whole.colors.size == @height and every y, line in whole.colors {
    line.size == @width
      and every x, color in line { color == runs.value_at(@runs, @width, x, y, @background) }
  }
}

pub fn SavedPicture.of(whole: Picture, grid: Mosaic) -> SavedPicture {
  require whole.colors.size == grid.height and whole.colors.all(line => line.size == grid.width)
  claim result.holds(whole)

  Mosaic { width, height, background, .. } = grid
  SavedPicture { width, height, background, runs: runs.encode(whole.colors, width) }
}

pub fn SavedPicture.picture(self) -> Picture {
  claim @holds(result)

  Picture { colors: runs.decode(@runs, [], @width, @height, @background) }
}

// What a version gives back is the picture that was saved, and no other.
pub proof fn holds_one_picture(saved: SavedPicture, one: Picture, other: Picture) {
  require saved.holds(one) and saved.holds(other)
  claim one == other
}
