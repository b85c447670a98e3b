// A mosaic's two pictures: the artists' draft, and the one that the captains pack.
import ./access { Viewer }
import ./color { clear }
import ./drawing { Square }
import ./history
import ./lookup
import ./picture { Picture }
import ./state { State, opened }

// What the layers show now, whether or not a director has approved it.
pub fn artists_draft(state: State, viewer: Viewer) -> Picture {
  // A square has the color of the highest layer that shows one there, or else the background.
  claim if succeeds {
    opened(state.mosaics.row(viewer.mosaic_id())) is some(grid) and every square: Square {
      if 0 <= square.x < grid.width and 0 <= square.y < grid.height {
        result.at(square) is some(color)
          and state.is_on_top(viewer.mosaic_id(), square, color, grid.background)
      }
    }
  }

  spec id = viewer.mosaic_id()
  grid = lookup.mosaic(state, viewer)
  stack = lookup.stack(state, viewer)
  var whole = Picture.blank(grid)
  for at, (name, row) in stack {
    invariant every square: Square {
      if 0 <= square.x < grid.width and 0 <= square.y < grid.height {
        whole.at(square) is some(color)
          and ((color == grid.background
              and every i in 0..at { state.visible_ink(id, stack[i].0, square) == clear })
            or any top in 0..at {
              state.visible_ink(id, stack[top].0, square) == color
                and every i in top + 1..at { state.visible_ink(id, stack[i].0, square) == clear }
            })
      }
    }

    if not row.is_hidden { whole.cover(history.current_drawing(state, viewer, name)) }
  }

  whole
}

// The picture that's being packed: the latest version's, or until there's one, the draft.
pub fn to_pack(state: State, viewer: Viewer) -> Picture {
  claim if succeeds and state.version_of(viewer.mosaic_id()) > 0 {
    state.approved(viewer.mosaic_id(), state.version_of(viewer.mosaic_id())) is some(saved)
      and saved.holds(result)
  }

  number = lookup.latest_version(state, viewer)
  if number == 0 {
    artists_draft(state, viewer)
  } else {
    lookup.saved_picture(state, viewer, number).picture()
  }
}
