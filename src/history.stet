// Reads a layer's revisions for a member of its crew, from the rows that they're stored in.
import error
import ./access { Viewer }
import ./drawing { Drawing }
import ./edition { Edition }
import ./lookup
import ./snapshot { SavedRevision, Snapshot, Underlay }
import ./state { State }

fn saved_row(state: State, viewer: Viewer, name: Str, revision: Int) -> SavedRevision? {
  viewer.open(try state.revisions.get((viewer.mosaic_id(), name, revision)))
}

fn snapshot_of(state: State, viewer: Viewer, name: Str, revision: Int) -> Snapshot? {
  claim result == state.saved(viewer.mosaic_id(), name, revision)

  top = try saved_row(state, viewer, name, revision)
  underlay = top.ground().map(earlier => {
    (earlier, saved_row(state, viewer, name, earlier) else panic("a patch's underlay is saved"))
  })

  top.laid_on(underlay)
}

// What to lay a new revision's patch on, if it was made from `parent`.
pub fn next_underlay(state: State, viewer: Viewer, name: Str, parent: Int) -> Underlay {
  claim state.has_underlay(viewer.mosaic_id(), name, result)

  saved = snapshot_of(state, viewer, name, parent) else panic("a revision's parent is saved")
  saved.next_underlay(parent)
}

pub fn drawing_at(state: State, viewer: Viewer, name: Str, revision: Int) -> Drawing? {
  (try snapshot_of(state, viewer, name, revision)).drawing()
}

fn edition_at(state: State, viewer: Viewer, name: Str, revision: Int) -> Edition? {
  (try snapshot_of(state, viewer, name, revision)).restored(revision)
}

// The revision that a request says it was working from.
pub fn base_edition(state: State, viewer: Viewer, name: Str, revision: Int) -> Edition {
  claim if succeeds {
    result.revision == revision
      and state.saved(viewer.mosaic_id(), name, revision) is some(saved)
      and saved.holds(result)
  }

  claim succeeds
    == (state.layers.row((viewer.mosaic_id(), name)) is not none
      and state.saved(viewer.mosaic_id(), name, revision) is not none)

  _ = lookup.layer(state, viewer, name)
  edition_at(state, viewer, name, revision)
    else fail error.bad_request("the layer has no such revision", code: "unknown_base")
}

pub fn current_edition(state: State, viewer: Viewer, name: Str) -> Edition {
  claim if succeeds {
    result.revision == state.revision_of(viewer.mosaic_id(), name)
      and state.latest(viewer.mosaic_id(), name) is some(saved)
      and saved.holds(result)
  }

  claim succeeds == (state.layers.row((viewer.mosaic_id(), name)) is not none)

  edition_at(state, viewer, name, lookup.layer(state, viewer, name).revision)
    else panic("a layer's revision is saved")
}

pub fn current_drawing(state: State, viewer: Viewer, name: Str) -> Drawing {
  claim if succeeds {
    state.latest(viewer.mosaic_id(), name) is some(saved) and saved.shows(result)
  }

  drawing_at(state, viewer, name, lookup.layer(state, viewer, name).revision)
    else panic("a layer's revision is saved")
}
