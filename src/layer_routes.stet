// The routes that add, stack and show layers.
import error
import json { Json }
import server/http { Created, Reply, Request, Response, SignedIn }
import server/private_rows { Private }
import server/verbs { Verbs }
import ./access { Viewer }
import ./drawing { Drawing }
import ./edition { Edition }
import ./history
import ./layer { Layer }
import ./lookup
import ./names { Name }
import ./pictures
import ./snapshot { SavedRevision }
import ./state { State, database, opened }

pub fn add_routes(edit router: http.Router<Text>) {
  router.write("POST /mosaics/:id/layers", add)
  router.read("GET /mosaics/:id/layers", list)
  router.read("GET /mosaics/:id/layers/:name", show)
  router.write("PATCH /mosaics/:id/layers/:name", arrange)
  router.read("GET /mosaics/:id/picture", show_picture)
}

data NewLayer is Json { name: Name }
data LayerView is Json { name: Text, position: Int, hidden: Bool, revision: Int }

fn view(name: Str, row: Layer) -> LayerView {
  LayerView { name, position: row.position, hidden: row.is_hidden, revision: row.revision }
}

fn add(caller: SignedIn<Text>, request: Request, id: Str, new: NewLayer) -> Response {
  database.write(request, caller, (state, tx) => {
    writer = access.writer_for(state, tx, id)
    writer.permit(:paint)
    if state.layers.has((id, new.name)) {
      fail error.conflict("a layer has that name", code: "name_taken")
    }

    grid = lookup.mosaic(state, writer)
    row = Layer { position: state.layers.count_under(id) }
    blank = SavedRevision.of(Edition.first(Drawing.blank(grid.width, grid.height)))
    state.layers.insert((id, new.name), Private(id, row))
    state.revisions.insert((id, new.name, row.revision), Private(id, blank))
    Created(view(new.name, row)).respond()
  })
}

data StackView is Json { layers: List<LayerView> }

fn list(caller: SignedIn<Text>, request: Request, id: Str) -> StackView {
  stack = database.read(request, state => lookup.stack(state, access.viewer_for(state, caller, id)))
  StackView { layers: stack.map(((name, row)) => view(name, row)) }
}

data Wanted is http.Query { revision: Int? = none }
data CopyView is Json { revision: Int, lines: List<Text> }

fn show(caller: SignedIn<Text>, request: Request, id: Str, name: Name, wanted: Wanted) -> CopyView {
  database.read(request, state => {
    viewer = access.viewer_for(state, caller, id)
    revision = wanted.revision else lookup.layer(state, viewer, name).revision
    shown = error.found(history.drawing_at(state, viewer, name, revision))
    CopyView { revision, lines: shown.lines() }
  })
}

data Arrangement is Json { position: Int? = none, hidden: Bool? = none }

fn arrange(
  caller: SignedIn<Text>,
  request: Request,
  id: Str,
  name: Name,
  change: Arrangement,
) -> Response {
  database.write(request, caller, (state, tx) => {
    writer = access.writer_for(state, tx, id)
    writer.permit(:direct)
    stack = rearranged(state, writer, name, change)
    restack(edit state, id, stack)
    http.empty(204)
  })
}

// The layers from the bottom up, as they'll be after the change.
fn rearranged(state: State, writer: Viewer, name: Str, change: Arrangement) -> List<(Text, Layer)> {
  claim if succeeds { has_saved_revisions(state, writer.mosaic_id(), result) }

  var moved = lookup.layer(state, writer, name), stack = lookup.stack(state, writer)
  target = change.position else moved.position
  error.check(0 <= target < stack.size, "the stack has no such position", code: "bad_position")

  moved.is_hidden = change.hidden else moved.is_hidden
  _ = stack.remove(moved.position)
  stack.insert(target, (name, moved))
  stack
}

// Saves the layers in this order, from the bottom up.
fn restack(edit state: State, id: Str, stack: [(Text, Layer)]) {
  proved require has_saved_revisions(state, id, stack)
  claim has_same_revisions(state, old state)

  for position, (name, row) in stack {
    invariant has_same_revisions(state, old state)

    state.layers.put((id, name), Private(id, Layer { ..row, position }))
  }
}

spec fn has_saved_revisions(state: State, id: Str, stack: [(Text, Layer)]) -> Bool {
  every (name, row) in stack {
    opened(state.layers.row((id, name)))?.revision == some(row.revision)
  }
}

spec fn has_same_revisions(after: State, before: State) -> Bool {
  every key: (Text, Text) {
    opened(after.layers.row(key))?.revision == opened(before.layers.row(key))?.revision
  }
}

data PictureView is Json { lines: List<Text>, draft: Text }

fn show_picture(caller: SignedIn<Text>, request: Request, id: Str) -> PictureView {
  database.read(request, state => {
    whole = pictures.artists_draft(state, access.viewer_for(state, caller, id))
    PictureView { lines: whole.lines(), draft: whole.draft() }
  })
}
