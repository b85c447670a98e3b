// Who may do what. Handlers look inside a mosaic's rows only through a Viewer.
import error
import server/http
import server/private_rows { Private, Reader }
import server/saved_state { Tx }
import ./color { clear }
import ./contests { Contests }
import ./crew { Action, Post }
import ./drawing { Drawing, Square }
import ./edition { Edition }
import ./layer { Layer }
import ./mosaic { Mosaic }
import ./picture { Picture }
import ./seating { Section }
import ./snapshot { SavedRevision, Snapshot, Underlay }
import ./state { State, opened }
import ./version { SavedPicture, Version }

// A member of one mosaic's crew, who may see all of that mosaic.
pub check Viewer { reader: Reader, post: Post }

// An outsider is refused in this one way whatever is saved, and even if there's no such mosaic.
spec fn is_plain_404(refusal: error.Error) -> Bool {
  error.found<Post>(none) fails missing and identical(refusal, missing)
}

// To anyone outside its crew, a mosaic doesn't exist.
pub fn viewer_for(state: State, caller: http.SignedIn<Text>, id: Str) -> Viewer {
  claim if succeeds { state.post_of(result.reader.owner, caller.id) is not none }
  claim succeeds == (state.post_of(id, caller.id) is not none)
  claim if fails refusal { is_plain_404(refusal) }

  post = error.found(state.post(id, caller.id))
  Viewer { reader: private_rows.read_as(id), post }
}

// The same inside a change, for whoever is making it.
pub fn writer_for(state: State, tx: Tx, id: Str) -> Viewer {
  claim if succeeds { state.post_of(result.reader.owner, tx.user_id) is not none }
  claim if succeeds {
    state.post_of(id, tx.user_id)?.role == some(result.post.role)
  }

  claim succeeds == (state.post_of(id, tx.user_id) is not none)
  claim if fails refusal { is_plain_404(refusal) }

  post = error.found(state.post(id, tx.user_id))
  Viewer { reader: private_rows.read_as(id), post }
}

pub fn Viewer.permit(self, action: Action) {
  if not @post.may(action) {
    fail error.forbidden("that isn't your job", code: "not_allowed")
  }
}

// Anyone may leave a crew, and a director may remove anyone.
pub fn Viewer.permit_removing(self, tx: Tx, member: Str) {
  if member != tx.user_id { @permit(:direct) }
}

pub spec fn Viewer.mosaic_id(self) -> Text { @reader.owner }

pub fn Viewer.name(self) -> Text { @post.name }

fn Viewer.open<T: Copy + Owned>(self, stored: Private<T>) -> T {
  stored.read(@reader) else panic("a row belongs to the mosaic in its key")
}

pub fn Viewer.mosaic(self, state: State) -> Mosaic {
  @open(state.mosaics.get(@reader.owner) else panic("a crew has a mosaic"))
}

pub fn Viewer.crew(self, state: State) -> List<Post> { state.crew_of(@reader) }

pub fn Viewer.layer(self, state: State, name: Str) -> Layer {
  @open(error.found(state.layers.get((@reader.owner, name))))
}

// The layers and their names, from the bottom up.
pub fn Viewer.stack(self, state: State) -> List<(Text, Layer)> {
  claim every (name, row) in result { opened(state.layers.row((@mosaic_id(), name))) == some(row) }
  claim every name: Text {
    if state.layers.row((@mosaic_id(), name)) is not none {
      any (listed, _) in result { listed == name }
    }
  }

  claim every j in 0..result.size {
    every i in 0..j { result[i].1.position <= result[j].1.position }
  }

  rows = state.layers.all().under(@reader.owner).to_list()
  rows.map(((key, stored)) => (key.1, @open(stored))).sorted_by(((_, row)) => row.position)
}

fn Viewer.stored(self, state: State, name: Str, revision: Int) -> SavedRevision? {
  @open(try state.revisions.get((@reader.owner, name, revision)))
}

fn Viewer.snapshot(self, state: State, name: Str, revision: Int) -> Snapshot? {
  claim result == state.saved(@mosaic_id(), name, revision)

  top = try @stored(state, name, revision)
  underlay = top.ground().map(earlier => {
    (earlier, @stored(state, name, earlier) else panic("a patch's underlay is saved"))
  })

  top.laid_on(underlay)
}

// What to lay a new revision's patch on, if it was made from `parent`.
pub fn Viewer.next_underlay(self, state: State, name: Str, parent: Int) -> Underlay {
  claim state.has_underlay(@mosaic_id(), name, result)

  saved = @snapshot(state, name, parent) else panic("a revision's parent is saved")
  saved.next_underlay(parent)
}

pub fn Viewer.drawing(self, state: State, name: Str, revision: Int) -> Drawing? {
  (try @snapshot(state, name, revision)).drawing()
}

fn Viewer.edition(self, state: State, name: Str, revision: Int) -> Edition? {
  (try @snapshot(state, name, revision)).restored(revision)
}

// The revision that a request says it was working from.
pub fn Viewer.base_edition(self, state: State, name: Str, revision: Int) -> Edition {
  claim if succeeds {
    result.revision == revision
      and state.saved(@mosaic_id(), name, revision) is some(saved)
      and saved.holds(result)
  }

  claim succeeds
    == (state.layers.row((@mosaic_id(), name)) is not none
      and state.saved(@mosaic_id(), name, revision) is not none)

  _ = @layer(state, name)
  @edition(state, name, revision)
    else fail error.bad_request("the layer has no such revision", code: "unknown_base")
}

pub fn Viewer.current_edition(self, state: State, name: Str) -> Edition {
  claim if succeeds {
    result.revision == state.revision_of(@mosaic_id(), name)
      and state.latest(@mosaic_id(), name) is some(saved)
      and saved.holds(result)
  }

  claim succeeds == (state.layers.row((@mosaic_id(), name)) is not none)

  @edition(state, name, @layer(state, name).revision) else panic("a layer's revision is saved")
}

pub fn Viewer.contests(self, state: State, name: Str) -> Contests {
  claim state.has_contests(@mosaic_id(), name, result)

  rows = state.proposals.all().under((@reader.owner, name)).to_list()
  Contests { proposals: rows.map(((key, stored)) => (key.2, @open(stored))) }
}

pub fn Viewer.current_drawing(self, state: State, name: Str) -> Drawing {
  claim if succeeds {
    state.latest(@mosaic_id(), name) is some(saved) and saved.shows(result)
  }

  @drawing(state, name, @layer(state, name).revision) else panic("a layer's revision is saved")
}

pub fn Viewer.picture(self, state: State) -> Picture {
  // A square has the color of the highest layer that shows one there, or else the background.
  claim if succeeds {
    opened(state.mosaics.row(@mosaic_id())) is some(grid) and every square: Square {
      if 0 <= square.x < grid.width and 0 <= square.y < grid.height {
        result.at(square) is some(color)
          and state.is_on_top(@mosaic_id(), square, color, grid.background)
      }
    }
  }

  grid = @mosaic(state)
  stack = @stack(state)
  var whole = Picture.blank(grid)
  for at, (name, row) in stack {
    invariant every square: Square {
      if 0 <= square.x < grid.width and 0 <= square.y < grid.height {
        whole.at(square) is some(color)
          and ((color == grid.background
              and every i in 0..at { state.visible_ink(@mosaic_id(), stack[i].0, square) == clear })
            or any top in 0..at {
              state.visible_ink(@mosaic_id(), stack[top].0, square) == color
                and every i in top + 1..at {
                  state.visible_ink(@mosaic_id(), stack[i].0, square) == clear
                }
            })
      }
    }

    if not row.is_hidden { whole.cover(@current_drawing(state, name)) }
  }

  whole
}

// The number of the latest version, or 0 if there's none.
pub fn Viewer.latest_version(self, state: State) -> Int {
  state.versions.count_under(@reader.owner)
}

// The versions and their numbers, oldest first.
pub fn Viewer.versions(self, state: State) -> List<(Int, Version)> {
  rows = state.versions.all().under(@reader.owner).to_list()
  rows.map(((key, stored)) => (key.1, @open(stored)))
}

pub fn Viewer.version(self, state: State, number: Int) -> Version {
  @open(error.found(state.versions.get((@reader.owner, number))))
}

pub fn Viewer.saved_picture(self, state: State, number: Int) -> SavedPicture {
  @open(error.found(state.pictures.get((@reader.owner, number))))
}

// The picture that's being packed: the latest version's, or until there's one, the draft.
pub fn Viewer.packing_picture(self, state: State) -> Picture {
  claim if succeeds and state.version_of(@mosaic_id()) > 0 {
    state.approved(@mosaic_id(), state.version_of(@mosaic_id())) is some(saved)
      and saved.holds(result)
  }

  number = @latest_version(state)
  if number == 0 { @picture(state) } else { @saved_picture(state, number).picture() }
}

pub fn Viewer.find_section(self, state: State, name: Str) -> Section? {
  @open(try state.sections.get((@reader.owner, name)))
}

pub fn Viewer.section(self, state: State, name: Str) -> Section {
  error.found(@find_section(state, name))
}

// The sections and their names, in the order of those.
pub fn Viewer.sections(self, state: State) -> List<(Text, Section)> {
  // It has each of the mosaic's sections once, and no others.
  claim every (name, section) in result {
    opened(state.sections.row((@mosaic_id(), name))) == some(section)
  }

  claim every name: Text {
    if state.sections.row((@mosaic_id(), name)) is not none {
      any (listed, _) in result { listed == name }
    }
  }

  claim every j in 0..result.size {
    every i in 0..j { result[i].0 != result[j].0 }
  }

  rows = state.sections.all().under(@reader.owner).to_list()
  rows.map(((key, stored)) => (key.1, @open(stored)))
}
