// Who may do what. Other modules can only look inside a mosaic's rows through a Viewer.
import error
import server/http
import server/private_rows { Private, Reader }
import server/saved_state { Tx }
import ./crew { Action, Post }
import ./state { State }

// A member of one mosaic's crew, who may see all of that mosaic.
pub check Viewer { reader: Reader, post: Post }

// An outsider is refused in this one way whatever is saved, and even if there's no such mosaic.
spec fn is_plain_404(refusal: error.Error) -> Bool {
  error.found<Post>(none) fails missing and identical(refusal, missing)
}

// To anyone outside its crew, a mosaic doesn't exist.
pub fn viewer_for(state: State, caller: http.SignedIn<Text>, id: Str) -> Viewer {
  claim if succeeds { state.post_of(result.reader.owner, caller.id) is not none }
  claim succeeds == (state.post_of(id, caller.id) is not none)
  claim if fails refusal { is_plain_404(refusal) }

  post = error.found(state.post(id, caller.id))
  Viewer { reader: private_rows.read_as(id), post }
}

// The same inside a change, for whoever is making it.
pub fn writer_for(state: State, tx: Tx, id: Str) -> Viewer {
  claim if succeeds { state.post_of(result.reader.owner, tx.user_id) is not none }
  claim if succeeds {
    state.post_of(id, tx.user_id)?.role == some(result.post.role)
  }

  claim succeeds == (state.post_of(id, tx.user_id) is not none)
  claim if fails refusal { is_plain_404(refusal) }

  post = error.found(state.post(id, tx.user_id))
  Viewer { reader: private_rows.read_as(id), post }
}

pub fn Viewer.permit(self, action: Action) {
  if not @post.may(action) {
    fail error.forbidden("that isn't your job", code: "not_allowed")
  }
}

// Anyone may leave a crew, and a director may remove anyone.
pub fn Viewer.permit_removing(self, tx: Tx, member: Str) {
  if member != tx.user_id { @permit(:direct) }
}

pub fn Viewer.mosaic_id(self) -> Str { @reader.owner }

pub fn Viewer.name(self) -> Text { @post.name }

// This only opens the rows of their own mosaic.
pub fn Viewer.open<T: Copy + Owned>(self, stored: Private<T>) -> T {
  stored.read(@reader) else panic("a row belongs to the mosaic in its key")
}

pub fn Viewer.crew(self, state: State) -> List<Post> { state.crew_of(@reader) }
