// The routes by which a director approves a picture, and the crew sees what she has approved.
import error
import json { Json }
import server/http { Created, Reply, Request, Response, SignedIn }
import server/saved_state { Tx }
import server/verbs { Verbs }
import ./access { Viewer }
import ./layer { Layer }
import ./lookup
import ./picture { Picture }
import ./pictures
import ./state { State, database, opened }
import ./version { SavedPicture, Version, max_versions }

pub fn add_routes(edit router: http.Router<Text>) {
  router.read("GET /mosaics/:id/versions", list)
  router.read("GET /mosaics/:id/versions/:number", show)

  // An approval's change may have to flatten the layers, which takes about a second at worst.
  router.with(http.Options { cpu: 5s }, group => {
    group.write("POST /mosaics/:id/versions", approve)
  })
}

data Listed { number: Int, by: Text, restore: Int? }
data Listing is Json { versions: List<Listed> }

fn list(caller: SignedIn<Text>, request: Request, id: Str) -> Listing {
  all = database.read(request, state => {
    lookup.versions(state, access.viewer_for(state, caller, id))
  })

  Listing {
    versions: all.map(((number, row)) => Listed { number, by: row.by, restore: row.restore }),
  }
}

data VersionView is Json { number: Int, by: Text, restore: Int?, lines: List<Text> }

fn show(caller: SignedIn<Text>, request: Request, id: Str, number: Int) -> VersionView {
  database.read(request, state => {
    viewer = access.viewer_for(state, caller, id)
    row = lookup.version(state, viewer, number)
    lines = lookup.saved_picture(state, viewer, number).picture().lines()
    VersionView { number, by: row.by, restore: row.restore, lines }
  })
}

data Approval is Json { draft: Text? = none, restore: Int? = none }
data Approved is Json { number: Int }

// The picture that these layers make. A revision never changes, so they'll always make that one.
data Flattened { stack: List<(Text, Layer)>, whole: Picture }

fn flatten(state: State, viewer: Viewer) -> Flattened {
  Flattened { stack: lookup.stack(state, viewer), whole: pictures.artists_draft(state, viewer) }
}

fn approve(caller: SignedIn<Text>, request: Request, id: Str, sent: Approval) -> Response {
  // Flattening can be slow, and every other writer waits for a change, so it's done first. The
  // draft isn't compared yet, since a retry has to get its first reply whatever has been painted.
  earlier = database.read(request, state => {
    viewer = access.viewer_for(state, caller, id)
    sent.draft.map(_ => flatten(state, viewer))
  })

  database.write(request, caller, (state, tx) => {
    Created(Approved { number: save_version(edit state, tx, id, sent, earlier) }).respond()
  })
}

// Returns the new version's number.
fn save_version(edit state: State, tx: Tx, id: Str, sent: Approval, earlier: Flattened?) -> Int {
  // It makes the next version, which is then the latest.
  claim if succeeds {
    result == (old state).version_of(id) + 1
      and result == state.version_of(id)
      and result <= 1_000
      and opened(state.versions.row((id, result))) is some(row)
      and (old state).post_of(id, tx.user_id)?.name == some(row.by)
      and row.restore == sent.restore
  }

  // Its picture is one that the draft stands for, or else that of the version that's restored.
  claim if succeeds {
    state.approved(id, result) is some(saved) and match (sent.draft, sent.restore) {
      (some(draft), none) => any Picture.draft(whole) returned text {
        text == draft and saved.holds(whole)
      }
      (none, some(restored)) => (old state).approved(id, restored) == some(saved)
      else => false
    }
  }

  writer = access.writer_for(state, tx, id)
  writer.permit(:direct)
  saved = match (sent.draft, sent.restore) {
    (some(draft), none) => {
      whole = picture_now(state, writer, earlier)
      if whole.draft() != draft {
        fail error.conflict("the picture has changed, so look again", code: "picture_changed")
      }

      SavedPicture.of(whole, lookup.mosaic(state, writer))
    }
    (none, some(restored)) => lookup.saved_picture(state, writer, restored)
    else => fail error.bad_request("send either draft or restore")
  }

  number = lookup.latest_version(state, writer) + 1
  if number > max_versions {
    fail error.conflict("a mosaic has at most 1,000 versions", code: "too_many_versions")
  }

  state.add_version(id, number, Version { by: writer.name(), restore: sent.restore }, saved)
  number
}

// Flattens the layers again only if someone has worked on them since.
fn picture_now(state: State, writer: Viewer, earlier: Flattened?) -> Picture {
  if earlier is some(flat) and flat.stack == lookup.stack(state, writer) {
    flat.whole
  } else {
    pictures.artists_draft(state, writer)
  }
}
