// The routes that show what's left to do in the whole stadium.
import json { Json }
import server/http { Request, Response, SignedIn }
import server/verbs { Verbs }
import ./access
import ./state { database }
import ./work { Totals, UnreadyRow }

// Their JSON may be over 30 MB, so it's written in the read, which lets other requests run.
pub fn add_routes(edit router: http.Router<Text>) {
  router.read("GET /mosaics/:id/work", show_work)
}

data WorkView is Json { version: Int, rows: List<UnreadyRow>, totals: Totals }

fn show_work(caller: SignedIn<Text>, request: Request, id: Str) -> Response {
  database.read(request, state => {
    viewer = access.viewer_for(state, caller, id)
    (sections, whole) = (viewer.sections(state), viewer.packing_picture(state))
    http.json_of(200, WorkView {
      version: viewer.latest_version(state),
      rows: work.unready_rows(sections, whole),
      totals: work.totals(sections, whole),
    })
  })
}
