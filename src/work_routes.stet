// The routes that show what's left to do in the whole stadium, and what a change would cost.
import json { Json }
import server/http { Request, Response, SignedIn }
import server/verbs { Verbs }
import ./access
import ./lookup
import ./packing { Supply }
import ./pictures
import ./state { database }
import ./work { ChangedRow, Totals, UnreadyRow }

// Their JSON may be over 30 MB, so it's written in the read, which lets other requests run.
pub fn add_routes(edit router: http.Router<Text>) {
  router.read("GET /mosaics/:id/work", show_work)
  router.read("GET /mosaics/:id/changes", show_changes)
}

data WorkView is Json { version: Int, rows: List<UnreadyRow>, totals: Totals }

fn show_work(caller: SignedIn<Text>, request: Request, id: Str) -> Response {
  database.read(request, state => {
    viewer = access.viewer_for(state, caller, id)
    (sections, whole) = (lookup.sections(state, viewer), pictures.to_pack(state, viewer))
    http.json_of(200, WorkView {
      version: lookup.latest_version(state, viewer),
      rows: work.unready_rows(sections, whole),
      totals: work.totals(sections, whole),
    })
  })
}

data Wanted is http.Query { since: Int? = none, to: Int? = none }

data ChangesView is Json {
  rows: List<ChangedRow>,
  totals: Totals,
  colors: List<Supply>,
  draft: Text?,
}

fn show_changes(caller: SignedIn<Text>, request: Request, id: Str, wanted: Wanted) -> Response {
  database.read(request, state => {
    viewer = access.viewer_for(state, caller, id)
    second = match wanted.to {
      some(number) => lookup.saved_picture(state, viewer, number).picture()
      none => pictures.artists_draft(state, viewer)
    }

    // With no version, it's the draft that's being packed, and that needn't be flattened twice.
    latest = lookup.latest_version(state, viewer)
    first = if latest == 0 and wanted.since is none {
      copy second
    } else {
      lookup.saved_picture(state, viewer, wanted.since else latest).picture()
    }

    sections = lookup.sections(state, viewer)
    http.json_of(200, ChangesView {
      rows: work.changed_rows(sections, first, second),
      totals: work.totals(sections, second),
      colors: packing.supplies(
        lookup.mosaic(state, viewer).palette,
        sections.map(named => named.1),
        second,
      ),
      draft: if wanted.to is none { second.draft() } else { none },
    })
  })
}
