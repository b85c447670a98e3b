// The routes for those who pack the cards.
import error
import server/http { Request, SignedIn }
import server/verbs { Verbs }
import ./access
import ./names { Name }
import ./packing { PackingList, RowList }
import ./seating { Section }
import ./state { database }

pub fn add_routes(edit router: http.Router<Text>) {
  router.read("GET /mosaics/:id/sections/:name/packing", show_section)
  router.read("GET /mosaics/:id/sections/:name/rows/:row", show_row)
}

fn show_section(caller: SignedIn<Text>, request: Request, id: Str, name: Name) -> PackingList {
  database.read(request, state => {
    viewer = access.viewer_for(state, caller, id)
    packing.section_list(viewer.section(state, name), viewer.picture(state))
  })
}

fn find_row(section: Section, name: Str) -> Int {
  error.found(section.rows.find_where(row => row.name == name))
}

fn show_row(caller: SignedIn<Text>, request: Request, id: Str, name: Name, row: Name) -> RowList {
  database.read(request, state => {
    viewer = access.viewer_for(state, caller, id)
    section = viewer.section(state, name)
    packing.row_list(section, find_row(section, row), viewer.picture(state))
  })
}
