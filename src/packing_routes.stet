// The routes for those who pack the cards.
import error
import format { Flat }
import json { Json }
import server/http { Request, Response, SignedIn }
import server/private_rows { Private }
import server/saved_state { Tx }
import server/verbs { Verbs }
import ./access
import ./cards { Tally }
import ./color { Color }
import ./lookup
import ./mosaic { CardCount }
import ./names { Name }
import ./packing { PackingList, RowList, Supply }
import ./pictures
import ./seating { Section }
import ./state { State, database, opened }

pub fn add_routes(edit router: http.Router<Text>) {
  router.write("PUT /mosaics/:id/sections/:name/rows/:row/bag", pack)
  router.write("DELETE /mosaics/:id/sections/:name/rows/:row/bag", unpack)
  router.read("GET /mosaics/:id/sections/:name/packing", show_section)
  router.read("GET /mosaics/:id/sections/:name/rows/:row", show_row)
  router.read("GET /mosaics/:id/shortages", show_shortages)
}

// A list, with the number of the version that it's for, or 0 if it follows the draft.
data Versioned<T> { version: Int, list: Flat<T> }
Versioned<T: Json> is Json

fn show_section(
  caller: SignedIn<Text>,
  request: Request,
  id: Str,
  name: Name,
) -> Versioned<PackingList> {
  database.read(request, state => {
    viewer = access.viewer_for(state, caller, id)
    section = lookup.section(state, viewer, name)
    list = packing.section_list(section, pictures.to_pack(state, viewer))
    Versioned { version: lookup.latest_version(state, viewer), list: Flat(list) }
  })
}

fn find_row(section: Section, name: Str) -> Int {
  error.found(section.rows.find_where(row => row.name == name))
}

fn show_row(
  caller: SignedIn<Text>,
  request: Request,
  id: Str,
  name: Name,
  row: Name,
) -> Versioned<RowList> {
  database.read(request, state => {
    viewer = access.viewer_for(state, caller, id)
    section = lookup.section(state, viewer, name)
    list = packing.row_list(section, find_row(section, row), pictures.to_pack(state, viewer))
    Versioned { version: lookup.latest_version(state, viewer), list: Flat(list) }
  })
}

// A captain says what's in the bag, and not just that it's done, because the row's needs may have
// changed while they packed it.
data Contents is Json { packed: Map<Color, CardCount> }

fn pack(
  caller: SignedIn<Text>,
  request: Request,
  id: Str,
  name: Name,
  row: Name,
  sent: Contents,
) -> Response {
  var bag = Tally()
  for color, amount in sent.packed {
    if amount > 0 { bag[color] = amount }
  }

  database.write(request, caller, (state, tx) => {
    set_bag(edit state, tx, id, name, row, bag)
    http.empty(204)
  })
}

fn unpack(caller: SignedIn<Text>, request: Request, id: Str, name: Name, row: Name) -> Response {
  database.write(request, caller, (state, tx) => {
    set_bag(edit state, tx, id, name, row, none)
    http.empty(204)
  })
}

fn set_bag(edit state: State, tx: Tx, id: Str, name: Str, row: Str, take bag: Tally?) {
  // It sets this row's bag, and changes nothing else.
  claim if succeeds {
    opened((old state).sections.row((id, name))) is some(was)
      and opened(state.sections.row((id, name))) is some(now)
      and now.has_seats_of(was)
      and now.row(row) is some(packed)
      and packed.bag == old bag
      and every at, other in now.rows { other.name == row or other.bag == was.rows[at].bag }
      and state.sections.differs_only_at((old state).sections, (id, name))
  }

  writer = access.writer_for(state, tx, id)
  writer.permit(:look_after(name))
  if bag is some(packed) {
    grid = lookup.mosaic(state, writer)
    for color, _ in packed { grid.check_ink(color) }
  }

  var section = lookup.section(state, writer, name)
  section.rows[find_row(section, row)].bag = bag
  state.sections.put((id, name), Private(id, section))
}

data Shortages is Json { version: Int, colors: List<Supply> }

fn show_shortages(caller: SignedIn<Text>, request: Request, id: Str) -> Shortages {
  database.read(request, state => {
    viewer = access.viewer_for(state, caller, id)
    sections = lookup.sections(state, viewer).map(named => named.1)
    Shortages {
      version: lookup.latest_version(state, viewer),
      colors: packing.supplies(
        lookup.mosaic(state, viewer).palette,
        sections,
        pictures.to_pack(state, viewer),
      ),
    }
  })
}
