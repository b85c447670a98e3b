// The routes that start a mosaic, show it and keep its palette.
import error
import json { Json }
import server/http { Created, Reply, Request, Response, SignedIn }
import server/private_rows { Private }
import server/verbs { Verbs }
import ./access
import ./color { Color }
import ./lookup
import ./mosaic { Height, Mosaic, Swatch, Title, Width }
import ./state { database }

pub fn add_routes(edit router: http.Router<Text>) {
  router.write("POST /mosaics", create)
  router.read("GET /mosaics", list)
  router.read("GET /mosaics/:id", show)
  router.write("PUT /mosaics/:id/palette/:color", set_swatch)
}

data NewMosaic is Json {
  title: Title,
  width: Width,
  height: Height,
  background: Color,
  palette: Map<Color, Swatch>,
}

data MosaicView is Json {
  id: Text,
  title: Text,
  width: Int,
  height: Int,
  background: Color,
  palette: Map<Color, Swatch>,
}

fn view(id: Str, row: Mosaic) -> MosaicView {
  Mosaic { title, width, height, background, palette } = row
  MosaicView { id, title, width, height, background, palette }
}

fn create(caller: SignedIn<Text>, request: Request, new: NewMosaic) -> Response {
  NewMosaic { title, width, height, background, palette } = new
  error.check(palette.has(background), "the background isn't in the palette", code: "unknown_color")
  row = Mosaic { title, width, height, background, palette }
  database.write(request, caller, (state, tx) => {
    id = state.start_mosaic(edit tx, row)
    Created(view(id, row)).respond()
  })
}

data Wanted is http.Query { from: Text = "" }
data Listed { id: Text, title: Text }
data Listing is Json { mosaics: List<Listed>, next: Text? }

fn list(caller: SignedIn<Text>, request: Request, wanted: Wanted) -> Listing {
  database.read(request, state => {
    page = state.mosaics_of(caller.id, wanted.from)
    mosaics = page.items.map(id => Listed {
      id,
      title: lookup.mosaic(state, access.viewer_for(state, caller, id)).title,
    })

    Listing { mosaics, next: page.next }
  })
}

fn show(caller: SignedIn<Text>, request: Request, id: Str) -> MosaicView {
  database.read(request, state => {
    view(id, lookup.mosaic(state, access.viewer_for(state, caller, id)))
  })
}

// A color is never removed, since an offline artist or a packed bag may still have it.
fn set_swatch(
  caller: SignedIn<Text>,
  request: Request,
  id: Str,
  color: Color,
  swatch: Swatch,
) -> Response {
  database.write(request, caller, (state, tx) => {
    writer = access.writer_for(state, tx, id)
    writer.permit(:direct)
    var row = lookup.mosaic(state, writer)
    row.palette[color] = swatch
    state.mosaics.put(id, Private(id, row))
    http.empty(204)
  })
}
