// The routes that start a mosaic.
import error
import json { Json }
import server/http { Created, Reply, Request, Response, SignedIn }
import server/private_rows { Private }
import server/verbs { Verbs }
import ./color { Color }
import ./mosaic { Height, Mosaic, Swatch, Title, Width }
import ./state { database }

pub fn add_routes(edit router: http.Router<Text>) { router.write("POST /mosaics", create) }

data NewMosaic is Json {
  title: Title,
  width: Width,
  height: Height,
  background: Color,
  palette: Map<Color, Swatch>,
}

data MosaicView is Json {
  id: Text,
  title: Text,
  width: Int,
  height: Int,
  background: Color,
  palette: Map<Color, Swatch>,
}

fn view(id: Str, row: Mosaic) -> MosaicView {
  Mosaic { title, width, height, background, palette } = row
  MosaicView { id, title, width, height, background, palette }
}

fn create(caller: SignedIn<Text>, request: Request, new: NewMosaic) -> Response {
  NewMosaic { title, width, height, background, palette } = new
  error.check(palette.has(background), "the background isn't in the palette", code: "unknown_color")
  row = Mosaic { title, width, height, background, palette }
  database.write(request, caller, (state, tx) => {
    id = tx.new_id()
    state.mosaics.insert((tx.user_id, id), Private(tx.user_id, row))
    Created(view(id, row)).respond()
  })
}
