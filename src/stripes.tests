// Saved rows with no server around them, for tests of what a layer's history takes.
import server/private_rows { Private }
import server/saved_state { Tx }
import ./access
import ./color { Color }
import ./crew { Post }
import ./drawing { Drawing }
import ./edition { Edition }
import ./layer { Layer }
import ./lookup
import ./mosaic { Height, Mosaic, Swatch, Width }
import ./sketches { ink, square }
import ./snapshot { SavedRevision }
import ./state { State }

pub fn by_dee() -> Tx { saved_state.fake_tx("dee", Moment.epoch()) }

// Dee directs mosaic "m". At revision 1, its layer "flag" has a red stripe on every even column.
pub fn striped(width: Width, height: Height) -> State {
  var shown = Edition.first(Drawing.blank(width, height)).renumbered(1)
  for y in 0..height {
    for x in 0..width by 2 { shown.set_spot(square(x, y), ink('R'), 1) }
  }

  var state = State(), palette = Map<Color, Swatch>()
  for symbol in "WRB".bytes {
    palette[Color(ink(symbol))] = Swatch { name: "card", stock: 9 }
  }

  grid = Mosaic { title: "Derby", width, height, background: ink('W'), palette }
  saved = SavedRevision.of(shown)
  row = Layer { position: 0, revision: 1, history_size: saved.stored_size() }
  state.mosaics.put("m", Private("m", grid))
  state.set_post("m", "dee", Post { name: "dee", role: :director })
  state.layers.put(("m", "flag"), Private("m", row))
  state.revisions.put(("m", "flag", 1), Private("m", saved))
  state
}

pub fn set_history_size(edit state: State, history_size: Int) {
  state.layers.put(("m", "flag"), Private("m", Layer { ..flag(state), history_size }))
}

pub fn flag(state: State) -> Layer {
  lookup.layer(state, access.writer_for(state, by_dee(), "m"), "flag")
}
