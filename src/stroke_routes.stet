// The route by which an artist's strokes reach the shared layer, whether or not they were offline.
import error
import json { Json }
import server/http { Request, Response, SignedIn }
import server/private_rows { Private }
import server/saved_state { Tx }
import server/verbs { Verbs }
import ./access
import ./contests { Proposal }
import ./edition { Edition }
import ./merge
import ./names { Name }
import ./state { State, database }
import ./strokes { Replay, Stroke }

pub fn add_routes(edit router: http.Router<Text>) {
  // One request may name every square of the largest grid.
  router.with(http.Options { max_body: 8 << 20, cpu: 2s }, group => {
    group.write("POST /mosaics/:id/layers/:name/strokes", receive)
  })
}

type Strokes = List<Stroke> where 1 <= it.size <= 10_000, "must have 1 to 10,000 strokes"
data Upload is Json { base: Int, strokes: Strokes }

data Receipt is Json {
  revision: Int,  // the shared layer now
  own_copy: Int,  // the artist's copy, which is their next base if they don't fetch the layer
  contested: Int,
}

fn receive(
  caller: SignedIn<Text>,
  request: Request,
  id: Str,
  name: Name,
  sent: Upload,
) -> Response {
  // Filling can be slow, so it's done before the change. That's safe because a revision never
  // changes, and a color is never removed.
  mine = database.read(request, state => {
    viewer = access.viewer_for(state, caller, id)
    viewer.permit(:paint)
    seen = viewer.base_edition(state, name, sent.base)
    grid = viewer.mosaic(state)
    for stroke in sent.strokes {
      if stroke.ink() is some(ink) { grid.check_ink(ink) }
    }

    replayed(seen, sent.strokes)
  })

  database.write(request, caller, (state, tx) => {
    http.json_of(200, land(edit state, tx, id, name, mine))
  })
}

fn replayed(take base: Edition, made: [Stroke]) -> Replay {
  strokes.replay(base, made) catch refusal {
    fail match refusal {
      :off_grid(at) => error.bad_request("stroke {at} is off the grid", code: "off_grid")
      :too_much_filling(at) => error.new(
        422,
        "that's too much filling, so send stroke {at} and the rest later",
        code: "too_much_filling",
      )
    }
  }
}

fn land(edit state: State, tx: Tx, id: Str, name: Str, mine: Replay) -> Receipt {
  writer = access.writer_for(state, tx, id)
  writer.permit(:paint)
  open = writer.contests(state, name)
  merged = merge.merge(mine.base, mine.drawing, writer.current_edition(state, name), open.spots())

  var row = writer.layer(state, name)
  state.add_revision(id, name, edit row, merged.own_copy)
  own_copy = row.revision
  if not merged.layer.is_like(merged.own_copy) {
    state.add_revision(id, name, edit row, merged.layer)
  }

  if not merged.proposed.is_empty() {
    proposal = Proposal { artist: writer.name(), inks: merged.proposed }
    if not open.has_room_for(proposal) {
      fail error.conflict(
        "a director has to rule on this layer's contests first",
        code: "too_many_contests",
      )
    }

    state.proposals.insert((id, name, row.revision), Private(id, proposal))
  }

  Receipt { revision: row.revision, own_copy, contested: merged.proposed.size }
}
