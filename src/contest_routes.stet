// The routes by which a director sees contested squares and rules on them.
import error
import json { Json }
import server/http { Request, Response, SignedIn }
import server/saved_state { Tx }
import server/verbs { Verbs }
import ./access
import ./color { Ink, clear }
import ./contests { Contest }
import ./drawing { Square }
import ./edition { Edition }
import ./history
import ./lookup
import ./names { Name }
import ./snapshot { Snapshot }
import ./state { State, database, opened }

pub fn add_routes(edit router: http.Router<Text>) {
  router.read("GET /mosaics/:id/layers/:name/contests", list)

  // One request may name every square of the largest grid.
  router.with(http.Options { max_body: 8 << 20, cpu: 2s }, group => {
    group.write("POST /mosaics/:id/layers/:name/rulings", rule)
  })
}

type PageSize = Int where 1 <= it <= 10_000
data Wanted is http.Query { from: Int = 0, limit: PageSize = 500 }
data ContestsView is Json { revision: Int, total: Int, contests: List<Contest>, next: Int? }

// The JSON may be over 30 MB, so it's written in the read, which lets other requests run.
fn list(caller: SignedIn<Text>, request: Request, id: Str, name: Name, wanted: Wanted) -> Response {
  database.read(request, state => {
    viewer = access.viewer_for(state, caller, id)
    layer = history.current_drawing(state, viewer, name)
    page = lookup.contests(state, viewer, name).page(layer, wanted.from, wanted.limit)
    http.json_of(200, ContestsView {
      revision: lookup.layer(state, viewer, name).revision,
      total: page.total,
      contests: page.contests,
      next: page.next,
    })
  })
}

type Squares = List<Square> where not it.is_empty(), "can't be empty"

// The squares are as they lay at revision `base`, in case the layer has been shifted since.
data Ruling is Json { base: Int, color: Ink, squares: Squares }
data Ruled is Json { revision: Int }

fn rule(caller: SignedIn<Text>, request: Request, id: Str, name: Name, ruling: Ruling) -> Response {
  database.write(request, caller, (state, tx) => {
    http.json_of(200, Ruled { revision: settle(edit state, tx, id, name, ruling) })
  })
}

// Whether the ruling names this spot, where `seen` is the revision that the director was looking
// at.
spec fn Ruling.names(self, seen: Snapshot, spot: Square) -> Bool {
  any square in @squares { seen.spot_on(square) == spot }
}

// Whether each of its squares is contested, and only by proposals that the director has seen.
spec fn Ruling.is_timely(self, state: State, id: Str, name: Str, seen: Snapshot) -> Bool {
  every square in @squares {
    0 <= square.x < seen.top.width and 0 <= square.y < seen.top.height
  }
    and every spot: Square {
      if @names(seen, spot) {
        state.is_contested(id, name, spot) and every revision: Int {
          if revision > @base { state.proposed(id, name, revision, spot) is none }
        }
      }
    }
}

// Returns the revision that the ruling makes.
fn settle(edit state: State, tx: Tx, id: Str, name: Str, ruling: Ruling) -> Int {
  // Whatever else has happened to the layer, a director can settle its contests.
  claim if (old state).post_of(id, tx.user_id) is some(post)
      and post.role is :director
      and opened((old state).mosaics.row(id)) is some(grid)
      and (ruling.color == clear or any color, _ in grid.palette { color == ruling.color })
      and (old state).latest(id, name) is not none
      and (old state).saved(id, name, ruling.base) is some(seen)
      and ruling.is_timely(old state, id, name, seen) {
    succeeds
  }

  // It colors and stamps its own spots, and no others.
  claim if succeeds {
    (old state).saved(id, name, ruling.base) is some(seen)
      and (old state).latest(id, name) is some(was)
      and state.latest(id, name) is some(now)
      and now.top.offset == was.top.offset
      and every spot: Square {
        if 0 <= spot.x < was.top.width and 0 <= spot.y < was.top.height {
          if ruling.names(seen, spot) {
            now.ink_of(spot) == ruling.color
              and now.stamp_of(spot) > (old state).revision_of(id, name)
          } else {
            now.ink_of(spot) == was.ink_of(spot) and now.stamp_of(spot) == was.stamp_of(spot)
          }
        }
      }
  }

  // It closes every proposal for its own spots, and no other.
  claim if succeeds {
    (old state).saved(id, name, ruling.base) is some(seen) and every revision: Int {
      every spot: Square {
        state.proposed(id, name, revision, spot)
          == if ruling.names(seen, spot) {
            none
          } else {
            (old state).proposed(id, name, revision, spot)
          }
      }
    }
  }

  claim if succeeds {
    (old state).saved(id, name, ruling.base) is some(seen)
      and ruling.is_timely(old state, id, name, seen)
  }

  claim if succeeds { state.keeps_other_layers(old state, id, name) }

  // `State.rules` needs this of every layer. No proof of that is found unless the layer that's
  // ruled on is claimed first, by itself.
  claim if succeeds { state.respects_work_in(old state, id, name) }
  claim if succeeds {
    every other_id: Text {
      every other: Text { state.respects_work_in(old state, other_id, other) }
    }
  }

  writer = access.writer_for(state, tx, id)
  writer.permit(:direct)
  seen = history.base_edition(state, writer, name, ruling.base).drawing
  lookup.mosaic(state, writer).check_ink(ruling.color)
  error.check(
    ruling.squares.all(square => seen.has(square)),
    "a square is off the grid",
    code: "off_grid",
  )

  spots = Set.of(ruling.squares.map(square => seen.spot_on(square)))
  prove state.saved(id, name, ruling.base) is some(saved)
    and every spot: Square { spots.has(spot) == ruling.names(saved, spot) }
  open = lookup.contests(state, writer, name)
  if open.refusal(spots, ruling.base) is some(refusal) {
    prove state.saved(id, name, ruling.base) is some(saved)
      and not ruling.is_timely(state, id, name, saved)
    fail match refusal {
      :not_contested => error.conflict("a square isn't contested", code: "not_contested")
      :unseen_proposal =>
        error.conflict("a square has a newer proposal, so look again", code: "unseen_proposal")
    }
  }

  prove every spot in spots { state.is_contested(id, name, spot) }
  var row = lookup.layer(state, writer, name)
  layer = ruled(history.current_edition(state, writer, name), spots, ruling.color)
  state.close_proposals(id, name, open, spots)
  underlay = history.next_underlay(state, writer, name, row.revision)
  state.add_revision(id, name, edit row, layer, underlay)
  prove every spot in spots { not state.is_contested(id, name, spot) }
  row.revision
}

// A spot is stamped even if it keeps its color, so that no older copy can paint over the ruling.
fn ruled(current: Edition, spots: Set<Square>, color: Ink) -> Edition {
  claim result.revision == current.revision + 1
  claim result.drawing.is_size_of(current.drawing)
    and result.drawing.offset == current.drawing.offset
  claim every spot: Square {
    if current.drawing.has(spot) {
      if spots.has(spot) {
        result.ink_of(spot) == color and result.stamp_of(spot) == result.revision
      } else {
        result.agrees_with(current, spot)
      }
    }
  }

  var layer = current.renumbered(current.revision + 1)
  for spot in spots { layer.set_spot(spot, color, layer.revision) }
  layer
}
