// The routes by which a director sees contested squares and rules on them.
import error
import json { Json }
import server/http { Request, Response, SignedIn }
import server/private_rows { Private }
import server/verbs { Verbs }
import ./access
import ./color { Ink }
import ./contests { Contest, Contests, Proposal }
import ./drawing { Square }
import ./names { Name }
import ./state { State, database }

pub fn add_routes(edit router: http.Router<Text>) {
  router.read("GET /mosaics/:id/layers/:name/contests", list)

  // One request may name every square of the largest grid.
  router.with(http.Options { max_body: 8 << 20, cpu: 2s }, group => {
    group.write("POST /mosaics/:id/layers/:name/rulings", rule)
  })
}

type PageSize = Int where 1 <= it <= 10_000
data Wanted is http.Query { from: Int = 0, limit: PageSize = 500 }
data ContestsView is Json { revision: Int, total: Int, contests: List<Contest>, next: Int? }

fn list(
  caller: SignedIn<Text>,
  request: Request,
  id: Str,
  name: Name,
  wanted: Wanted,
) -> ContestsView {
  database.read(request, state => {
    viewer = access.viewer_for(state, caller, id)
    layer = viewer.current_drawing(state, name)
    page = viewer.contests(state, name).page(layer, wanted.from, wanted.limit)
    ContestsView {
      revision: viewer.layer(state, name).revision,
      total: page.total,
      contests: page.contests,
      next: page.next,
    }
  })
}

type Squares = List<Square> where not it.is_empty(), "can't be empty"

// The squares are as they lay at revision `base`, in case the layer has been shifted since.
data Ruling is Json { base: Int, color: Ink, squares: Squares }
data Ruled is Json { revision: Int }

fn rule(caller: SignedIn<Text>, request: Request, id: Str, name: Name, ruling: Ruling) -> Response {
  database.write(request, caller, (state, tx) => {
    writer = access.writer_for(state, tx, id)
    writer.permit(:direct)
    seen = writer.base_edition(state, name, ruling.base).drawing
    writer.mosaic(state).check_ink(ruling.color)
    error.check(
      ruling.squares.all(square => seen.has(square)),
      "a square is off the grid",
      code: "off_grid",
    )

    spots = Set.of(ruling.squares.map(square => seen.spot_on(square)))
    close(edit state, id, name, writer.contests(state, name), spots, ruling.base)

    // A spot is stamped even if it keeps its color, so that no older copy can paint over the
    // ruling.
    var row = writer.layer(state, name)
    var layer = writer.current_edition(state, name).renumbered(row.revision + 1)
    for spot in spots { layer.set_spot(spot, ruling.color, layer.revision) }
    state.add_revision(id, name, edit row, layer)
    http.json_of(200, Ruled { revision: row.revision })
  })
}

// Takes these spots out of every proposal, or fails if they can't be ruled on.
fn close(edit state: State, id: Str, name: Str, open: Contests, spots: Set<Square>, seen: Int) {
  if open.refusal(spots, seen) is some(refusal) {
    fail match refusal {
      :not_contested => error.conflict("a square isn't contested", code: "not_contested")
      :unseen_proposal =>
        error.conflict("a square has a newer proposal, so look again", code: "unseen_proposal")
    }
  }

  for (revision, proposal) in open.proposals {
    inks = proposal.inks.filter((spot, _) => not spots.has(spot))
    if inks.is_empty() {
      state.proposals.remove((id, name, revision))
    } else if inks.size < proposal.inks.size {
      state.proposals.put((id, name, revision), Private(id, Proposal {
        artist: proposal.artist,
        inks,
      }))
    }
  }
}
