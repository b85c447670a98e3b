// The route by which an artist's strokes reach the shared layer, whether or not they were offline.
import error
import json { Json }
import server/http { Request, Response, SignedIn }
import server/saved_state { Tx }
import server/verbs { Verbs }
import ./access
import ./color { Ink }
import ./contests { Proposal }
import ./drawing { Square }
import ./edition { Edition }
import ./history
import ./layer { max_history_size }
import ./lookup
import ./merge
import ./names { Name }
import ./snapshot { Snapshot }
import ./state { State, database }
import ./strokes { Replay, Stroke }

pub fn add_routes(edit router: http.Router<Text>) {
  // One request may name every square of the largest grid.
  router.with(http.Options { max_body: 8 << 20, cpu: 2s }, group => {
    group.write("POST /mosaics/:id/layers/:name/strokes", receive)
  })
}

type Strokes = List<Stroke> where 1 <= it.size <= 10_000, "must have 1 to 10,000 strokes"
data Upload is Json { base: Int, strokes: Strokes }

data Receipt is Json {
  revision: Int,  // the shared layer now
  own_copy: Int,  // the artist's copy, which is their next base if they don't fetch the layer
  contested: Int,
}

fn receive(
  caller: SignedIn<Text>,
  request: Request,
  id: Str,
  name: Name,
  sent: Upload,
) -> Response {
  // What lands is the copy that was rebuilt from this upload, on the layer that it was sent to.
  claim before land(_, _, to_id, to_name, mine) {
    any rebuild(_, _, from_id, from_name, upload) returned rebuilt {
      to_id == id
        and from_id == id
        and to_name == name
        and from_name == name
        and upload == sent
        and identical(mine, rebuilt)
    }
  }

  // Filling can be slow, so it's done before the change. That's safe because a revision never
  // changes, and a color is never removed.
  mine = database.read(request, state => rebuild(state, caller, id, name, sent))
  database.write(request, caller, (state, tx) => {
    http.json_of(200, land(edit state, tx, id, name, mine))
  })
}

// Rebuilds the artist's copy from the saved revision that they name, and the strokes that they
// sent.
fn rebuild(state: State, caller: SignedIn<Text>, id: Str, name: Str, sent: Upload) -> Replay {
  claim if succeeds {
    result.base.revision == sent.base
      and state.saved(id, name, sent.base) is some(saved)
      and saved.holds(result.base)
      and strokes.are_steps_of(result.steps, sent.strokes)
  }

  viewer = access.viewer_for(state, caller, id)
  viewer.permit(:paint)
  base = history.base_edition(state, viewer, name, sent.base)
  grid = lookup.mosaic(state, viewer)
  for stroke in sent.strokes {
    if stroke.ink() is some(ink) { grid.check_ink(ink) }
  }

  replayed(base, sent.strokes)
}

fn replayed(take base: Edition, made: [Stroke]) -> Replay {
  strokes.replay(base, made) catch refusal {
    fail match refusal {
      :off_grid(at) => error.bad_request("stroke {at} is off the grid", code: "off_grid")
      :too_much_filling(at) => error.new(
        422,
        "that's too much filling, so send stroke {at} and the rest later",
        code: "too_much_filling",
      )
    }
  }
}

fn land(edit state: State, tx: Tx, id: Str, name: Str, mine: Replay) -> Receipt {
  claim if succeeds {
    (old state).latest(id, name) is some(was)
      and state.latest(id, name) is some(now)
      and adds_their_shifts(mine, was, now)
      and every spot: Square {
        if mine.drawing.has(spot) {
          is_fair(
            mine,
            was,
            (old state).is_contested(id, name, spot),
            now,
            state.proposed(id, name, result.revision, spot),
            spot,
          ) and stamps_what_changes(was, now, (old state).revision_of(id, name), spot)
        }
      }
  }

  // The artist can go on from their own copy, which has seen no more than its base had.
  claim if succeeds {
    state.saved(id, name, result.own_copy) is some(kept)
      and kept.shows(mine.drawing)
      and every spot: Square {
        if mine.drawing.has(spot) {
          kept.stamp_of(spot) == mine.base.stamp_of(spot) or kept.stamp_of(spot) == result.own_copy
        }
      }
  }

  // No proposal is lost, and none is made for a spot that no stroke inked on the artist's copy.
  claim if succeeds {
    every revision: Int {
      every spot: Square {
        if (old state).proposed(id, name, revision, spot) is not none
            or not strokes.any_inks(mine.steps, spot) {
          state.proposed(id, name, revision, spot) == (old state).proposed(id, name, revision, spot)
        }
      }
    }
  }

  claim if succeeds { state.keeps_other_layers(old state, id, name) }
  claim if succeeds { state.keeps_revisions_of(old state) }

  writer = access.writer_for(state, tx, id)
  writer.permit(:paint)
  open = lookup.contests(state, writer, name)
  (theirs, held) = (history.current_edition(state, writer, name), open.spots())
  prove every spot: Square { held.has(spot) == state.is_contested(id, name, spot) }
  merged = merge.merge(mine.base, mine.drawing, theirs, held)

  // A proposal is a change to the artist's copy, and only a stroke makes one of those.
  prove every spot, _ in merged.proposed { strokes.any_inks(mine.steps, spot) }

  var row = lookup.layer(state, writer, name)
  own_underlay = history.next_underlay(state, writer, name, mine.base.revision)
  state.add_revision(id, name, edit row, merged.own_copy, own_underlay)
  own_copy = row.revision
  if not merged.layer.is_like(merged.own_copy) {
    underlay = history.next_underlay(state, writer, name, theirs.revision)
    state.add_revision(id, name, edit row, merged.layer, underlay)
  }

  if row.history_size > max_history_size {
    fail error.conflict("this layer's history is full, so go on in a new one", code: "history_full")
  }

  if not merged.proposed.is_empty() {
    proposal = Proposal { artist: writer.name(), inks: merged.proposed }
    if not open.has_room_for(proposal) {
      fail error.conflict(
        "a director has to rule on this layer's contests first",
        code: "too_many_contests",
      )
    }

    state.add_proposal(id, name, row.revision, proposal)
  }

  prove state.latest(id, name) is some(now) and now.holds(merged.layer)
  prove state.saved(id, name, own_copy) is some(kept) and kept.holds(merged.own_copy)
  prove every spot, ink in merged.proposed {
    state.proposed(id, name, row.revision, spot) == some(ink)
  }

  Receipt { revision: row.revision, own_copy, contested: merged.proposed.size }
}

// What an upload does to one spot of the saved layer, which goes from `was` to `now`.
spec fn is_fair(
  mine: Replay,
  was: Snapshot,
  was_contested: Bool,
  now: Snapshot,
  proposed: Ink?,
  spot: Square,
) -> Bool {
  (seen, wanted) = (mine.base.ink_of(spot), mine.drawing.ink_of(spot))
  (ink, stamp) = (was.ink_of(spot), was.stamp_of(spot))
  has_unseen_work = ink != seen or stamp != mine.base.stamp_of(spot) or stamp > mine.base.revision

  stays_where_it_was_drawn = if not strokes.any_inks(mine.steps, spot) {
    now.ink_of(spot) == ink and now.stamp_of(spot) == stamp
  }

  overwrites_nothing_unseen = if has_unseen_work or was_contested { now.ink_of(spot) == ink }
  loses_no_stroke = if wanted != seen { now.ink_of(spot) == wanted or proposed == some(wanted) }
  lands_if_undisputed = if wanted != seen and not has_unseen_work and not was_contested {
    now.ink_of(spot) == wanted
  }

  stays_where_it_was_drawn and overwrites_nothing_unseen and loses_no_stroke and lands_if_undisputed
}

// So that an upload from any revision up to `last` is known not to have seen the change.
spec fn stamps_what_changes(was: Snapshot, now: Snapshot, last: Int, spot: Square) -> Bool {
  now.stamp_of(spot) > last
    or (now.ink_of(spot) == was.ink_of(spot) and now.stamp_of(spot) == was.stamp_of(spot))
}

spec fn adds_their_shifts(mine: Replay, was: Snapshot, now: Snapshot) -> Bool {
  (from, to) = (mine.base.drawing.offset, mine.drawing.offset)
  now.top.offset.x == (was.top.offset.x + to.x - from.x).floor_mod(was.top.width)
    and now.top.offset.y == (was.top.offset.y + to.y - from.y).floor_mod(was.top.height)
}
