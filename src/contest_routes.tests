import tasks
import server/scenarios { Reply, TestClient }
import /test/bodies { at, new_mosaic, paint, shift }
import ./club { Club, with_flag }
import ./contests { Proposal }
import ./layer { max_history_size }
import ./sketches { ink, square }
import ./stripes { by_dee, flag, set_history_size, striped }

with scenarios

// Ann's red is on (0, 0) and (1, 1), and Bo has proposed blue for both. The layer is at revision 3.
fn with_contests(scene: fn(Club)) {
  with_flag(club => {
    expect club.draw(club.ann, 0, [paint("R", 0, 0), paint("R", 1, 1)]).status() == 200
    expect club.draw(club.bo, 0, [paint("B", 0, 0), paint("B", 1, 1)]).body
      == `{"revision":3,"own_copy":2,"contested":2}`
    scene(club)
  })
}

fn listed(club: Club, query: Str = "") -> Reply {
  club.dee.get("{club.home}/layers/flag/contests{query}")
}

test "contests are listed a page at a time, with each side's color" {
  with_contests(club => {
    first = listed(club, "?limit=1")
    expect first.int_at("total") == 2 and first.int_at("contests.size") == 1
    expect first.json_at("contests.0")
      == `{"x":0,"y":0,"current":"R","proposals":[{"artist":"bo","color":"B"}]}`

    second = listed(club, "?from={first.int_at("next")}")
    expect second.int_at("contests.0.y") == 1 and not second.contains(`"next"`)
  })
}

test "a ruling settles just its own squares, which can then be painted again" {
  with_contests(club => {
    expect club.rule(club.dee, 3, "B", [at(0, 0)]).int_at("revision") == 4
    expect club.lines("layers/flag") == "B..... .R.... ......"
    expect listed(club).int_at("total") == 1

    expect club.draw(club.ann, 4, [paint("W", 0, 0), paint("W", 1, 1)]).int_at("contested") == 1
    expect club.lines("layers/flag") == "W..... .R.... ......"
    expect listed(club).int_at("contests.0.proposals.size") == 2
  })
}

test "a contest and its ruling follow a shift" {
  with_contests(club => {
    expect club.draw(club.ann, 3, [shift(2, 1)]).status() == 200
    expect listed(club).int_at("contests.0.x") == 2 and listed(club).int_at("contests.0.y") == 1
    expect club.rule(club.dee, 3, "B", [at(0, 0)]).status() == 200
    expect club.lines("layers/flag") == "...... ..B... ...R.."
  })
}

test "a ruling can't close a proposal that the director hasn't seen" {
  with_contests(club => {
    expect club.draw(club.ann, 3, [paint("W", 0, 0)]).int_at("contested") == 1
    expect club.rule(club.dee, 3, "B", [at(0, 0)]).text_at("error") == "unseen_proposal"
    expect club.rule(club.dee, 3, "B", [at(1, 1)]).status() == 200
  })
}

test "a ruling with any fault changes nothing" {
  with_contests(club => {
    expect club.rule(club.bo, 3, "B", [at(0, 0)]).status() == 403
    expect club.rule(club.dee, 9, "B", [at(0, 0)]).text_at("error") == "unknown_base"
    expect club.rule(club.dee, 3, "G", [at(0, 0)]).text_at("error") == "unknown_color"
    expect club.rule(club.dee, 3, "B", [at(0, 0), at(0, 3)]).text_at("error") == "off_grid"
    expect club.rule(club.dee, 3, "B", [at(0, 0), at(5, 0)]).text_at("error") == "not_contested"
    expect listed(club).int_at("revision") == 3 and listed(club).int_at("total") == 2
  })
}

test "of two rulings on one square at once, only one stands" {
  with_contests(club => {
    statuses = simulate(only: [], () => tasks.map(["B", "W"], color => {
      club.rule(club.dee, 3, color, [at(0, 0)]).status()
    }))

    expect statuses.sorted() == [200, 409]
    expect club.lines("layers/flag").starts_with(if statuses[0] == 200 { "B" } else { "W" })
  })
}

test "an upload can't paint over a ruling that its artist hasn't seen, whatever color that gave" {
  (base, color) = (each(0, 1, 2, 3), each(".", "R", "B"))
  with_contests(club => {
    expect club.rule(club.dee, 3, color, [at(0, 0)]).int_at("revision") == 4
    expect club.draw(club.ann, base, [paint("W", 0, 0)]).int_at("contested") == 1
    expect club.lines("layers/flag") == "{color}..... .R.... ......"
  })
}

test "when a ruling and an old upload race for a square, neither wipes out the other" {
  with_contests(club => {
    replies = simulate(only: [], () => tasks.map_index(2, i => match i {
      0 => club.rule(club.dee, 3, ".", [at(0, 0)])
      else => club.draw(club.ann, 0, [paint("W", 0, 0)])
    }))

    was_ruled = replies[0].status() == 200
    if not was_ruled { expect replies[0].text_at("error") == "unseen_proposal" }
    expect replies[1].int_at("contested") == 1
    expect club.lines("layers/flag").starts_with(if was_ruled { "." } else { "R" })
    expect listed(club).text_at("contests.0.proposals.{if was_ruled { 0 } else { 1 }}.color") == "W"
  })
}

test "a proposal stays after its artist has left, and is in no picture until it's picked" {
  with_flag(new_mosaic(3, 1), club => {
    expect club.draw(club.dee, 0, [paint("R", 0, 0)]).status() == 200
    expect club.draw(club.ann, 0, [paint("B", 0, 0)]).status() == 200
    expect club.ann.delete("{club.home}/crew/ann").status() == 204
    expect club.ann.get("{club.home}/layers/flag/contests").status() == 404

    expect listed(club).int_at("revision") == 3
    expect listed(club).json_at("contests")
      == `[{"x":0,"y":0,"current":"R","proposals":[{"artist":"ann","color":"B"}]}]`
    expect club.lines("picture") == "RWW"
    expect club.rule(club.dee, 3, "B", [at(0, 0)]).int_at("revision") == 4
    expect club.lines("picture") == "BWW"
  })
}

test "a director can still rule on a layer whose history is full, and that takes little room" {
  var state = striped(100, 20)
  whole = flag(state).history_size
  set_history_size(edit state, max_history_size)
  inks = Map.of_pairs([(square(0, 0), ink('B'))])
  state.add_proposal("m", "flag", 1, Proposal { artist: "ann", inks })

  decision = Ruling { base: 1, color: ink('B'), squares: [square(0, 0)] }
  expect settle(edit state, by_dee(), "m", "flag", decision) == 2
  expect flag(state).history_size - max_history_size < whole / 100
}
