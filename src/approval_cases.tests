// The worked cases for packing against an approved picture. Each goes on from the one before.
import json
import server/scenarios { Reply, kill, start }
import /test/bodies { approval, area, at, layout, new_mosaic, paint, restoring, shift }
import ./club { Club, north, outcome, red, sign_up, with_flag }

with scenarios

// Cy is the captain of both sections, and has packed "north".
fn with_packed_north(scene: fn(Club)) {
  with_flag(new_mosaic(6, 2, white: 50, red: 3), ["north", "south"], club => {
    reds = [(0, 0), (1, 0), (1, 1), (4, 1)].map(((x, y)) => paint("R", x, y))
    for reply in [
      club.draw(club.ann, 0, reds),
      club.lay_out(club.dee, "north", layout(area(0, 0, 4, 2), [("B", 4), ("A", 4)])),
      club.lay_out(club.dee, "south", layout(area(4, 1, 2, 1), [("A", 2)])),
      club.mark(club.cy, "north", [("A", 3, 3, "aisle")]),
      club.pack(club.cy, "north", "B", `{"R":2,"W":2}`),
      club.pack(club.cy, "north", "A", `{"R":1,"W":2}`),
    ] {
      expect reply.status() < 300
    }

    scene(club)
  })
}

fn row_names(reply: Reply) -> Text {
  List
    .filled_by(reply.int_at("rows.size"), i => {
      "{reply.text_at("rows.{i}.section")} {reply.text_at("rows.{i}.row")}"
    })
    .join(", ")
}

fn first_approval(club: Club) {
  expect club.get("versions").body == `{"versions":[]}`
  expect club.get("sections/north/packing").int_at("version") == 0
  expect club.get("changes").json_at("rows") == "[]"
  expect club.get("work").body
    == `{"version":0,"rows":[{"section":"south","row":"A","needs":{"R":1,"W":1}}],`
      + `"totals":{"unpacked":1,"wrong":0,"ready":2,"add":{},"remove":{}}}`

  (versions, seen) = ("{club.home}/versions", approval(club.draft()))
  expect club.ann.post(versions, seen).status() == 403
    and club.cy.post(versions, seen).status() == 403
  outsider = sign_up("eve")
  for body in [seen, restoring(1), "\{}"] { expect outsider.post(versions, body).status() == 404 }

  approved = club.approve(seen)
  expect approved.status() == 201 and approved.body == `{"number":1}`
  expect club.get("versions/1").body == `{"number":1,"by":"dee","lines":["RRWWWW","WRWWRW"]}`
  for path in ["versions", "versions/1", "work", "changes", "changes?since=1&to=1"] {
    expect outsider.get("{club.home}/{path}").status() == 404
  }
}

// Returns what /changes shows.
fn nudge(club: Club) -> Reply {
  expect club.draw(club.ann, club.revision(), [shift(1, 0)]).int_at("contested") == 0
  expect club.get("picture").json_at("lines") == `["WRRWWW","WWRWWR"]`
  row = club.row("north", "A")
  expect club.cards("north", "A") == "W1 R2 W4" and row.int_at("version") == 1
  expect row.json_at("bag") == `{"packed":{"R":1,"W":2},"add":{},"remove":{}}`
  expect red(club.get("shortages")) == (4, 1)

  cost = club.get("changes")
  expect cost.json_at("rows")
    == `[{"section":"north","row":"B","seats":2,"bag":{"packed":{"R":2,"W":2},"add":{},"remove":{}}},`
      + `{"section":"north","row":"A","seats":1,`
      + `"bag":{"packed":{"R":1,"W":2},"add":{"W":1},"remove":{"R":1}}},`
      + `{"section":"south","row":"A","seats":2}]`
  expect cost.json_at("totals")
    == `{"unpacked":1,"wrong":1,"ready":1,"add":{"W":1},"remove":{"R":1}}`
  expect red(cost) == (3, 0)
  cost
}

fn stale_draft(club: Club, cost: Reply) {
  expect club.draw(club.ann, club.revision(), [paint("R", 0, 0)]).int_at("contested") == 0
  for draft in [cost.text_at("draft"), "nonsense"] {
    refused = club.approve(approval(draft))
    expect outcome(refused) == "409 picture_changed"
  }

  expect club.get("versions").int_at("versions.size") == 1
  expect club.draw(club.ann, club.revision(), [paint(".", 0, 0)]).int_at("contested") == 0
  expect club.approve(approval(cost.text_at("draft"))).int_at("number") == 2
  expect club.cards("north", "B") == "W1 R2 R3 W4"
  expect row_names(club.get("work")) == "north A, south A"
  expect club.get("work").json_at("totals") == cost.json_at("totals")
  expect club.get("shortages").json_at("colors") == cost.json_at("colors")
  expect club.get("changes").json_at("rows") == "[]"

  between = club.get("changes?since=1&to=2")
  expect between.json_at("rows") == cost.json_at("rows") and not between.contains(`"draft"`)
}

fn hidden_flag(club: Club) {
  club.set_hidden(true)
  expect club.get("picture").json_at("lines") == `["WWWWWW","WWWWWW"]`
  expect club.mark(club.cy, "north", [("A", 3, 3, "seat")]).status() == 204
  row = club.row("north", "A")
  expect club.cards("north", "A") == "W1 W2 R3 W4" and row.int_at("version") == 2
  expect row.json_at("bag") == `{"packed":{"R":1,"W":2},"add":{"W":1},"remove":{}}`
  expect red(club.get("shortages")) == (4, 1)

  back = club.get("changes?to=1")
  expect row_names(back) == "north B, north A, south A"
  for i in 0..3 { expect back.int_at("rows.{i}.seats") == 2 }
}

fn restore(club: Club) {
  restored = club.approve(restoring(1))
  expect restored.status() == 201 and restored.int_at("number") == 3
  expect club.get("versions/3").body
    == `{"number":3,"by":"dee","restore":1,"lines":["RRWWWW","WRWWRW"]}`
  expect club.cards("north", "A") == "W1 R2 W3 W4"
  expect club.get("picture").json_at("lines") == `["WWWWWW","WWWWWW"]`

  expect club.approve(restoring(9)).status() == 404
  expect club.get("versions/0").status() == 404 and club.get("changes?since=9").status() == 404
  both = json.object().put("draft", club.draft()).put("restore", 1).finish()
  expect club.approve(`{}`).status() == 400 and club.approve(both).status() == 400

  paths = [
    "versions", "versions/1", "versions/2", "versions/3", "sections/north/packing",
    "sections/south/packing", "shortages", "work", "changes",
  ]

  before = paths.map(path => club.get(path).body)
  kill()
  start([])
  expect paths.map(path => club.get(path).body) == before
}

fn open_contest(club: Club) {
  club.set_hidden(false)
  base = club.revision()
  expect club.draw(club.ann, base, [paint("R", 0, 0)]).int_at("contested") == 0
  expect club.draw(club.dee, base, [paint("W", 0, 0)]).int_at("contested") == 1
  expect club.approve().int_at("number") == 4
  expect club.get("versions/4").json_at("lines") == `["RRRWWW","WWRWWR"]`
  expect club.get("layers/flag/contests").int_at("total") == 1
  left = club.get("work")
  expect left.json_at("totals")
    == `{"unpacked":1,"wrong":2,"ready":0,"add":{"R":1,"W":1},"remove":{"W":1}}`

  expect club.rule(club.dee, club.revision(), "W", [at(0, 0)]).status() == 200
  expect club.get("work").body == left.body
  expect club.get("changes").json_at("rows")
    == `[{"section":"north","row":"B","seats":1,"bag":{"packed":{"R":2,"W":2},"add":{},"remove":{}}}]`
}

fn unusable_row(club: Club) {
  expect club.mark(club.cy, "south", [("A", 1, 2, "unusable")]).status() == 204
  expect row_names(club.get("work")) == "north B, north A"
  expect club.get("work").json_at("totals")
    == `{"unpacked":0,"wrong":2,"ready":1,"add":{"R":1,"W":1},"remove":{"W":1}}`

  expect club.pack(club.cy, "south", "A", `{"W":1}`).status() == 204
  expect club.get("work").json_at("rows.2")
    == `{"section":"south","row":"A","needs":{},"bag":{"packed":{"W":1},"add":{},"remove":{"W":1}}}`
  expect club.get("work").json_at("totals")
    == `{"unpacked":0,"wrong":3,"ready":0,"add":{"R":1,"W":1},"remove":{"W":2}}`
}

test "a director sees what each change costs, decides when it counts, and goes back" {
  with_packed_north(club => {
    first_approval(club)
    stale_draft(club, nudge(club))
    hidden_flag(club)
    restore(club)
    open_contest(club)
    unusable_row(club)
  })
}

// A mosaic from before there were versions has just these rows. That they can still be read is
// checked against saved/.
test "a saved mosaic with no versions has its lists as they were, and a stroke changes them at once" {
  with_packed_north(club => {
    kill()
    start([])
    expect club.get("versions").body == `{"versions":[]}`
    expect club.get("sections/south/packing").body
      == `{"version":0,"needs":{"R":1,"W":1},"rows":[{"name":"A",`
        + `"cards":[{"place":1,"color":"R"},{"place":2,"color":"W"}],"needs":{"R":1,"W":1}}]}`
    expect club.cards("north", "A") == "W1 R2 W4" and red(club.get("shortages")) == (4, 1)

    expect club.draw(club.ann, club.revision(), [shift(1, 0)]).int_at("contested") == 0
    expect club.cards("north", "A") == "W1 W2 W4" and red(club.get("shortages")) == (3, 0)
    for path in ["sections/north/rows/A", "shortages"] {
      expect club.get(path).int_at("version") == 0
    }
  })
}
