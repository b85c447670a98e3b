// The worked cases for packing against an approved picture. Each goes on from the one before.
import json
import server/scenarios { Reply, TestClient, kill, start }
import /test/bodies {
  approval, area, at, layout, marks, new_mosaic, paint, restoring, ruling, shift, upload,
}
import ./club { north, sign_up, with_server }

with scenarios

// Dee directs, Ann is an artist, and Cal is the captain of both sections.
data Crew { home: Text, dee: TestClient, ann: TestClient, cal: TestClient }

fn set_up() -> Crew {
  (dee, ann, cal) = (sign_up("dee"), sign_up("ann"), sign_up("cal"))
  grid = new_mosaic(6, 2, white: 50, red: 3)
  home = "/mosaics/{dee.post("/mosaics", grid).text_at("id")}"
  red = [(0, 0), (1, 0), (1, 1), (4, 1)].map(((x, y)) => paint("R", x, y))
  for reply in [
    dee.put("{home}/crew/ann", `{"role":"artist"}`),
    dee.put("{home}/crew/cal", `{"role":"captain","sections":["north","south"]}`),
    ann.post("{home}/layers", `{"name":"flag"}`),
    ann.post("{home}/layers/flag/strokes", upload(0, red)),
    dee.put("{home}/sections/north", layout(area(0, 0, 4, 2), [("B", 4), ("A", 4)])),
    dee.put("{home}/sections/south", layout(area(4, 1, 2, 1), [("A", 2)])),
    cal.post("{home}/sections/north/marks", marks([("A", 3, 3, "aisle")])),
    cal.put("{home}/sections/north/rows/B/bag", `{"packed":{"R":2,"W":2}}`),
    cal.put("{home}/sections/north/rows/A/bag", `{"packed":{"R":1,"W":2}}`),
  ] {
    expect reply.status() < 300
  }

  Crew { home, dee, ann, cal }
}

fn Crew.get(self, path: Str) -> Reply { @cal.get("{@home}/{path}") }

fn Crew.approve(self, body: Str) -> Reply { @dee.post("{@home}/versions", body) }

fn Crew.revision(self) -> Int { @get("layers/flag").int_at("revision") }

fn Crew.draw(self, artist: TestClient, base: Int, stroke: Str) -> Int {
  artist.post("{@home}/layers/flag/strokes", upload(base, [stroke])).int_at("contested")
}

fn Crew.set_hidden(self, is_hidden: Bool) {
  expect @dee.patch("{@home}/layers/flag", "\{\"hidden\":{is_hidden}}").status() == 204
}

fn Crew.cards(self, row: Str) -> Text {
  list = @get("sections/north/rows/{row}")
  List.filled_by(list.int_at("cards.size"), i => list.text_at("cards.{i}.color")).join("")
}

// How many red cards are needed, and how many are short.
fn red(reply: Reply) -> (Int, Int) {
  (reply.int_at("colors.1.needed"), reply.int_at("colors.1.short"))
}

fn row_names(reply: Reply) -> Text {
  List
    .filled_by(reply.int_at("rows.size"), i => {
      "{reply.text_at("rows.{i}.section")} {reply.text_at("rows.{i}.row")}"
    })
    .join(", ")
}

fn first_approval(crew: Crew) {
  expect crew.get("versions").body == `{"versions":[]}`
  expect crew.get("sections/north/packing").int_at("version") == 0
  expect crew.get("changes").json_at("rows") == "[]"
  expect crew.get("work").body
    == `{"version":0,"rows":[{"section":"south","row":"A","needs":{"R":1,"W":1}}],`
      + `"totals":{"unpacked":1,"wrong":0,"ready":2,"add":{},"remove":{}}}`

  (versions, seen) = ("{crew.home}/versions", approval(crew.get("picture").text_at("draft")))
  expect crew.ann.post(versions, seen).status() == 403
    and crew.cal.post(versions, seen).status() == 403
  outsider = sign_up("eve")
  for body in [seen, restoring(1), "\{}"] { expect outsider.post(versions, body).status() == 404 }

  approved = crew.approve(seen)
  expect approved.status() == 201 and approved.body == `{"number":1}`
  expect crew.get("versions/1").body == `{"number":1,"by":"dee","lines":["RRWWWW","WRWWRW"]}`
  for path in ["versions", "versions/1", "work", "changes", "changes?since=1&to=1"] {
    expect outsider.get("{crew.home}/{path}").status() == 404
  }
}

// Returns what /changes shows.
fn nudge(crew: Crew) -> Reply {
  expect crew.draw(crew.ann, crew.revision(), shift(1, 0)) == 0
  expect crew.get("picture").json_at("lines") == `["WRRWWW","WWRWWR"]`
  row = crew.get("sections/north/rows/A")
  expect crew.cards("A") == "WRW" and row.int_at("version") == 1
  expect row.json_at("bag") == `{"packed":{"R":1,"W":2},"add":{},"remove":{}}`
  expect red(crew.get("shortages")) == (4, 1)

  cost = crew.get("changes")
  expect cost.json_at("rows")
    == `[{"section":"north","row":"B","seats":2,"bag":{"packed":{"R":2,"W":2},"add":{},"remove":{}}},`
      + `{"section":"north","row":"A","seats":1,`
      + `"bag":{"packed":{"R":1,"W":2},"add":{"W":1},"remove":{"R":1}}},`
      + `{"section":"south","row":"A","seats":2}]`
  expect cost.json_at("totals")
    == `{"unpacked":1,"wrong":1,"ready":1,"add":{"W":1},"remove":{"R":1}}`
  expect red(cost) == (3, 0)
  cost
}

fn stale_draft(crew: Crew, cost: Reply) {
  expect crew.draw(crew.ann, crew.revision(), paint("R", 0, 0)) == 0
  for draft in [cost.text_at("draft"), "nonsense"] {
    refused = crew.approve(approval(draft))
    expect refused.status() == 409 and refused.text_at("error") == "picture_changed"
  }

  expect crew.get("versions").int_at("versions.size") == 1
  expect crew.draw(crew.ann, crew.revision(), paint(".", 0, 0)) == 0
  expect crew.approve(approval(cost.text_at("draft"))).int_at("number") == 2
  expect crew.cards("B") == "WRRW"
  expect row_names(crew.get("work")) == "north A, south A"
  expect crew.get("work").json_at("totals") == cost.json_at("totals")
  expect crew.get("shortages").json_at("colors") == cost.json_at("colors")
  expect crew.get("changes").json_at("rows") == "[]"

  between = crew.get("changes?since=1&to=2")
  expect between.json_at("rows") == cost.json_at("rows") and not between.contains(`"draft"`)
}

fn hidden_flag(crew: Crew) {
  crew.set_hidden(true)
  expect crew.get("picture").json_at("lines") == `["WWWWWW","WWWWWW"]`
  expect crew.cal.post("{crew.home}/sections/north/marks", marks([("A", 3, 3, "seat")])).status()
    == 204
  row = crew.get("sections/north/rows/A")
  expect crew.cards("A") == "WWRW" and row.int_at("version") == 2
  expect row.json_at("bag") == `{"packed":{"R":1,"W":2},"add":{"W":1},"remove":{}}`
  expect red(crew.get("shortages")) == (4, 1)

  back = crew.get("changes?to=1")
  expect row_names(back) == "north B, north A, south A"
  for i in 0..3 { expect back.int_at("rows.{i}.seats") == 2 }
}

fn restore(crew: Crew) {
  restored = crew.approve(restoring(1))
  expect restored.status() == 201 and restored.int_at("number") == 3
  expect crew.get("versions/3").body
    == `{"number":3,"by":"dee","restore":1,"lines":["RRWWWW","WRWWRW"]}`
  expect crew.cards("A") == "WRWW"
  expect crew.get("picture").json_at("lines") == `["WWWWWW","WWWWWW"]`

  expect crew.approve(restoring(9)).status() == 404
  expect crew.get("versions/0").status() == 404 and crew.get("changes?since=9").status() == 404
  both = json.object().put("draft", crew.get("picture").text_at("draft")).put("restore", 1).finish()
  expect crew.approve(`{}`).status() == 400 and crew.approve(both).status() == 400

  paths = [
    "versions", "versions/1", "versions/2", "versions/3", "sections/north/packing",
    "sections/south/packing", "shortages", "work", "changes",
  ]

  before = paths.map(path => crew.get(path).body)
  kill()
  start([])
  expect paths.map(path => crew.get(path).body) == before
}

fn open_contest(crew: Crew) {
  crew.set_hidden(false)
  base = crew.revision()
  expect crew.draw(crew.ann, base, paint("R", 0, 0)) == 0
  expect crew.draw(crew.dee, base, paint("W", 0, 0)) == 1
  expect crew.approve(approval(crew.get("picture").text_at("draft"))).int_at("number") == 4
  expect crew.get("versions/4").json_at("lines") == `["RRRWWW","WWRWWR"]`
  expect crew.get("layers/flag/contests").int_at("total") == 1
  left = crew.get("work")
  expect left.json_at("totals")
    == `{"unpacked":1,"wrong":2,"ready":0,"add":{"R":1,"W":1},"remove":{"W":1}}`

  decision = ruling(crew.revision(), "W", [at(0, 0)])
  expect crew.dee.post("{crew.home}/layers/flag/rulings", decision).status() == 200
  expect crew.get("work").body == left.body
  expect crew.get("changes").json_at("rows")
    == `[{"section":"north","row":"B","seats":1,"bag":{"packed":{"R":2,"W":2},"add":{},"remove":{}}}]`
}

fn unusable_row(crew: Crew) {
  south = "{crew.home}/sections/south"
  expect crew.cal.post("{south}/marks", marks([("A", 1, 2, "unusable")])).status() == 204
  expect row_names(crew.get("work")) == "north B, north A"
  expect crew.get("work").json_at("totals")
    == `{"unpacked":0,"wrong":2,"ready":1,"add":{"R":1,"W":1},"remove":{"W":1}}`

  expect crew.cal.put("{south}/rows/A/bag", `{"packed":{"W":1}}`).status() == 204
  expect crew.get("work").json_at("rows.2")
    == `{"section":"south","row":"A","needs":{},"bag":{"packed":{"W":1},"add":{},"remove":{"W":1}}}`
  expect crew.get("work").json_at("totals")
    == `{"unpacked":0,"wrong":3,"ready":0,"add":{"R":1,"W":1},"remove":{"W":2}}`
}

test "a director sees what each change costs, decides when it counts, and goes back" {
  with_server(() => {
    crew = set_up()
    first_approval(crew)
    stale_draft(crew, nudge(crew))
    hidden_flag(crew)
    restore(crew)
    open_contest(crew)
    unusable_row(crew)
  })
}

// A mosaic from before there were versions has just these rows. That they can still be read is
// checked against saved/.
test "a saved mosaic with no versions has its lists as they were, and a stroke changes them at once" {
  with_server(() => {
    crew = set_up()
    kill()
    start([])
    expect crew.get("versions").body == `{"versions":[]}`
    expect crew.get("sections/south/packing").body
      == `{"version":0,"needs":{"R":1,"W":1},"rows":[{"name":"A",`
        + `"cards":[{"place":1,"color":"R"},{"place":2,"color":"W"}],"needs":{"R":1,"W":1}}]}`
    expect crew.cards("A") == "WRW" and red(crew.get("shortages")) == (4, 1)

    expect crew.draw(crew.ann, crew.revision(), shift(1, 0)) == 0
    expect crew.cards("A") == "WWW" and red(crew.get("shortages")) == (3, 0)
    for path in ["sections/north/rows/A", "shortages"] {
      expect crew.get(path).int_at("version") == 0
    }
  })
}
