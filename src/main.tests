// Tests that find every route by themselves.
import server/access_test { Customer }
import server/request_search
import server/scenarios { Reply, TestClient }
import server/two_worlds
import /test/bodies {
  approval, area, at, copying, fill, layout, marks, new_layer, new_mosaic, paint, restoring, ruling,
  shift, swatch, upload,
}
import ./club { derby_area, sign_up, with_server }
import ./sketches { pictured }

fn set_up_club(name: Str) -> Customer {
  (director, artist, captain) = (sign_up(name), sign_up("{name}-art"), sign_up("{name}-cap"))
  spare = sign_up("{name}-spare")
  home = "/mosaics/{director.post("/mosaics", new_mosaic(6, 3, title: name)).text_at("id")}"
  rows: List<(Text, Int)> = [("row-of-{name}", 12), ("B", 6), ("A", 3)]
  for reply in [
    director.put("{home}/crew/{name}-art", `{"role":"artist"}`),
    director.put("{home}/crew/{name}-cap", `{"role":"captain","sections":["north"]}`),
    director.put("{home}/crew/{name}-spare", `{"role":"director"}`),
    director.put("{home}/palette/G", swatch("{name} green", 2)),
    artist.post("{home}/layers", `{"name":"flag"}`),
    artist.post("{home}/layers", new_layer(name)),
    director.patch("{home}/layers/flag", `{"position":0,"hidden":false}`),
    artist.post("{home}/layers/flag/strokes", upload(0, [
      paint("R", 0, 0),
      paint("R", 0, 1),
      shift(1, 0),
    ])),
    director.post("{home}/layers/flag/strokes", upload(0, [fill("B", 0, 0)])),
    director.post("{home}/layers/flag/rulings", ruling(3, "R", [at(1, 0)])),
    director.put("{home}/sections/north", layout(derby_area, rows)),
    director.put("{home}/sections/{name}", layout(derby_area, rows, drop_marks: true)),
    director.post("{home}/sections/east/copy", copying("north", derby_area, mirror: true)),
    captain.post("{home}/sections/north/marks", marks([("A", 2, 2, "aisle")])),
    captain.put("{home}/sections/north/rows/A/bag", `{"packed":{"R":2}}`),
    director.post("{home}/versions", approval(director.get("{home}/picture").text_at("draft"))),
    director.post("{home}/versions", restoring(1)),
    artist.post("{home}/layers/flag/strokes", upload(4, [paint("G", 5, 2)])),
  ] {
    expect reply.status() < 300
  }

  Customer {
    people: [director, artist, captain],
    leavers: [(spare, director.new_request("DELETE", "{home}/crew/{name}-spare", ""))],
  }
}

test "each route keeps clubs apart" with scenarios {
  set_time_limit(5m)

  // Accounts don't belong to a club, so a director may appoint any member by name.
  access_test.run(with_server, set_up_club, [
    :shared_input("PUT /mosaics/:id/crew/:member", "member"),
  ])
}

test "no sequence of requests breaks a rule" (seed: request_search.Seed) with scenarios {
  set_time_limit(5m)
  request_search.run(with_server, seed, set_up_club)
}

// Every word in the scene is tried in every input of every route, so it uses as few as it can.
test "an outsider can't tell that a mosaic exists, even one whose names are the same as theirs"
    with scenarios {
  set_time_limit(10m)
  two_worlds.run(with_server, worlds => {
    (dee, rival) = (sign_up("dee"), sign_up("rival"))
    made = worlds.secretly(owner: dee, outsiders: [rival], () => start_small_mosaic(dee, "dee"))
    _ = start_small_mosaic(rival, "rival")
    for (method, path, body) in writes("dee") + [("DELETE", "sections/A", "")] {
      expect rival.call(method, "/mosaics/{made.text_at("id")}/{path}", body).status() == 404
    }
  })
}

// One of each write, in an order in which they all succeed.
fn writes(director: Str) -> List<(Text, Text, Text)> {
  [
    ("PUT", "crew/{director}", `{"role":"director"}`),
    ("PUT", "palette/A", `{"name":"A","stock":1}`),
    ("POST", "layers", `{"name":"A"}`),
    ("PATCH", "layers/A", `{"position":0}`),
    ("POST", "layers/A/strokes", upload(0, [fill("A", 0, 0)])),
    ("POST", "layers/A/strokes", upload(1, [fill(".", 0, 0)])),
    ("POST", "layers/A/strokes", upload(0, [fill("A", 0, 0)])),
    ("POST", "layers/A/rulings", ruling(4, "A", [at(0, 0)])),
    ("PUT", "sections/A", layout(area(0, 0, 1, 1), [("A", 1)])),
    ("POST", "sections/B/copy", copying("A", area(0, 0, 1, 1))),
    ("POST", "sections/A/marks", marks([("A", 1, 1, "seat")])),
    ("PUT", "sections/A/rows/A/bag", `{"packed":{"A":1}}`),
    ("POST", "versions", approval(pictured("A").draft())),
    ("POST", "versions", restoring(1)),
  ]
}

fn start_small_mosaic(director: TestClient, name: Str) -> Reply {
  made = director.post(
    "/mosaics",
    `{"title":"A","width":1,"height":1,"background":"A","palette":{"A":{"name":"A","stock":1}}}`,
  )

  for (method, path, body) in writes(name) {
    expect director.call(method, "/mosaics/{made.text_at("id")}/{path}", body).status() < 300
  }

  made
}
