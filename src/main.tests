// Tests that find every route by themselves.
import json
import server/access_test { Customer }
import server/request_search
import server/scenarios
import ./club { at, derby, fill, marks, north, paint, ruling, shift, sign_up, upload, with_server }

fn set_up_club(name: Str) -> Customer {
  (director, artist, captain) = (sign_up(name), sign_up("{name}-art"), sign_up("{name}-cap"))
  spare = sign_up("{name}-spare")
  home = "/mosaics/{director.post("/mosaics", derby.replace("Derby", name)).text_at("id")}"
  for reply in [
    director.put("{home}/crew/{name}-art", `{"role":"artist"}`),
    director.put("{home}/crew/{name}-cap", `{"role":"captain","sections":["north"]}`),
    director.put("{home}/crew/{name}-spare", `{"role":"director"}`),
    director.put(
      "{home}/palette/G",
      json.object().put("name", "{name} green").put("stock", 2).finish(),
    ),
    artist.post("{home}/layers", `{"name":"flag"}`),
    artist.post("{home}/layers", json.object().put("name", name).finish()),
    director.patch("{home}/layers/flag", `{"position":0,"hidden":false}`),
    artist.post("{home}/layers/flag/strokes", upload(0, [
      paint("R", 0, 0),
      paint("R", 0, 1),
      shift(1, 0),
    ])),
    director.post("{home}/layers/flag/strokes", upload(0, [fill("B", 0, 0)])),
    director.post("{home}/layers/flag/rulings", ruling(3, "R", [at(1, 0)])),
    director.put("{home}/sections/north", north.replace(`"C"`, json.quote("row-of-{name}"))),
    director.put("{home}/sections/{name}", north.replace(`"C"`, json.quote("row-of-{name}"))),
    captain.post("{home}/sections/north/marks", marks([("A", 2, 2, "aisle")])),
    captain.put("{home}/sections/north/rows/A/bag", `{"packed":{"R":2}}`),
  ] {
    expect reply.status() < 300
  }

  Customer {
    people: [director, artist, captain],
    leavers: [(spare, director.new_request("DELETE", "{home}/crew/{name}-spare", ""))],
  }
}

test "each route keeps clubs apart" with scenarios {
  set_time_limit(5m)

  // Accounts don't belong to a club, so a director may appoint any member by name.
  access_test.run(with_server, set_up_club, [
    :shared_input("PUT /mosaics/:id/crew/:member", "member"),
  ])
}

test "no sequence of requests breaks a rule" (seed: request_search.Seed) with scenarios {
  set_time_limit(5m)
  request_search.run(with_server, seed, set_up_club)
}
