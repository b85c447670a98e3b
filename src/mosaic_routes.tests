import server/scenarios { anonymous }
import ./club { derby, sign_up, with_club, with_server }

with scenarios

test "a member starts a mosaic" {
  with_server(() => {
    made = sign_up("dee").post("/mosaics", derby)
    expect made.status() == 201 and made.text_at("palette.R.name") == "red"
    expect anonymous().post("/mosaics", derby).status() == 401
  })
}

test "a mosaic needs a grid within the limits, and a background from its palette" {
  with_server(() => {
    dee = sign_up("dee")
    for (good, bad) in [
      (`"width":6`, `"width":0`),
      (`"width":6`, `"width":1001`),
      (`"height":3`, `"height":201`),
      (`"background":"W"`, `"background":"G"`),
      (`"R":`, `".":`),
      (`"R":`, `"red":`),
      (`"stock":100`, `"stock":-1`),
    ] {
      expect dee.post("/mosaics", derby.replace(good, bad)).status() == 400
    }
  })
}

test "only its crew sees a mosaic" {
  with_club(club => {
    expect club.cy.get(club.home).text_at("title") == "Derby"
    expect club.cy.get("/mosaics").text_at("mosaics.0.title") == "Derby"

    rival = sign_up("rival")
    expect rival.get(club.home).status() == 404
    expect rival.get("/mosaics").int_at("mosaics.size") == 0
  })
}

test "a director adds a color and restocks another" {
  with_club(club => {
    expect club.ann.put("{club.home}/palette/G", `{"name":"green","stock":7}`).status() == 403
    expect club.dee.put("{club.home}/palette/G", `{"name":"green","stock":7}`).status() == 204
    expect club.dee.put("{club.home}/palette/R", `{"name":"red","stock":0}`).status() == 204
    shown = club.ann.get(club.home)
    expect shown.int_at("palette.G.stock") == 7 and shown.int_at("palette.R.stock") == 0
  })
}

test "a member starts up to 200 mosaics, which are listed 100 at a time" {
  with_server(() => {
    eve = sign_up("eve")
    started = List.filled_by(200, _ => eve.post("/mosaics", derby).text_at("id"))
    expect eve.post("/mosaics", derby).status() == 409

    first = eve.get("/mosaics")
    second = eve.get("/mosaics?from={first.text_at("next")}")
    expect first.int_at("mosaics.size") == 100 and second.int_at("mosaics.size") == 100
    expect not second.contains(`"next"`)
    ids = [first, second].flat_map(page => List.filled_by(100, i => page.text_at("mosaics.{i}.id")))
    expect ids.sorted() == started.sorted()
  })
}
