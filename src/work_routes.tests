import tasks
import server/scenarios
import /test/bodies { approval, paint }
import ./club { north, with_flag, with_north }

with scenarios

test "a mosaic with no seats has nothing to do" {
  with_flag(club => {
    expect club.get("work").body
      == `{"version":0,"rows":[],"totals":{"unpacked":0,"wrong":0,"ready":0,"add":{},"remove":{}}}`
  })
}

test "the rows that aren't ready go by section, and their corrections don't cancel" {
  with_north(club => {
    expect club.lay_out(club.dee, "east", north).status() == 204
    expect club.draw(club.ann, 0, [paint("R", 1, 2)]).status() == 200
    expect club.mark(club.cy, "north", [("B", 1, 6, "aisle")]).status() == 204
    expect club.pack(club.dee, "north", "C", `{"W":11,"R":1}`).status() == 204
    expect club.pack(club.dee, "north", "A", `{"W":3}`).status() == 204
    expect club.pack(club.dee, "east", "C", `{"W":12,"B":0}`).status() == 204
    expect club.pack(club.dee, "east", "A", `{}`).status() == 204

    shown = club.get("work")
    expect shown.json_at("totals")
      == `{"unpacked":1,"wrong":3,"ready":2,"add":{"R":2,"W":3},"remove":{"R":1,"W":1}}`
    expect shown.json_at("rows.0") == `{"section":"east","row":"B","needs":{"W":6}}`
    expect shown.json_at("rows.2")
      == `{"section":"north","row":"C","needs":{"W":12},`
        + `"bag":{"packed":{"W":11,"R":1},"add":{"W":1},"remove":{"R":1}}}`
    expect List.filled_by(shown.int_at("rows.size"), i => shown.text_at("rows.{i}.row"))
      == ["B", "A", "C", "A"]
  })
}

test "a square that no usable seat holds up changes no row" {
  with_north(club => {
    expect club.mark(club.cy, "north", [("A", 2, 2, "unusable")]).status() == 204
    expect club.approve().status() == 201
    expect club.draw(club.ann, 0, [paint("R", 0, 2), paint("R", 3, 2)]).status() == 200
    expect club.get("changes").json_at("rows") == "[]"

    expect club.mark(club.cy, "north", [("A", 2, 2, "seat")]).status() == 204
    expect club.get("changes").json_at("rows") == `[{"section":"north","row":"A","seats":1}]`
  })
}

test "only versions that exist can be compared" {
  with_north(club => {
    for query in ["since=0", "since=1", "to=0", "to=1"] {
      expect club.get("changes?{query}").status() == 404
    }

    expect club.approve().status() == 201
    for query in ["since=0", "since=-1", "to=0", "since=1&to=2", "since=2&to=1"] {
      expect club.get("changes?{query}").status() == 404
    }

    expect club.get("changes?since=first").status() == 400
    expect club.get("changes?since=1").text_at("draft") == club.draft()
  })
}

test "whenever a stroke lands, an approval that goes through costs just what was shown" {
  with_north(club => {
    expect club.pack(club.dee, "north", "A", `{"W":3}`).status() == 204
    expect club.approve().status() == 201
    outcomes = simulate(only: [], () => tasks.map_index(2, i => {
      if i == 0 { return club.draw(club.ann, 0, [paint("R", 1, 2)]).status() }
      shown = club.dee.get("{club.home}/changes")
      status = club.approve(approval(shown.text_at("draft"))).status()
      if status == 201 {
        expect club.get("work").json_at("totals") == shown.json_at("totals")
        expect club.get("shortages").json_at("colors") == shown.json_at("colors")
      }

      status
    }))

    expect outcomes[0] == 200 and outcomes[1] is 201 | 409
    expect club.get("work").int_at("version") == if outcomes[1] == 201 { 2 } else { 1 }
  })
}
