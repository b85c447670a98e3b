import server/scenarios
import ./club { Club, north, paint, with_flag, with_north }

with scenarios

fn pack(club: Club, section: Str, row: Str, counts: Str) {
  path = "{club.home}/sections/{section}/rows/{row}/bag"
  expect club.dee.put(path, "\{\"packed\":{counts}}").status() == 204
}

test "a mosaic with no seats has nothing to do" {
  with_flag(club => {
    expect club.cy.get("{club.home}/work").body
      == `{"version":0,"rows":[],"totals":{"unpacked":0,"wrong":0,"ready":0,"add":{},"remove":{}}}`
  })
}

test "the rows that aren't ready go by section, and their corrections don't cancel" {
  with_north(club => {
    expect club.dee.put("{club.home}/sections/east", north).status() == 204
    expect club.draw(club.ann, 0, [paint("R", 1, 2)]).status() == 200
    expect club.mark(club.cy, [("B", 1, 6, "aisle")]).status() == 204
    pack(club, "north", "C", `{"W":11,"R":1}`)
    pack(club, "north", "A", `{"W":3}`)
    pack(club, "east", "C", `{"W":12,"B":0}`)
    pack(club, "east", "A", `{}`)

    shown = club.cy.get("{club.home}/work")
    expect shown.json_at("totals")
      == `{"unpacked":1,"wrong":3,"ready":2,"add":{"R":2,"W":3},"remove":{"R":1,"W":1}}`
    expect shown.json_at("rows.0") == `{"section":"east","row":"B","needs":{"W":6}}`
    expect shown.json_at("rows.2")
      == `{"section":"north","row":"C","needs":{"W":12},`
        + `"bag":{"packed":{"W":11,"R":1},"add":{"W":1},"remove":{"R":1}}}`
    expect List.filled_by(shown.int_at("rows.size"), i => shown.text_at("rows.{i}.row"))
      == ["B", "A", "C", "A"]
  })
}
