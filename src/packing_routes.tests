import tasks
import server/scenarios { Reply, TestClient, power_loss, start }
import /test/bodies { at, fill, layout, packed, paint, restoring, ruling, shift, swatch }
import ./club { Club, derby_area, north, with_north, with_version }

with scenarios

fn row_a(club: Club) -> Reply { club.cy.get("{club.home}/sections/north/rows/A") }

test "a packing list follows the picture and the marks" {
  with_north(club => {
    list = "{club.home}/sections/north/packing"
    expect club.cy.get(list).json_at("needs") == `{"W":21}`

    expect club.draw(club.ann, 0, [fill("R", 0, 0), paint("B", 5, 2)]).status() == 200
    expect club.mark(club.cy, [("A", 2, 2, "unusable")]).status() == 204
    expect row_a(club).body
      == `{"version":0,"name":"A","cards":[{"place":1,"color":"R"},{"place":3,"color":"B"}],`
        + `"needs":{"R":1,"B":1}}`
    expect club.cy.get(list).json_at("needs") == `{"R":19,"B":1}`
    expect with_version(0, club.cy.get(list).json_at("rows.2")) == row_a(club).body
    expect club.cy.get("{club.home}/sections/north/rows/Z").status() == 404
  })
}

fn pack_a(club: Club, by: TestClient, counts: Str) -> Int {
  by.put("{club.home}/sections/north/rows/A/bag", packed(counts)).status()
}

test "a packed bag is corrected against the row's needs now, however often they change" {
  with_north(club => {
    expect pack_a(club, club.cy, `{"W":3,"B":0}`) == 204
    expect row_a(club).json_at("bag") == `{"packed":{"W":3},"add":{},"remove":{}}`

    expect club.draw(club.ann, 0, [paint("R", 1, 2)]).status() == 200
    expect row_a(club).json_at("bag") == `{"packed":{"W":3},"add":{"R":1},"remove":{"W":1}}`

    expect club.draw(club.ann, 1, [paint("B", 1, 2)]).status() == 200
    expect club.mark(club.cy, [("A", 3, 3, "aisle")]).status() == 204
    power_loss()
    start([])
    expect row_a(club).json_at("bag") == `{"packed":{"W":3},"add":{"B":1},"remove":{"W":2}}`

    expect pack_a(club, club.cy, `{"W":1,"B":1}`) == 204
    expect row_a(club).json_at("bag") == `{"packed":{"W":1,"B":1},"add":{},"remove":{}}`
  })
}

test "a stroke that lands while a bag is being packed shows as a correction" {
  with_north(club => {
    statuses = simulate(only: [], () => tasks.map_index(3, i => match i {
      0 => pack_a(club, club.cy, `{"W":3}`)
      1 => club.draw(club.ann, 0, [fill("R", 0, 0)]).status()
      else => club.mark(club.dee, [("A", 1, 1, "unusable")]).status()
    }))

    expect statuses == [204, 200, 204]
    expect row_a(club).json_at("bag") == `{"packed":{"W":3},"add":{"R":2},"remove":{"W":3}}`
  })
}

test "only a section's captain or a director packs, and only real cards" {
  with_north(club => {
    expect pack_a(club, club.ann, `{"W":3}`) == 403
    expect club.ann.delete("{club.home}/sections/north/rows/A/bag").status() == 403
    for bad in [`{"G":1}`, `{".":1}`, `{"W":-1}`] { expect pack_a(club, club.cy, bad) == 400 }
    expect not row_a(club).contains(`"bag"`)
    expect pack_a(club, club.dee, `{}`) == 204
    expect row_a(club).json_at("bag") == `{"packed":{},"add":{"W":3},"remove":{}}`
  })
}

test "a bag outlasts a new layout, and its row can't go until it's unpacked" {
  with_north(club => {
    section = "{club.home}/sections/north"
    expect pack_a(club, club.cy, `{"W":3}`) == 204
    expect club.dee.put(section, layout(derby_area, [("C", 12), ("B", 6), ("A", 5)])).status()
      == 204
    expect row_a(club).json_at("bag.add") == `{"W":2}`

    expect club.dee.put(section, layout(derby_area, [("C", 12), ("B", 6), ("D", 3)]))
        .text_at("error")
      == "bag_packed"
    expect club.dee.delete(section).text_at("error") == "bag_packed"
    expect club.cy.delete("{section}/rows/A/bag").status() == 204
    expect club.dee.delete(section).status() == 204
  })
}

test "a color is short by what all the sections need beyond its stock, packed or not" {
  with_north(club => {
    shortages = "{club.home}/shortages"
    expect club.dee.put("{club.home}/sections/south", north).status() == 204
    expect club.draw(club.ann, 0, [fill("R", 0, 0)]).status() == 200
    expect pack_a(club, club.cy, `{"R":9}`) == 204

    for (stock, short) in [(43, 0), (42, 0), (41, 1), (0, 42)] {
      expect club.dee.put("{club.home}/palette/R", swatch("red", stock)).status() == 204
      expect club.cy.get(shortages).int_at("colors.1.short") == short
    }

    expect club.cy.get(shortages).json_at("colors.0")
      == `{"color":"W","name":"white","needed":0,"stock":100,"short":0}`
  })
}

fn all_lists(club: Club) -> List<Text> {
  paths = ["sections/north/packing", "sections/north/rows/A", "shortages"]
  paths.map(path => club.cy.get("{club.home}/{path}").body)
}

test "once there's a version, no work on the layers reaches a list until it's approved" {
  with_north(club => {
    expect club.draw(club.ann, 0, [paint("R", 1, 2)]).status() == 200
    expect pack_a(club, club.cy, `{"R":1,"W":2}`) == 204
    unapproved = all_lists(club)
    expect club.approve().status() == 201
    approved = all_lists(club)
    expect approved == unapproved.map(list => list.replace(`"version":0`, `"version":1`))
    expect approved != unapproved

    layers = "{club.home}/layers"
    for step in 0..6 {
      reply = match step {
        0 => club.draw(club.bo, 0, [fill("B", 0, 0)])
        1 => club.dee.post("{layers}/flag/rulings", ruling(3, "W", [at(1, 2)]))
        2 => club.draw(club.ann, 4, [shift(2, 0)])
        3 => club.ann.post(layers, `{"name":"crest"}`)
        4 => club.dee.patch("{layers}/flag", `{"position":1,"hidden":true}`)
        else => club.dee.patch("{layers}/flag", `{"hidden":false}`)
      }

      expect reply.status() < 300 and all_lists(club) == approved
    }

    expect club.approve().status() == 201
    expect row_a(club).json_at("bag")
      == `{"packed":{"R":1,"W":2},"add":{"B":2},"remove":{"R":1,"W":1}}`
    expect club.dee.post("{club.home}/versions", restoring(1)).status() == 201
    expect all_lists(club) == approved.map(list => list.replace(`"version":1`, `"version":3`))
  })
}
