import tasks
import server/scenarios { Reply, TestClient, power_loss, start }
import ./club { Club, fill, north, paint, with_north }

with scenarios

fn row_a(club: Club) -> Reply { club.cy.get("{club.home}/sections/north/rows/A") }

test "a packing list follows the picture and the marks" {
  with_north(club => {
    list = "{club.home}/sections/north/packing"
    expect club.cy.get(list).json_at("needs") == `{"W":21}`

    expect club.draw(club.ann, 0, [fill("R", 0, 0), paint("B", 5, 2)]).status() == 200
    expect club.mark(club.cy, [("A", 2, 2, "unusable")]).status() == 204
    expect row_a(club).body
      == `{"name":"A","cards":[{"place":1,"color":"R"},{"place":3,"color":"B"}],"needs":{"R":1,"B":1}}`
    expect club.cy.get(list).json_at("needs") == `{"R":19,"B":1}`
    expect club.cy.get(list).json_at("rows.2") == row_a(club).body
    expect club.cy.get("{club.home}/sections/north/rows/Z").status() == 404
  })
}

fn pack_a(club: Club, by: TestClient, counts: Str) -> Int {
  by.put("{club.home}/sections/north/rows/A/bag", "\{\"packed\":{counts}}").status()
}

test "a packed bag is corrected against the row's needs now, however often they change" {
  with_north(club => {
    expect pack_a(club, club.cy, `{"W":3,"B":0}`) == 204
    expect row_a(club).json_at("bag") == `{"packed":{"W":3},"add":{},"remove":{}}`

    expect club.draw(club.ann, 0, [paint("R", 1, 2)]).status() == 200
    expect row_a(club).json_at("bag") == `{"packed":{"W":3},"add":{"R":1},"remove":{"W":1}}`

    expect club.draw(club.ann, 1, [paint("B", 1, 2)]).status() == 200
    expect club.mark(club.cy, [("A", 3, 3, "aisle")]).status() == 204
    power_loss()
    start([])
    expect row_a(club).json_at("bag") == `{"packed":{"W":3},"add":{"B":1},"remove":{"W":2}}`

    expect pack_a(club, club.cy, `{"W":1,"B":1}`) == 204
    expect row_a(club).json_at("bag") == `{"packed":{"W":1,"B":1},"add":{},"remove":{}}`
  })
}

test "a stroke that lands while a bag is being packed shows as a correction" {
  with_north(club => {
    statuses = simulate(only: [], () => tasks.map_index(3, i => match i {
      0 => pack_a(club, club.cy, `{"W":3}`)
      1 => club.draw(club.ann, 0, [fill("R", 0, 0)]).status()
      else => club.mark(club.dee, [("A", 1, 1, "unusable")]).status()
    }))

    expect statuses == [204, 200, 204]
    expect row_a(club).json_at("bag") == `{"packed":{"W":3},"add":{"R":2},"remove":{"W":3}}`
  })
}

test "only a section's captain or a director packs, and only real cards" {
  with_north(club => {
    expect pack_a(club, club.ann, `{"W":3}`) == 403
    expect club.ann.delete("{club.home}/sections/north/rows/A/bag").status() == 403
    for bad in [`{"G":1}`, `{".":1}`, `{"W":-1}`] { expect pack_a(club, club.cy, bad) == 400 }
    expect not row_a(club).contains(`"bag"`)
    expect pack_a(club, club.dee, `{}`) == 204
    expect row_a(club).json_at("bag") == `{"packed":{},"add":{"W":3},"remove":{}}`
  })
}

test "a bag outlasts a new layout, and its row can't go until it's unpacked" {
  with_north(club => {
    section = "{club.home}/sections/north"
    expect pack_a(club, club.cy, `{"W":3}`) == 204
    expect club.dee.put(section, north.replace(`"places":3`, `"places":5`)).status() == 204
    expect row_a(club).json_at("bag.add") == `{"W":2}`

    expect club.dee.put(section, north.replace(`"A"`, `"D"`)).text_at("error") == "bag_packed"
    expect club.dee.delete(section).text_at("error") == "bag_packed"
    expect club.cy.delete("{section}/rows/A/bag").status() == 204
    expect club.dee.delete(section).status() == 204
  })
}

test "a color is short by what all the sections need beyond its stock, packed or not" {
  with_north(club => {
    shortages = "{club.home}/shortages"
    expect club.dee.put("{club.home}/sections/south", north).status() == 204
    expect club.draw(club.ann, 0, [fill("R", 0, 0)]).status() == 200
    expect pack_a(club, club.cy, `{"R":9}`) == 204

    for (stock, short) in [(43, 0), (42, 0), (41, 1), (0, 42)] {
      swatch = json.object().put("name", "red").put("stock", stock).finish()
      expect club.dee.put("{club.home}/palette/R", swatch).status() == 204
      expect club.cy.get(shortages).int_at("colors.1.short") == short
    }

    expect club.cy.get(shortages).json_at("colors.0")
      == `{"color":"W","name":"white","needed":0,"stock":100,"short":0}`
  })
}
