import tasks
import server/scenarios { Reply, TestClient, power_loss, start }
import /test/bodies { at, fill, layout, paint, restoring, shift, swatch }
import ./club { Club, derby_area, north, with_north, with_version }

with scenarios

test "a packing list follows the picture and the marks" {
  with_north(club => {
    list = "sections/north/packing"
    expect club.get(list).json_at("needs") == `{"W":21}`

    expect club.draw(club.ann, 0, [fill("R", 0, 0), paint("B", 5, 2)]).status() == 200
    expect club.mark(club.cy, "north", [("A", 2, 2, "unusable")]).status() == 204
    expect club.row("north", "A").body
      == `{"version":0,"name":"A","cards":[{"place":1,"color":"R"},{"place":3,"color":"B"}],`
        + `"needs":{"R":1,"B":1}}`
    expect club.get(list).json_at("needs") == `{"R":19,"B":1}`
    expect with_version(0, club.get(list).json_at("rows.2")) == club.row("north", "A").body
    expect club.row("north", "Z").status() == 404
  })
}

test "a packed bag is corrected against the row's needs now, however often they change" {
  with_north(club => {
    expect club.pack(club.cy, "north", "A", `{"W":3,"B":0}`).status() == 204
    expect club.bag("north", "A") == `{"packed":{"W":3},"add":{},"remove":{}}`

    expect club.draw(club.ann, 0, [paint("R", 1, 2)]).status() == 200
    expect club.bag("north", "A") == `{"packed":{"W":3},"add":{"R":1},"remove":{"W":1}}`

    expect club.draw(club.ann, 1, [paint("B", 1, 2)]).status() == 200
    expect club.mark(club.cy, "north", [("A", 3, 3, "aisle")]).status() == 204
    power_loss()
    start([])
    expect club.bag("north", "A") == `{"packed":{"W":3},"add":{"B":1},"remove":{"W":2}}`

    expect club.pack(club.cy, "north", "A", `{"W":1,"B":1}`).status() == 204
    expect club.bag("north", "A") == `{"packed":{"W":1,"B":1},"add":{},"remove":{}}`
  })
}

test "a stroke that lands while a bag is being packed shows as a correction" {
  with_north(club => {
    statuses = simulate(only: [], () => tasks.map_index(3, i => match i {
      0 => club.pack(club.cy, "north", "A", `{"W":3}`).status()
      1 => club.draw(club.ann, 0, [fill("R", 0, 0)]).status()
      else => club.mark(club.dee, "north", [("A", 1, 1, "unusable")]).status()
    }))

    expect statuses == [204, 200, 204]
    expect club.bag("north", "A") == `{"packed":{"W":3},"add":{"R":2},"remove":{"W":3}}`
  })
}

test "only a section's captain or a director packs, and only real cards" {
  with_north(club => {
    expect club.pack(club.ann, "north", "A", `{"W":3}`).status() == 403
    expect club.unpack(club.ann, "north", "A").status() == 403
    for bad in [`{"G":1}`, `{".":1}`, `{"W":-1}`] {
      expect club.pack(club.cy, "north", "A", bad).status() == 400
    }

    expect not club.row("north", "A").contains(`"bag"`)
    expect club.pack(club.dee, "north", "A", `{}`).status() == 204
    expect club.bag("north", "A") == `{"packed":{},"add":{"W":3},"remove":{}}`
  })
}

test "a bag outlasts a new layout, and its row can't go until it's unpacked" {
  with_north(club => {
    section = "{club.home}/sections/north"
    expect club.pack(club.cy, "north", "A", `{"W":3}`).status() == 204
    longer = layout(derby_area, [("C", 12), ("B", 6), ("A", 5)])
    expect club.lay_out(club.dee, "north", longer).status() == 204
    expect club.row("north", "A").json_at("bag.add") == `{"W":2}`

    renamed = layout(derby_area, [("C", 12), ("B", 6), ("D", 3)])
    expect club.lay_out(club.dee, "north", renamed).text_at("error") == "bag_packed"
    expect club.dee.delete(section).text_at("error") == "bag_packed"
    expect club.unpack(club.cy, "north", "A").status() == 204
    expect club.dee.delete(section).status() == 204
  })
}

test "a color is short by what all the sections need beyond its stock, packed or not" {
  with_north(club => {
    expect club.lay_out(club.dee, "south", north).status() == 204
    expect club.draw(club.ann, 0, [fill("R", 0, 0)]).status() == 200
    expect club.pack(club.cy, "north", "A", `{"R":9}`).status() == 204

    for (stock, short) in [(43, 0), (42, 0), (41, 1), (0, 42)] {
      expect club.dee.put("{club.home}/palette/R", swatch("red", stock)).status() == 204
      expect club.get("shortages").int_at("colors.1.short") == short
    }

    expect club.get("shortages").json_at("colors.0")
      == `{"color":"W","name":"white","needed":0,"stock":100,"short":0}`
  })
}

fn all_lists(club: Club) -> List<Text> {
  paths = ["sections/north/packing", "sections/north/rows/A", "shortages"]
  paths.map(path => club.get("{path}").body)
}

test "once there's a version, no work on the layers reaches a list until it's approved" {
  with_north(club => {
    expect club.draw(club.ann, 0, [paint("R", 1, 2)]).status() == 200
    expect club.pack(club.cy, "north", "A", `{"R":1,"W":2}`).status() == 204
    unapproved = all_lists(club)
    expect club.approve().status() == 201
    approved = all_lists(club)
    expect approved == unapproved.map(list => list.replace(`"version":0`, `"version":1`))
    expect approved != unapproved

    layers = "{club.home}/layers"
    for step in 0..6 {
      reply = match step {
        0 => club.draw(club.bo, 0, [fill("B", 0, 0)])
        1 => club.rule(club.dee, 3, "W", [at(1, 2)])
        2 => club.draw(club.ann, 4, [shift(2, 0)])
        3 => club.ann.post(layers, `{"name":"crest"}`)
        4 => club.dee.patch("{layers}/flag", `{"position":1,"hidden":true}`)
        else => club.dee.patch("{layers}/flag", `{"hidden":false}`)
      }

      expect reply.status() < 300 and all_lists(club) == approved
    }

    expect club.approve().status() == 201
    expect club.bag("north", "A") == `{"packed":{"R":1,"W":2},"add":{"B":2},"remove":{"R":1,"W":1}}`
    expect club.approve(restoring(1)).status() == 201
    expect all_lists(club) == approved.map(list => list.replace(`"version":1`, `"version":3`))
  })
}
