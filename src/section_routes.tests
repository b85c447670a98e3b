import tasks
import server/scenarios { Reply, TestClient }
import /test/bodies { area, copying, layout, new_mosaic, numbered_rows }
import ./club { Club, derby_area, expect_kept_for_marks, north, outcome, with_club, with_north }

with scenarios

test "a director lays out a section inside the grid, and removes it" {
  with_north(club => {
    expect club.seating("north") == "C oooooooooooo, B oooooo, A ooo"
    expect club.ann.get("{club.home}/sections/north").body == club.get("sections/north").body
    expect club.lay_out(club.cy, "north", north).status() == 403
    expect club.lay_out(club.dee, "south", layout(area(1, 0, 6, 3), [("A", 3)])).text_at("error")
      == "off_grid"
    expect club.lay_out(club.dee, "south", layout(area(0, 1, 6, 3), [("A", 3)])).text_at("error")
      == "off_grid"
    expect club.lay_out(club.dee, "south", layout(derby_area, [("C", 12), ("B", 6), ("B", 3)]))
        .text_at("error")
      == "duplicate_row"
    expect club.lay_out(club.dee, "south", layout(derby_area, [("C", 0), ("B", 6), ("A", 3)]))
        .status()
      == 400

    expect club.lay_out(club.dee, "south", north).status() == 204
    expect club.cy.delete("{club.home}/sections/north").status() == 403
    expect club.dee.delete("{club.home}/sections/north").status() == 204
    listed = club.get("sections")
    expect listed.int_at("sections.size") == 1 and listed.text_at("sections.0.name") == "south"
  })
}

test "a captain marks their own section, and no other" {
  with_north(club => {
    expect club.mark(club.cy, "north", [
      ("C", 5, 6, "aisle"),
      ("A", 3, 3, "unusable"),
      ("C", 6, 6, "seat"),
    ]).status() == 204
    expect club.seating("north") == "C oooo_ooooooo, B oooooo, A oox"

    expect club.mark(club.ann, "north", [("A", 1, 1, "aisle")]).status() == 403
    expect club.lay_out(club.dee, "south", north).status() == 204
    expect club.mark(club.cy, "south", [("A", 1, 1, "aisle")]).status() == 403
  })
}

test "if one mark is outside its row, none is made" {
  with_north(club => {
    for (row, first, last) in [("A", 0, 1), ("A", 3, 4), ("A", 2, 1), ("Z", 1, 1)] {
      expect club.mark(club.cy, "north", [("B", 1, 1, "aisle"), (row, first, last, "aisle")])
          .status()
        == 400
    }

    expect club.seating("north") == "C oooooooooooo, B oooooo, A ooo"
  })
}

test "marks that are made at once all stay, even if the section is laid out again" {
  with_north(club => {
    statuses = simulate(only: [], () => tasks.map_index(3, i => match i {
      0 => club.mark(club.cy, "north", [("A", 1, 1, "aisle")]).status()
      1 => club.mark(club.dee, "north", [("A", 3, 3, "unusable"), ("C", 2, 2, "aisle")]).status()
      else =>
        club.lay_out(club.dee, "north", layout(derby_area, [("C", 2), ("B", 6), ("A", 4)])).status()
    }))

    expect statuses == [204, 204, 204] and club.seating("north") == "C o_, B oooooo, A _oxo"
  })
}

// The whole grid of `with_marked_row`.
const wide = area(0, 0, 12, 2)

// Row A of "north" is marked and packed, and row B is neither.
fn with_marked_row(scene: fn(Club)) {
  with_club(grid: new_mosaic(12, 2), club => {
    for reply in [
      club.lay_out(club.dee, "north", layout(wide, [("A", 12), ("B", 12)])),
      club.mark(club.cy, "north", [("A", 5, 5, "aisle"), ("A", 10, 11, "unusable")]),
      club.pack(club.cy, "north", "A", `{"W":9}`),
    ] {
      expect reply.status() == 204
    }

    scene(club)
  })
}

fn expect_unchanged(club: Club) {
  expect club.get("sections/north").int_at("area.width") == 12
  expect club.seating("north") == "A oooo_ooooxxo, B oooooooooooo"
  expect club.bag("north", "A") == `{"packed":{"W":9},"add":{},"remove":{}}`
}

test "a slip in a layout doesn't wipe a captain's marks" {
  with_marked_row(club => {
    expect_kept_for_marks(
      club.lay_out(club.dee, "north", layout(area(0, 0, 6, 2), [("A", 2), ("B", 12)])),
      "A",
    )
    expect_unchanged(club)
  })
}

test "plain seats, and an unpacked row of them, go with no drop_marks" {
  with_marked_row(club => {
    expect club.lay_out(club.dee, "north", layout(wide, [("A", 11), ("B", 14)])).status() == 204
    expect club.seating("north") == "A oooo_ooooxx, B oooooooooooooo"
    expect club.bag("north", "A") == `{"packed":{"W":9},"add":{},"remove":{"W":1}}`

    expect_kept_for_marks(
      club.lay_out(club.dee, "north", layout(wide, [("A", 10), ("B", 14)])),
      "A",
    )
    expect club.lay_out(club.dee, "north", layout(wide, [("A", 11)])).status() == 204
    expect club.seating("north") == "A oooo_ooooxx"
  })
}

test "a marked row is only left out with drop_marks" {
  with_marked_row(club => {
    expect club.unpack(club.cy, "north", "A").status() == 204
    renamed: List<(Text, Int)> = [("a", 12), ("B", 12)]
    expect_kept_for_marks(club.lay_out(club.dee, "north", layout(wide, renamed)), "A")
    expect club.lay_out(club.dee, "north", layout(wide, renamed, drop_marks: true)).status() == 204
    expect club.seating("north") == "a oooooooooooo, B oooooooooooo"
  })
}

test "drop_marks loses the marks that are cut off, for good, and no others" {
  with_marked_row(club => {
    expect club.lay_out(club.dee, "north", layout(wide, [("A", 6), ("B", 12)], drop_marks: true))
        .status()
      == 204
    expect club.seating("north") == "A oooo_o, B oooooooooooo"

    expect club.lay_out(club.dee, "north", layout(wide, [("A", 12), ("B", 12)])).status() == 204
    expect club.seating("north") == "A oooo_ooooooo, B oooooooooooo"
    expect club.bag("north", "A") == `{"packed":{"W":9},"add":{"W":2},"remove":{}}`
  })
}

test "drop_marks doesn't remove a packed row, or let a captain lay out" {
  with_marked_row(club => {
    for body in [layout(wide, [("B", 12)], drop_marks: true), layout(wide, [("B", 12)])] {
      reply = club.lay_out(club.dee, "north", body)
      expect outcome(reply) == "409 bag_packed"
    }

    expect club.lay_out(club.cy, "north", layout(wide, [("A", 6), ("B", 12)], drop_marks: true))
        .status()
      == 403
    expect_unchanged(club)
  })
}

test "the refusal names the first row in the section's order, unless a later one's bag would go" {
  with_marked_row(club => {
    expect club.mark(club.cy, "north", [("B", 12, 12, "aisle")]).status() == 204
    expect club.lay_out(club.dee, "north", layout(wide, [("B", 12), ("A", 12)])).status() == 204
    expect_kept_for_marks(club.lay_out(club.dee, "north", layout(wide, [("A", 2), ("B", 2)])), "B")
    expect club.lay_out(club.dee, "north", layout(wide, [("B", 2)])).text_at("error")
      == "bag_packed"
  })
}

test "if a mark races with a layout that cuts off its place, just one is accepted" {
  with_marked_row(club => {
    statuses = simulate(only: [], () => tasks.map_index(2, i => match i {
      0 => club.mark(club.cy, "north", [("B", 3, 3, "aisle")]).status()
      else => club.lay_out(club.dee, "north", layout(wide, [("A", 12), ("B", 2)])).status()
    }))

    expect if statuses[0] == 204 {
      statuses[1] == 409 and club.seating("north") == "A oooo_ooooxxo, B oo_ooooooooo"
    } else {
      statuses == [400, 204] and club.seating("north") == "A oooo_ooooxxo, B oo"
    }
  })
}

test "a layout counts toward the quota in place of the section that it replaces" {
  with_marked_row(club => {
    for name in ["east", "west", "west"] {
      expect club.lay_out(club.dee, name, layout(wide, numbered_rows(200, 1_000))).status() == 204
    }

    expect club.lay_out(club.dee, "south", layout(wide, numbered_rows(100, 1_000))).text_at("error")
      == "too_many_seats"
    expect club.get("sections/south").status() == 404
  })
}

// Lays out "south" afresh, with a character for each place, as in "oo_x".
fn Club.build_south(self, rows: [(Text, Text)]) {
  sizes = rows.map(((name, places)) => (name, Int(places.size)))
  expect @lay_out(@dee, "south", layout(wide, sizes, drop_marks: true)).status() == 204

  var ranges = List<(Text, Int, Int, Text)>()
  for (name, places) in rows {
    for at, symbol in places.bytes { ranges.push((name, at + 1, at + 1, kind_of(symbol))) }
  }

  expect @mark(@dee, "south", ranges).status() == 204
}

table kind_of(symbol: u8) -> Str {
  '_'  => "aisle"
  'x'  => "unusable"
  else => "seat"
}

// Copies "south" over "north", and halves its area.
fn Club.copy_south(self, mirror: Bool? = none) -> Reply {
  @copy_to(@dee, "north", copying("south", area(0, 0, 6, 2), mirror))
}

test "a section that's copied over keeps its own bags, and gets none of the source's" {
  with_marked_row(club => {
    club.build_south([("C", "o_"), ("A", "xooo_ooooxx")])
    for row in ["C", "A"] {
      expect club.pack(club.dee, "south", row, `{"R":1}`).status() == 204
    }

    expect club.copy_south().status() == 204
    expect club.seating("north") == "C o_, A xooo_ooooxx"
    expect club.bag("north", "A") == `{"packed":{"W":9},"add":{},"remove":{"W":2}}`
    expect not club.row("north", "C").contains(`"bag"`)
  })
}

test "a copy doesn't clear a mark, change its kind or cut it off" {
  with_marked_row(club => {
    for places in ["oooooooooxxo", "ooooxooooxxo", "oooo_oooo_xo", "oooo_oooox"] {
      club.build_south([("A", places)])
      expect_kept_for_marks(club.copy_south(), "A")
      expect_unchanged(club)
    }

    expect club.mark(club.dee, "north", [("A", 11, 11, "seat")]).status() == 204
    expect club.copy_south().status() == 204 and club.seating("north") == "A oooo_oooox"
  })
}

test "a copy doesn't leave out a row that's packed or marked" {
  with_marked_row(club => {
    club.build_south([("a", "oooo_ooooxxo")])
    refused = club.copy_south()
    expect outcome(refused) == "409 bag_packed"
    expect_unchanged(club)

    expect club.unpack(club.cy, "north", "A").status() == 204
    expect_kept_for_marks(club.copy_south(), "A")
  })
}

test "the marks are compared after the source is mirrored" {
  with_marked_row(club => {
    club.build_south([("A", "oxxoooo_ooo_")])
    expect_kept_for_marks(club.copy_south(), "A")
    expect club.copy_south(mirror: true).status() == 204
    expect club.seating("north") == "A _ooo_ooooxxo"

    club.build_south([("A", "_ooo_ooooxxo")])
    expect_kept_for_marks(club.copy_south(mirror: true), "A")
  })
}

test "a mark and a bag that race with a copy both stay" {
  with_marked_row(club => {
    club.build_south([("A", "oooo_ooooxxo"), ("B", "xoo")])
    statuses = simulate(only: [], () => tasks.map_index(3, i => match i {
      0 => club.mark(club.cy, "north", [("B", 3, 3, "aisle")]).status()
      1 => club.pack(club.cy, "north", "A", `{"W":8}`).status()
      else => club.copy_south().status()
    }))

    expect club.bag("north", "A") == `{"packed":{"W":8},"add":{"W":1},"remove":{}}`
    expect if statuses == [204, 204, 204] {
      club.seating("north") == "A oooo_ooooxxo, B xo_"
    } else {
      statuses == [204, 204, 409] and club.seating("north") == "A oooo_ooooxxo, B oo_ooooooooo"
    }
  })
}
