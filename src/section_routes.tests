// Laying out, marking and removing sections. See also copies.tests and section_refusals.tests.
import tasks
import server/scenarios
import /test/bodies { area, layout }
import ./club {
  derby_area, expect_kept_for_marks, expect_unchanged, north, outcome, wide, with_marked_row,
  with_north,
}

with scenarios

test "a director lays out a section, and removes it" {
  with_north(club => {
    expect club.seating("north") == "C oooooooooooo, B oooooo, A ooo"
    expect club.ann.get("{club.home}/sections/north").body == club.get("sections/north").body
    expect club.lay_out(club.cy, "north", north).status() == 403
    twice = layout(derby_area, [("C", 12), ("B", 6), ("B", 3)])
    expect outcome(club.lay_out(club.dee, "south", twice)) == "400 duplicate_row"
    empty = layout(derby_area, [("C", 0), ("B", 6), ("A", 3)])
    expect club.lay_out(club.dee, "south", empty).status() == 400

    expect club.lay_out(club.dee, "south", north).status() == 204
    expect club.cy.delete("{club.home}/sections/north").status() == 403
    expect club.dee.delete("{club.home}/sections/north").status() == 204
    listed = club.get("sections")
    expect listed.int_at("sections.size") == 1 and listed.text_at("sections.0.name") == "south"
  })
}

test "a captain marks their own section, and no other" {
  with_north(club => {
    expect club.mark(club.cy, "north", [
      ("C", 5, 6, "aisle"),
      ("A", 3, 3, "unusable"),
      ("C", 6, 6, "seat"),
    ]).status() == 204
    expect club.seating("north") == "C oooo_ooooooo, B oooooo, A oox"

    expect club.mark(club.ann, "north", [("A", 1, 1, "aisle")]).status() == 403
    expect club.lay_out(club.dee, "south", north).status() == 204
    expect club.mark(club.cy, "south", [("A", 1, 1, "aisle")]).status() == 403
  })
}

test "if one mark is outside its row, none is made" {
  with_north(club => {
    for (row, first, last) in [("A", 0, 1), ("A", 3, 4), ("A", 2, 1), ("Z", 1, 1)] {
      ranges: List<(Text, Int, Int, Text)> = [("B", 1, 1, "aisle"), (row, first, last, "aisle")]
      expect club.mark(club.cy, "north", ranges).status() == 400
    }

    expect club.seating("north") == "C oooooooooooo, B oooooo, A ooo"
  })
}

test "marks that are made at once all stay, even if the section is laid out again" {
  with_north(club => {
    statuses = simulate(only: [], () => tasks.map_index(3, i => match i {
      0 => club.mark(club.cy, "north", [("A", 1, 1, "aisle")]).status()
      1 => club.mark(club.dee, "north", [("A", 3, 3, "unusable"), ("C", 2, 2, "aisle")]).status()
      else =>
        club.lay_out(club.dee, "north", layout(derby_area, [("C", 2), ("B", 6), ("A", 4)])).status()
    }))

    expect statuses == [204, 204, 204] and club.seating("north") == "C o_, B oooooo, A _oxo"
  })
}

test "a slip in a layout doesn't wipe a captain's marks" {
  with_marked_row(club => {
    slip = layout(area(0, 0, 6, 2), [("A", 2), ("B", 12)])
    expect_kept_for_marks(club.lay_out(club.dee, "north", slip), "A")
    expect_unchanged(club)
  })
}

test "plain seats, and an unpacked row of them, go with no drop_marks" {
  with_marked_row(club => {
    expect club.lay_out(club.dee, "north", layout(wide, [("A", 11), ("B", 14)])).status() == 204
    expect club.seating("north") == "A oooo_ooooxx, B oooooooooooooo"
    expect club.bag("north", "A") == `{"packed":{"W":9},"add":{},"remove":{"W":1}}`

    shorter = layout(wide, [("A", 10), ("B", 14)])
    expect_kept_for_marks(club.lay_out(club.dee, "north", shorter), "A")
    expect club.lay_out(club.dee, "north", layout(wide, [("A", 11)])).status() == 204
    expect club.seating("north") == "A oooo_ooooxx"
  })
}

test "a marked row is only left out with drop_marks" {
  with_marked_row(club => {
    expect club.unpack(club.cy, "north", "A").status() == 204
    renamed: List<(Text, Int)> = [("a", 12), ("B", 12)]
    expect_kept_for_marks(club.lay_out(club.dee, "north", layout(wide, renamed)), "A")
    expect club.lay_out(club.dee, "north", layout(wide, renamed, drop_marks: true)).status() == 204
    expect club.seating("north") == "a oooooooooooo, B oooooooooooo"
  })
}

test "drop_marks loses the marks that are cut off, for good, and no others" {
  with_marked_row(club => {
    shorter = layout(wide, [("A", 6), ("B", 12)], drop_marks: true)
    expect club.lay_out(club.dee, "north", shorter).status() == 204
    expect club.seating("north") == "A oooo_o, B oooooooooooo"

    expect club.lay_out(club.dee, "north", layout(wide, [("A", 12), ("B", 12)])).status() == 204
    expect club.seating("north") == "A oooo_ooooooo, B oooooooooooo"
    expect club.bag("north", "A") == `{"packed":{"W":9},"add":{"W":2},"remove":{}}`
  })
}

test "drop_marks doesn't remove a packed row, or let a captain lay out" {
  with_marked_row(club => {
    for body in [layout(wide, [("B", 12)], drop_marks: true), layout(wide, [("B", 12)])] {
      expect outcome(club.lay_out(club.dee, "north", body)) == "409 bag_packed"
    }

    shorter = layout(wide, [("A", 6), ("B", 12)], drop_marks: true)
    expect club.lay_out(club.cy, "north", shorter).status() == 403
    expect_unchanged(club)
  })
}

test "the refusal names the first row in the section's order, unless a later one's bag would go" {
  with_marked_row(club => {
    expect club.mark(club.cy, "north", [("B", 12, 12, "aisle")]).status() == 204
    expect club.lay_out(club.dee, "north", layout(wide, [("B", 12), ("A", 12)])).status() == 204
    expect_kept_for_marks(club.lay_out(club.dee, "north", layout(wide, [("A", 2), ("B", 2)])), "B")
    expect outcome(club.lay_out(club.dee, "north", layout(wide, [("B", 2)]))) == "409 bag_packed"
  })
}

test "if a mark races with a layout that cuts off its place, just one is accepted" {
  with_marked_row(club => {
    statuses = simulate(only: [], () => tasks.map_index(2, i => match i {
      0 => club.mark(club.cy, "north", [("B", 3, 3, "aisle")]).status()
      else => club.lay_out(club.dee, "north", layout(wide, [("A", 12), ("B", 2)])).status()
    }))

    expect if statuses[0] == 204 {
      statuses[1] == 409 and club.seating("north") == "A oooo_ooooxxo, B oo_ooooooooo"
    } else {
      statuses == [400, 204] and club.seating("north") == "A oooo_ooooxxo, B oo"
    }
  })
}
