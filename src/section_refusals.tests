// What a layout and a copy are both refused for, and in what order.
import random
import server/scenarios { Reply }
import /test/bodies { area, copying, layout, new_mosaic, numbered_rows }
import ./club { Club, outcome, wide, with_club, with_marked_row }

with scenarios

const left = area(0, 0, 4, 2)

// A mosaic of 8 by 2, with a section to copy.
fn with_west(scene: fn(Club)) {
  with_club(new_mosaic(8, 2), club => {
    expect club.lay_out(club.dee, "west", layout(left, [("B", 4), ("A", 3)])).status() == 204
    expect club.mark(club.dee, "west", [("B", 2, 2, "aisle"), ("A", 1, 1, "unusable")]).status()
      == 204
    scene(club)
  })
}

fn same_outcome(copied: Reply, laid_out: Reply) -> Text {
  expect outcome(copied) == outcome(laid_out)
  outcome(copied)
}

// Dee copies "west" to "spare", and lays that out.
fn Club.try_area(self, bounds: Str) -> Text {
  same_outcome(
    @copy_to(@dee, "spare", copying("west", bounds)),
    @lay_out(@dee, "spare", layout(bounds, [("B", 4), ("A", 3)])),
  )
}

test "an area that's off any edge of the grid gets off_grid" {
  with_west(club => {
    most = Int.max_value()
    for bounds in [
      area(1, 0, 8, 2),
      area(0, 1, 8, 2),
      area(-1, 0, 4, 2),
      area(1_000, 0, 4, 2),
      area(4, -1, 4, 2),
      area(4, 200, 4, 2),
      area(4, 0, 1_001, 2),
      area(4, 0, 4, 201),
      area(most, 0, most, 2),
    ] {
      expect club.try_area(bounds) == "400 off_grid"
    }

    expect club.try_area(area(4, 0, 0, 2)) == "400 bad_request"
    off_left = area(-1, 0, 4, 2)
    expect club.copy_to(club.ann, "spare", copying("west", off_left)).status() == 403
    expect club.copy_to(club.dee, "spare", copying("nowhere", off_left)).status() == 404
    expect club.get("sections/spare").status() == 404
  })
}

// Mostly one that suits the grid, and otherwise one near some limit.
fn any_measure(edit rng: random.Rng) -> Int {
  odd = [Int.min_value(), -1, 0, 2, 3, 7, 8, 9, 199, 200, 201, 999, 1_000, 1_001, Int.max_value()]
  if rng.below(3) > 0 { 1 } else { odd[rng.below(odd.size)] }
}

test "an area is accepted, empty or off the grid, whatever its numbers" (seed: u32) {
  with_west(club => {
    var rng = random.new(seed)
    for _ in 0..30 {
      (x, y) = (any_measure(edit rng), any_measure(edit rng))
      (width, height) = (any_measure(edit rng), any_measure(edit rng))
      is_inside = x >= 0 and y >= 0 and i128(x) + width <= 8 and i128(y) + height <= 2
      expect club.try_area(area(x, y, width, height))
        == if width < 1 or height < 1 {
          "400 bad_request"
        } else if is_inside {
          "204"
        } else {
          "400 off_grid"
        }
    }
  })
}

test "a layout counts toward the quota in place of the section that it replaces" {
  with_marked_row(club => {
    for name in ["east", "west", "west"] {
      expect club.lay_out(club.dee, name, layout(wide, numbered_rows(200, 1_000))).status() == 204
    }

    half = layout(wide, numbered_rows(100, 1_000))
    expect outcome(club.lay_out(club.dee, "south", half)) == "409 too_many_seats"
    expect club.get("sections/south").status() == 404
  })
}

test "a copy counts toward the quota in place of the section that it replaces" {
  with_club(new_mosaic(8, 2), club => {
    largest = layout(left, numbered_rows(200, 1_000))
    expect club.lay_out(club.dee, "a", largest).status() == 204
    expect club.copy_to(club.dee, "b", copying("a", left)).status() == 204

    refused = club.copy_to(club.dee, "c", copying("a", left))
    expect outcome(refused) == "409 too_many_seats"
    expect club.get("sections/c").status() == 404
    expect club.copy_to(club.dee, "b", copying("a", left)).status() == 204
  })
}

// Dee gives "east" the rows of "big", by a copy and by a layout.
fn Club.try_big(self, bounds: Str, drop_marks: Bool? = none) -> Text {
  same_outcome(
    @copy_to(@dee, "east", copying("big", bounds, drop_marks: drop_marks)),
    @lay_out(@dee, "east", layout(bounds, numbered_rows(200, 1_000), drop_marks)),
  )
}

test "the area comes first, then a packed bag, then the marks and then the quota" {
  with_club(new_mosaic(8, 2), club => {
    for name in ["big", "wide"] {
      expect club.lay_out(club.dee, name, layout(left, numbered_rows(200, 1_000))).status() == 204
    }

    expect club.lay_out(club.dee, "east", layout(left, [("A", 3)])).status() == 204
    expect club.mark(club.dee, "east", [("A", 2, 2, "aisle")]).status() == 204
    expect club.try_big(left) == "409 would_lose_marks"
    expect club.try_big(left, drop_marks: true) == "409 too_many_seats"

    expect club.pack(club.dee, "east", "A", `{"W":2}`).status() == 204
    expect club.try_big(left) == "409 bag_packed"
    expect club.try_big(left, drop_marks: true) == "409 bag_packed"
    expect club.try_big(area(5, 0, 4, 2)) == "400 off_grid"
    expect club.seating("east") == "A o_o"
  })
}
