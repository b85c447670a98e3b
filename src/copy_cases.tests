// The worked cases for copying a section's seating. Each goes on from the one before.
import random
import server/scenarios { kill, start }
import /test/bodies { area, copying, layout, new_mosaic, numbered_rows, paint }
import ./club { Club, expect_kept_for_marks, outcome, red, sign_up, with_club, with_flag }

with scenarios

const grid = new_mosaic(8, 2, white: 50, red: 5)

const left = area(0, 0, 4, 2)
const right = area(4, 0, 4, 2)
const whole = area(0, 0, 8, 2)

// Cy is the captain of "west" and "spare", and has marked "west" and packed its row B.
fn with_packed_west(scene: fn(Club)) {
  with_flag(grid, ["west", "spare"], club => {
    reds = [(0, 0), (1, 0), (5, 0), (0, 1), (3, 1), (6, 1), (7, 1)]
    for reply in [
      club.draw(club.ann, 0, reds.map(((x, y)) => paint("R", x, y))),
      club.lay_out(club.dee, "west", layout(left, [("B", 4), ("A", 3)])),
      club.mark(club.cy, "west", [("B", 2, 2, "aisle"), ("A", 3, 3, "unusable")]),
      club.pack(club.cy, "west", "B", `{"R":1,"W":2}`),
    ] {
      expect reply.status() < 300
    }

    expect club.lines("picture") == "RRWWWRWW RWWRWWRR"
    scene(club)
  })
}

fn Club.lists(self, names: [Str]) -> List<(Text, Text)> {
  names.map(name => (@get("sections/{name}").body, @get("sections/{name}/packing").body))
}

fn plain_copy(club: Club) {
  before = club.lists(["west"])
  expect club.copy_to(club.dee, "east", copying("west", right)).status() == 204
  expect club.seating("east") == "B o_oo, A oox"
  expect club.cards("east", "B") == "W1 W3 W4" and club.cards("east", "A") == "W1 R2"
  expect not club.get("sections/east/packing").contains(`"bag"`)
  expect club.lists(["west"]) == before
  expect club.get("work").json_at("totals")
    == `{"unpacked":3,"wrong":0,"ready":1,"add":{},"remove":{}}`
}

fn mirror_image(club: Club) {
  expect club.copy_to(club.dee, "corner", copying("west", right, mirror: true)).status() == 204
  expect club.seating("corner") == "B oo_o, A xoo"
  expect club.cards("corner", "B") == "W1 R2 W4" and club.cards("corner", "A") == "R2 R3"
  expect red(club.get("shortages")) == (6, 1)
}

fn copy_over_a_layout(club: Club) {
  expect club.lay_out(club.dee, "upper", layout(left, [("A", 6), ("Z", 2)])).status() == 204
  expect club.copy_to(club.dee, "upper", copying("corner", whole, mirror: true)).status() == 204
  expect club.get("sections/upper").json_at("area") == whole
  expect club.seating("upper") == "B o_oo, A oox"
  expect club.row("upper", "Z").status() == 404
  expect club.cards("upper", "B") == "R1 R3 W4" and club.cards("upper", "A") == "W1 W2"
  expect red(club.get("shortages")) == (8, 3)
}

fn later_marks(club: Club) {
  before = club.lists(["corner", "upper"])
  expect club.mark(club.cy, "west", [("B", 1, 1, "unusable")]).status() == 204
  expect club.mark(club.dee, "east", [("A", 1, 1, "aisle")]).status() == 204
  expect club.seating("west") == "B x_oo, A oox" and club.seating("east") == "B o_oo, A _ox"
  expect club.lists(["corner", "upper"]) == before
}

fn refusals(club: Club) {
  body = copying("west", left)
  for by in [club.ann, club.cy] { expect club.copy_to(by, "spare", body).status() == 403 }
  expect club.copy_to(sign_up("eve"), "spare", body).status() == 404
  expect club.copy_to(club.dee, "spare", copying("nowhere", left)).status() == 404
  expect club.copy_to(club.dee, "spare", `{"from":"west"}`).status() == 400

  off_grid = club.copy_to(club.dee, "spare", copying("west", area(5, 0, 4, 2)))
  expect outcome(off_grid) == "400 off_grid"
  for name in ["spare", "west"] {
    to_itself = club.copy_to(club.dee, name, copying(name, left))
    expect outcome(to_itself) == "400 same_section"
  }

  expect club.get("sections/spare").status() == 404
}

fn copy_after_approval(club: Club) {
  expect club.approve().int_at("number") == 1
  club.set_hidden(true)
  expect club.copy_to(club.dee, "spare", copying("corner", left)).status() == 204
  expect club.get("sections/spare/packing").int_at("version") == 1
  expect club.cards("spare", "B") == "R1 R2 W4" and club.cards("spare", "A") == "W2 R3"
  expect club.get("changes")
    .json_at("rows")
    .contains(`{"section":"spare","row":"B","seats":2},{"section":"spare","row":"A","seats":1}`)

  names = ["west", "east", "corner", "upper", "spare"]
  before = club.lists(names)
  kill()
  start([])
  expect club.lists(names) == before
}

test "a director gets one section right, and copies it to the rest" {
  with_packed_west(club => {
    plain_copy(club)
    mirror_image(club)
    copy_over_a_layout(club)
    later_marks(club)
    refusals(club)
    copy_after_approval(club)
  })
}

test "a copy counts toward the quota in place of the section that it replaces" {
  with_club(grid, club => {
    largest = layout(left, numbered_rows(200, 1_000))
    expect club.lay_out(club.dee, "a", largest).status() == 204
    expect club.copy_to(club.dee, "b", copying("a", left)).status() == 204

    refused = club.copy_to(club.dee, "c", copying("a", left))
    expect outcome(refused) == "409 too_many_seats"
    expect club.get("sections/c").status() == 404
    expect club.copy_to(club.dee, "b", copying("a", left)).status() == 204
  })
}

// A blank mosaic, in which "west" is marked, and Cy is the captain of "east" instead.
fn with_marked_west(scene: fn(Club)) {
  with_club(grid, ["east"], club => {
    for reply in [
      club.lay_out(club.dee, "west", layout(right, [("B", 4), ("A", 3)])),
      club.mark(club.dee, "west", [("B", 2, 2, "aisle"), ("A", 1, 1, "unusable")]),
    ] {
      expect reply.status() == 204
    }

    scene(club)
  })
}

fn copy_over_a_seat_mark(club: Club) {
  body = copying("west", right)
  expect club.copy_to(club.dee, "east", body).status() == 204
  expect club.mark(club.cy, "east", [("A", 1, 1, "seat")]).status() == 204
  expect club.pack(club.cy, "east", "A", `{"W":3}`).status() == 204

  expect_kept_for_marks(club.copy_to(club.dee, "east", body), "A")
  expect_kept_for_marks(
    club.copy_to(club.dee, "east", copying("west", right, drop_marks: false)),
    "A",
  )
  kill()
  start([])
  expect_kept_for_marks(club.copy_to(club.dee, "east", body), "A")
  expect club.seating("east") == "B o_oo, A ooo"
  expect club.bag("east", "A") == `{"packed":{"W":3},"add":{},"remove":{}}`
}

fn copy_with_drop_marks(club: Club) {
  bag = `{"packed":{"W":3},"add":{},"remove":{"W":1}}`
  expect club.copy_to(club.dee, "east", copying("west", right, drop_marks: true)).status() == 204
  expect club.seating("east") == "B o_oo, A xoo"
  expect club.bag("east", "A") == bag

  expect_kept_for_marks(club.copy_to(club.dee, "east", copying("west", right, mirror: true)), "B")
  expect club.copy_to(club.dee, "east", copying("west", right, mirror: true, drop_marks: true))
      .status()
    == 204
  expect club.seating("east") == "B oo_o, A oox"
  expect club.bag("east", "A") == bag

  before = club.lists(["east"])
  expect club.lay_out(club.dee, "small", layout(right, [("B", 4)])).status() == 204
  refused = club.copy_to(club.dee, "east", copying("small", right, drop_marks: true))
  expect outcome(refused) == "409 bag_packed"
  expect club.lists(["east"]) == before
}

fn lasting_seat_marks(club: Club) {
  body = copying("west", right)
  expect club.lay_out(club.dee, "far", layout(right, [("B", 4), ("A", 3)])).status() == 204
  expect club.mark(club.dee, "west", [("A", 2, 2, "seat")]).status() == 204
  expect club.copy_to(club.dee, "far", body).status() == 204

  expect club.mark(club.dee, "far", [("B", 4, 4, "seat")]).status() == 204
  expect club.mark(club.dee, "west", [("A", 2, 2, "unusable")]).status() == 204
  expect club.copy_to(club.dee, "far", body).status() == 204
    and club.seating("far") == "B o_oo, A xxo"

  expect club.mark(club.dee, "west", [("B", 4, 4, "aisle")]).status() == 204
  expect_kept_for_marks(club.copy_to(club.dee, "far", body), "B")
  expect club.lay_out(club.dee, "far", layout(right, [("B", 3), ("A", 3)])).status() == 204
  expect club.copy_to(club.dee, "far", body).status() == 204
    and club.seating("far") == "B o_o_, A xxo"
}

test "a copy doesn't undo a captain's word that a place is a seat" {
  with_marked_west(club => {
    copy_over_a_seat_mark(club)
    copy_with_drop_marks(club)
    lasting_seat_marks(club)
  })
}

test "a seat mark outlasts layouts and copies that leave it a seat, even with drop_marks" {
  with_marked_west(club => {
    body = copying("west", right)
    expect club.copy_to(club.dee, "east", body).status() == 204
    expect club.mark(club.cy, "east", [("A", 2, 2, "seat")]).status() == 204
    reordered = layout(right, [("A", 2), ("B", 5)], drop_marks: true)
    expect club.lay_out(club.dee, "east", reordered).status() == 204
    expect club.copy_to(club.dee, "east", copying("west", right, mirror: true, drop_marks: true))
        .status()
      == 204

    expect club.mark(club.dee, "west", [("A", 2, 2, "aisle")]).status() == 204
    expect_kept_for_marks(club.copy_to(club.dee, "east", copying("west", right, mirror: true)), "A")
  })
}

// Dee copies "west" to "spare", and lays that out. Returns the status and error that both got.
fn Club.try_area(self, bounds: Str) -> Text {
  replies = [
    @copy_to(@dee, "spare", copying("west", bounds)),
    @lay_out(@dee, "spare", layout(bounds, [("B", 4), ("A", 3)])),
  ]

  answers = replies.map(outcome)
  expect answers[0] == answers[1]
  answers[0]
}

test "an area that's off any edge of the grid gets off_grid" {
  with_marked_west(club => {
    most = Int.max_value()
    for bounds in [
      area(-1, 0, 4, 2),
      area(1_000, 0, 4, 2),
      area(4, -1, 4, 2),
      area(4, 200, 4, 2),
      area(4, 0, 1_001, 2),
      area(4, 0, 4, 201),
      area(most, 0, most, 2),
    ] {
      expect club.try_area(bounds) == "400 off_grid"
    }

    expect club.try_area(area(4, 0, 0, 2)) == "400 bad_request"
    off_left = area(-1, 0, 4, 2)
    expect club.copy_to(club.ann, "spare", copying("west", off_left)).status() == 403
    expect club.copy_to(club.dee, "spare", copying("nowhere", off_left)).status() == 404
    expect club.get("sections/spare").status() == 404
  })
}

// Mostly one that suits the grid, and otherwise one near some limit.
fn any_measure(edit rng: random.Rng) -> Int {
  odd = [Int.min_value(), -1, 0, 2, 3, 7, 8, 9, 199, 200, 201, 999, 1_000, 1_001, Int.max_value()]
  if rng.below(3) > 0 { 1 } else { odd[rng.below(odd.size)] }
}

test "an area is accepted, empty or off the grid, whatever its numbers" (seed: u32) {
  with_marked_west(club => {
    var rng = random.new(seed)
    for _ in 0..30 {
      (x, y) = (any_measure(edit rng), any_measure(edit rng))
      (width, height) = (any_measure(edit rng), any_measure(edit rng))
      is_inside = x >= 0 and y >= 0 and i128(x) + width <= 8 and i128(y) + height <= 2
      expect club.try_area(area(x, y, width, height))
        == if width < 1 or height < 1 {
          "400 bad_request"
        } else if is_inside {
          "204"
        } else {
          "400 off_grid"
        }
    }
  })
}
