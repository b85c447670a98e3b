// Copying a section's seating. The refusals that a copy shares with a layout are tested in
// section_refusals.tests.
import tasks
import server/scenarios { Reply, kill, start }
import /test/bodies { area, copying, layout, new_mosaic, paint }
import ./club {
  Club, expect_kept_for_marks, expect_unchanged, outcome, red, sign_up, wide, with_club, with_flag,
  with_marked_row,
}

with scenarios

const grid = new_mosaic(8, 2, white: 50, red: 5)

const left = area(0, 0, 4, 2)
const right = area(4, 0, 4, 2)
const whole = area(0, 0, 8, 2)

// Cy is the captain of "west" and "spare", and has marked "west" and packed its row B.
fn with_packed_west(scene: fn(Club)) {
  with_flag(grid, ["west", "spare"], club => {
    reds = [(0, 0), (1, 0), (5, 0), (0, 1), (3, 1), (6, 1), (7, 1)]
    for reply in [
      club.draw(club.ann, 0, reds.map(((x, y)) => paint("R", x, y))),
      club.lay_out(club.dee, "west", layout(left, [("B", 4), ("A", 3)])),
      club.mark(club.cy, "west", [("B", 2, 2, "aisle"), ("A", 3, 3, "unusable")]),
      club.pack(club.cy, "west", "B", `{"R":1,"W":2}`),
    ] {
      expect reply.status() < 300
    }

    expect club.lines("picture") == "RRWWWRWW RWWRWWRR"
    scene(club)
  })
}

fn Club.lists(self, names: [Str]) -> List<(Text, Text)> {
  names.map(name => (@get("sections/{name}").body, @get("sections/{name}/packing").body))
}

// These are the steps of the next test, and each goes on from the one before.
fn plain_copy(club: Club) {
  before = club.lists(["west"])
  expect club.copy_to(club.dee, "east", copying("west", right)).status() == 204
  expect club.seating("east") == "B o_oo, A oox"
  expect club.cards("east", "B") == "W1 W3 W4" and club.cards("east", "A") == "W1 R2"
  expect not club.get("sections/east/packing").contains(`"bag"`)
  expect club.lists(["west"]) == before
  expect club.get("work").json_at("totals")
    == `{"unpacked":3,"wrong":0,"ready":1,"add":{},"remove":{}}`
}

fn mirror_image(club: Club) {
  expect club.copy_to(club.dee, "corner", copying("west", right, mirror: true)).status() == 204
  expect club.seating("corner") == "B oo_o, A xoo"
  expect club.cards("corner", "B") == "W1 R2 W4" and club.cards("corner", "A") == "R2 R3"
  expect red(club.get("shortages")) == (6, 1)
}

fn copy_over_a_layout(club: Club) {
  expect club.lay_out(club.dee, "upper", layout(left, [("A", 6), ("Z", 2)])).status() == 204
  expect club.copy_to(club.dee, "upper", copying("corner", whole, mirror: true)).status() == 204
  expect club.get("sections/upper").json_at("area") == whole
  expect club.seating("upper") == "B o_oo, A oox"
  expect club.row("upper", "Z").status() == 404
  expect club.cards("upper", "B") == "R1 R3 W4" and club.cards("upper", "A") == "W1 W2"
  expect red(club.get("shortages")) == (8, 3)
}

fn later_marks(club: Club) {
  before = club.lists(["corner", "upper"])
  expect club.mark(club.cy, "west", [("B", 1, 1, "unusable")]).status() == 204
  expect club.mark(club.dee, "east", [("A", 1, 1, "aisle")]).status() == 204
  expect club.seating("west") == "B x_oo, A oox" and club.seating("east") == "B o_oo, A _ox"
  expect club.lists(["corner", "upper"]) == before
}

fn refusals(club: Club) {
  body = copying("west", left)
  for by in [club.ann, club.cy] { expect club.copy_to(by, "spare", body).status() == 403 }
  expect club.copy_to(sign_up("eve"), "spare", body).status() == 404
  expect club.copy_to(club.dee, "spare", copying("nowhere", left)).status() == 404
  expect club.copy_to(club.dee, "spare", `{"from":"west"}`).status() == 400

  off_grid = club.copy_to(club.dee, "spare", copying("west", area(5, 0, 4, 2)))
  expect outcome(off_grid) == "400 off_grid"
  for name in ["spare", "west"] {
    to_itself = club.copy_to(club.dee, name, copying(name, left))
    expect outcome(to_itself) == "400 same_section"
  }

  expect club.get("sections/spare").status() == 404
}

fn copy_after_approval(club: Club) {
  expect club.approve().int_at("number") == 1
  club.set_hidden(true)
  expect club.copy_to(club.dee, "spare", copying("corner", left)).status() == 204
  expect club.get("sections/spare/packing").int_at("version") == 1
  expect club.cards("spare", "B") == "R1 R2 W4" and club.cards("spare", "A") == "W2 R3"
  expect club.get("changes")
    .json_at("rows")
    .contains(`{"section":"spare","row":"B","seats":2},{"section":"spare","row":"A","seats":1}`)

  names = ["west", "east", "corner", "upper", "spare"]
  before = club.lists(names)
  kill()
  start([])
  expect club.lists(names) == before
}

test "a director gets one section right, and copies it to the rest" {
  with_packed_west(club => {
    plain_copy(club)
    mirror_image(club)
    copy_over_a_layout(club)
    later_marks(club)
    refusals(club)
    copy_after_approval(club)
  })
}

// A blank mosaic, in which "west" is marked, and Cy is the captain of "east" instead.
fn with_marked_west(scene: fn(Club)) {
  with_club(grid, ["east"], club => {
    for reply in [
      club.lay_out(club.dee, "west", layout(right, [("B", 4), ("A", 3)])),
      club.mark(club.dee, "west", [("B", 2, 2, "aisle"), ("A", 1, 1, "unusable")]),
    ] {
      expect reply.status() == 204
    }

    scene(club)
  })
}

// The next test has three steps, which also go on from one another.
fn copy_over_a_seat_mark(club: Club) {
  body = copying("west", right)
  expect club.copy_to(club.dee, "east", body).status() == 204
  expect club.mark(club.cy, "east", [("A", 1, 1, "seat")]).status() == 204
  expect club.pack(club.cy, "east", "A", `{"W":3}`).status() == 204

  expect_kept_for_marks(club.copy_to(club.dee, "east", body), "A")
  keeping = copying("west", right, drop_marks: false)
  expect_kept_for_marks(club.copy_to(club.dee, "east", keeping), "A")
  kill()
  start([])
  expect_kept_for_marks(club.copy_to(club.dee, "east", body), "A")
  expect club.seating("east") == "B o_oo, A ooo"
  expect club.bag("east", "A") == `{"packed":{"W":3},"add":{},"remove":{}}`
}

fn copy_with_drop_marks(club: Club) {
  bag = `{"packed":{"W":3},"add":{},"remove":{"W":1}}`
  expect club.copy_to(club.dee, "east", copying("west", right, drop_marks: true)).status() == 204
  expect club.seating("east") == "B o_oo, A xoo"
  expect club.bag("east", "A") == bag

  expect_kept_for_marks(club.copy_to(club.dee, "east", copying("west", right, mirror: true)), "B")
  dropping = copying("west", right, mirror: true, drop_marks: true)
  expect club.copy_to(club.dee, "east", dropping).status() == 204
  expect club.seating("east") == "B oo_o, A oox"
  expect club.bag("east", "A") == bag

  before = club.lists(["east"])
  expect club.lay_out(club.dee, "small", layout(right, [("B", 4)])).status() == 204
  refused = club.copy_to(club.dee, "east", copying("small", right, drop_marks: true))
  expect outcome(refused) == "409 bag_packed"
  expect club.lists(["east"]) == before
}

fn lasting_seat_marks(club: Club) {
  body = copying("west", right)
  expect club.lay_out(club.dee, "far", layout(right, [("B", 4), ("A", 3)])).status() == 204
  expect club.mark(club.dee, "west", [("A", 2, 2, "seat")]).status() == 204
  expect club.copy_to(club.dee, "far", body).status() == 204

  expect club.mark(club.dee, "far", [("B", 4, 4, "seat")]).status() == 204
  expect club.mark(club.dee, "west", [("A", 2, 2, "unusable")]).status() == 204
  expect club.copy_to(club.dee, "far", body).status() == 204
  expect club.seating("far") == "B o_oo, A xxo"

  expect club.mark(club.dee, "west", [("B", 4, 4, "aisle")]).status() == 204
  expect_kept_for_marks(club.copy_to(club.dee, "far", body), "B")
  expect club.lay_out(club.dee, "far", layout(right, [("B", 3), ("A", 3)])).status() == 204
  expect club.copy_to(club.dee, "far", body).status() == 204
  expect club.seating("far") == "B o_o_, A xxo"
}

test "a copy doesn't undo a captain's word that a place is a seat" {
  with_marked_west(club => {
    copy_over_a_seat_mark(club)
    copy_with_drop_marks(club)
    lasting_seat_marks(club)
  })
}

test "a seat mark outlasts layouts and copies that leave it a seat, even with drop_marks" {
  with_marked_west(club => {
    body = copying("west", right)
    expect club.copy_to(club.dee, "east", body).status() == 204
    expect club.mark(club.cy, "east", [("A", 2, 2, "seat")]).status() == 204
    reordered = layout(right, [("A", 2), ("B", 5)], drop_marks: true)
    expect club.lay_out(club.dee, "east", reordered).status() == 204
    dropping = copying("west", right, mirror: true, drop_marks: true)
    expect club.copy_to(club.dee, "east", dropping).status() == 204

    expect club.mark(club.dee, "west", [("A", 2, 2, "aisle")]).status() == 204
    expect_kept_for_marks(club.copy_to(club.dee, "east", copying("west", right, mirror: true)), "A")
  })
}

// Lays out "south" afresh, with a character for each place, as in "oo_x".
fn Club.build_south(self, rows: [(Text, Text)]) {
  sizes = rows.map(((name, places)) => (name, Int(places.size)))
  expect @lay_out(@dee, "south", layout(wide, sizes, drop_marks: true)).status() == 204

  var ranges = List<(Text, Int, Int, Text)>()
  for (name, places) in rows {
    for at, symbol in places.bytes { ranges.push((name, at + 1, at + 1, kind_of(symbol))) }
  }

  expect @mark(@dee, "south", ranges).status() == 204
}

table kind_of(symbol: u8) -> Str {
  '_'  => "aisle"
  'x'  => "unusable"
  else => "seat"
}

// Copies "south" over "north", and halves its area.
fn Club.copy_south(self, mirror: Bool? = none) -> Reply {
  @copy_to(@dee, "north", copying("south", area(0, 0, 6, 2), mirror))
}

test "a section that's copied over keeps its own bags, and gets none of the source's" {
  with_marked_row(club => {
    club.build_south([("C", "o_"), ("A", "xooo_ooooxx")])
    for row in ["C", "A"] {
      expect club.pack(club.dee, "south", row, `{"R":1}`).status() == 204
    }

    expect club.copy_south().status() == 204
    expect club.seating("north") == "C o_, A xooo_ooooxx"
    expect club.bag("north", "A") == `{"packed":{"W":9},"add":{},"remove":{"W":2}}`
    expect not club.row("north", "C").contains(`"bag"`)
  })
}

test "a copy doesn't clear a mark, change its kind or cut it off" {
  with_marked_row(club => {
    for places in ["oooooooooxxo", "ooooxooooxxo", "oooo_oooo_xo", "oooo_oooox"] {
      club.build_south([("A", places)])
      expect_kept_for_marks(club.copy_south(), "A")
      expect_unchanged(club)
    }

    expect club.mark(club.dee, "north", [("A", 11, 11, "seat")]).status() == 204
    expect club.copy_south().status() == 204 and club.seating("north") == "A oooo_oooox"
  })
}

test "a copy doesn't leave out a row that's packed or marked" {
  with_marked_row(club => {
    club.build_south([("a", "oooo_ooooxxo")])
    expect outcome(club.copy_south()) == "409 bag_packed"
    expect_unchanged(club)

    expect club.unpack(club.cy, "north", "A").status() == 204
    expect_kept_for_marks(club.copy_south(), "A")
  })
}

test "the marks are compared after the source is mirrored" {
  with_marked_row(club => {
    club.build_south([("A", "oxxoooo_ooo_")])
    expect_kept_for_marks(club.copy_south(), "A")
    expect club.copy_south(mirror: true).status() == 204
    expect club.seating("north") == "A _ooo_ooooxxo"

    club.build_south([("A", "_ooo_ooooxxo")])
    expect_kept_for_marks(club.copy_south(mirror: true), "A")
  })
}

test "a mark and a bag that race with a copy both stay" {
  with_marked_row(club => {
    club.build_south([("A", "oooo_ooooxxo"), ("B", "xoo")])
    statuses = simulate(only: [], () => tasks.map_index(3, i => match i {
      0 => club.mark(club.cy, "north", [("B", 3, 3, "aisle")]).status()
      1 => club.pack(club.cy, "north", "A", `{"W":8}`).status()
      else => club.copy_south().status()
    }))

    expect club.bag("north", "A") == `{"packed":{"W":8},"add":{"W":1},"remove":{}}`
    expect if statuses == [204, 204, 204] {
      club.seating("north") == "A oooo_ooooxxo, B xo_"
    } else {
      statuses == [204, 204, 409] and club.seating("north") == "A oooo_ooooxxo, B oo_ooooooooo"
    }
  })
}
