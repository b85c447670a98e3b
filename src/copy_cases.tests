// The worked cases for copying a section's seating. Each goes on from the one before.
import random
import server/scenarios { Reply, TestClient, kill, start }
import /test/bodies {
  approval, area, copying, layout, marks, new_mosaic, numbered_rows, paint, upload,
}
import ./club { expect_kept_for_marks, sign_up, with_server }

with scenarios

const grid = new_mosaic(8, 2, white: 50, red: 5)

const left = area(0, 0, 4, 2)
const right = area(4, 0, 4, 2)
const whole = area(0, 0, 8, 2)

// Dee directs, Ann is an artist, and Cal is the captain of "west" and "spare".
data Crew { home: Text, dee: TestClient, ann: TestClient, cal: TestClient }

fn set_up() -> Crew {
  (dee, ann, cal) = (sign_up("dee"), sign_up("ann"), sign_up("cal"))
  home = "/mosaics/{dee.post("/mosaics", grid).text_at("id")}"
  reds = [(0, 0), (1, 0), (5, 0), (0, 1), (3, 1), (6, 1), (7, 1)]
  for reply in [
    dee.put("{home}/crew/ann", `{"role":"artist"}`),
    dee.put("{home}/crew/cal", `{"role":"captain","sections":["west","spare"]}`),
    ann.post("{home}/layers", `{"name":"flag"}`),
    ann.post("{home}/layers/flag/strokes", upload(0, reds.map(((x, y)) => paint("R", x, y)))),
    dee.put("{home}/sections/west", layout(left, [("B", 4), ("A", 3)])),
    cal.post("{home}/sections/west/marks", marks([("B", 2, 2, "aisle"), ("A", 3, 3, "unusable")])),
    cal.put("{home}/sections/west/rows/B/bag", `{"packed":{"R":1,"W":2}}`),
  ] {
    expect reply.status() < 300
  }

  expect cal.get("{home}/picture").json_at("lines") == `["RRWWWRWW","RWWRWWRR"]`
  Crew { home, dee, ann, cal }
}

fn Crew.get(self, path: Str) -> Reply { @cal.get("{@home}/{path}") }

fn Crew.copy_to(self, name: Str, body: Str) -> Reply {
  @dee.post("{@home}/sections/{name}/copy", body)
}

// As in "B o_oo, A oox".
fn Crew.seating(self, name: Str) -> Text {
  shown = @get("sections/{name}")
  rows = List.filled_by(shown.int_at("rows.size"), i => {
    "{shown.text_at("rows.{i}.name")} {shown.text_at("rows.{i}.layout")}"
  })

  rows.join(", ")
}

// Each card's color and place, as in "W1 R3".
fn Crew.cards(self, name: Str, row: Str) -> Text {
  list = @get("sections/{name}/rows/{row}")
  cards = List.filled_by(list.int_at("cards.size"), i => {
    "{list.text_at("cards.{i}.color")}{list.int_at("cards.{i}.place")}"
  })

  cards.join(" ")
}

// How many red cards are needed, and how many are short.
fn Crew.red(self) -> (Int, Int) {
  reply = @get("shortages")
  (reply.int_at("colors.1.needed"), reply.int_at("colors.1.short"))
}

fn Crew.lists(self, names: [Str]) -> List<(Text, Text)> {
  names.map(name => (@get("sections/{name}").body, @get("sections/{name}/packing").body))
}

fn plain_copy(crew: Crew) {
  before = crew.lists(["west"])
  expect crew.copy_to("east", copying("west", right)).status() == 204
  expect crew.seating("east") == "B o_oo, A oox"
  expect crew.cards("east", "B") == "W1 W3 W4" and crew.cards("east", "A") == "W1 R2"
  expect not crew.get("sections/east/packing").contains(`"bag"`)
  expect crew.lists(["west"]) == before
  expect crew.get("work").json_at("totals")
    == `{"unpacked":3,"wrong":0,"ready":1,"add":{},"remove":{}}`
}

fn mirror_image(crew: Crew) {
  expect crew.copy_to("corner", copying("west", right, mirror: true)).status() == 204
  expect crew.seating("corner") == "B oo_o, A xoo"
  expect crew.cards("corner", "B") == "W1 R2 W4" and crew.cards("corner", "A") == "R2 R3"
  expect crew.red() == (6, 1)
}

fn copy_over_a_layout(crew: Crew) {
  expect crew.dee.put("{crew.home}/sections/upper", layout(left, [("A", 6), ("Z", 2)])).status()
    == 204
  expect crew.copy_to("upper", copying("corner", whole, mirror: true)).status() == 204
  expect crew.get("sections/upper").json_at("area") == whole
  expect crew.seating("upper") == "B o_oo, A oox"
  expect crew.get("sections/upper/rows/Z").status() == 404
  expect crew.cards("upper", "B") == "R1 R3 W4" and crew.cards("upper", "A") == "W1 W2"
  expect crew.red() == (8, 3)
}

fn later_marks(crew: Crew) {
  (sections, before) = ("{crew.home}/sections", crew.lists(["corner", "upper"]))
  expect crew.cal.post("{sections}/west/marks", marks([("B", 1, 1, "unusable")])).status() == 204
  expect crew.dee.post("{sections}/east/marks", marks([("A", 1, 1, "aisle")])).status() == 204
  expect crew.seating("west") == "B x_oo, A oox" and crew.seating("east") == "B o_oo, A _ox"
  expect crew.lists(["corner", "upper"]) == before
}

fn refusals(crew: Crew) {
  (path, body) = ("{crew.home}/sections/spare/copy", copying("west", left))
  expect crew.ann.post(path, body).status() == 403 and crew.cal.post(path, body).status() == 403
  expect sign_up("eve").post(path, body).status() == 404
  expect crew.copy_to("spare", copying("nowhere", left)).status() == 404
  expect crew.copy_to("spare", `{"from":"west"}`).status() == 400

  off_grid = crew.copy_to("spare", copying("west", area(5, 0, 4, 2)))
  expect off_grid.status() == 400 and off_grid.text_at("error") == "off_grid"
  for name in ["spare", "west"] {
    to_itself = crew.copy_to(name, copying(name, left))
    expect to_itself.status() == 400 and to_itself.text_at("error") == "same_section"
  }

  expect crew.get("sections/spare").status() == 404
}

fn copy_after_approval(crew: Crew) {
  seen = approval(crew.get("picture").text_at("draft"))
  expect crew.dee.post("{crew.home}/versions", seen).int_at("number") == 1
  expect crew.dee.patch("{crew.home}/layers/flag", `{"hidden":true}`).status() == 204
  expect crew.copy_to("spare", copying("corner", left)).status() == 204
  expect crew.get("sections/spare/packing").int_at("version") == 1
  expect crew.cards("spare", "B") == "R1 R2 W4" and crew.cards("spare", "A") == "W2 R3"
  expect crew.get("changes")
    .json_at("rows")
    .contains(`{"section":"spare","row":"B","seats":2},{"section":"spare","row":"A","seats":1}`)

  names = ["west", "east", "corner", "upper", "spare"]
  before = crew.lists(names)
  kill()
  start([])
  expect crew.lists(names) == before
}

test "a director gets one section right, and copies it to the rest" {
  with_server(() => {
    crew = set_up()
    plain_copy(crew)
    mirror_image(crew)
    copy_over_a_layout(crew)
    later_marks(crew)
    refusals(crew)
    copy_after_approval(crew)
  })
}

test "a copy counts toward the quota in place of the section that it replaces" {
  with_server(() => {
    dee = sign_up("dee")
    sections = "/mosaics/{dee.post("/mosaics", grid).text_at("id")}/sections"
    largest = layout(left, numbered_rows(200, 1_000))
    expect dee.put("{sections}/a", largest).status() == 204
    expect dee.post("{sections}/b/copy", copying("a", left)).status() == 204

    refused = dee.post("{sections}/c/copy", copying("a", left))
    expect refused.status() == 409 and refused.text_at("error") == "too_many_seats"
    expect dee.get("{sections}/c").status() == 404
    expect dee.post("{sections}/b/copy", copying("a", left)).status() == 204
  })
}

// A blank mosaic, in which Cal is the captain of "east" instead.
fn set_up_for_east() -> Crew {
  (dee, ann, cal) = (sign_up("dee"), sign_up("ann"), sign_up("cal"))
  home = "/mosaics/{dee.post("/mosaics", grid).text_at("id")}"
  for reply in [
    dee.put("{home}/crew/ann", `{"role":"artist"}`),
    dee.put("{home}/crew/cal", `{"role":"captain","sections":["east"]}`),
    dee.put("{home}/sections/west", layout(right, [("B", 4), ("A", 3)])),
    dee.post("{home}/sections/west/marks", marks([("B", 2, 2, "aisle"), ("A", 1, 1, "unusable")])),
  ] {
    expect reply.status() == 204
  }

  Crew { home, dee, ann, cal }
}

fn Crew.mark(self, by: TestClient, name: Str, row: Text, place: Int, kind: Text) {
  expect by.post("{@home}/sections/{name}/marks", marks([(row, place, place, kind)])).status()
    == 204
}

fn copy_over_a_seat_mark(crew: Crew) {
  body = copying("west", right)
  expect crew.copy_to("east", body).status() == 204
  crew.mark(crew.cal, "east", "A", 1, "seat")
  expect crew.cal.put("{crew.home}/sections/east/rows/A/bag", `{"packed":{"W":3}}`).status() == 204

  expect_kept_for_marks(crew.copy_to("east", body), "A")
  expect_kept_for_marks(crew.copy_to("east", copying("west", right, drop_marks: false)), "A")
  kill()
  start([])
  expect_kept_for_marks(crew.copy_to("east", body), "A")
  expect crew.seating("east") == "B o_oo, A ooo"
  expect crew.get("sections/east/rows/A").json_at("bag")
    == `{"packed":{"W":3},"add":{},"remove":{}}`
}

fn copy_with_drop_marks(crew: Crew) {
  bag = `{"packed":{"W":3},"add":{},"remove":{"W":1}}`
  expect crew.copy_to("east", copying("west", right, drop_marks: true)).status() == 204
  expect crew.seating("east") == "B o_oo, A xoo"
  expect crew.get("sections/east/rows/A").json_at("bag") == bag

  expect_kept_for_marks(crew.copy_to("east", copying("west", right, mirror: true)), "B")
  expect crew.copy_to("east", copying("west", right, mirror: true, drop_marks: true)).status()
    == 204
  expect crew.seating("east") == "B oo_o, A oox"
  expect crew.get("sections/east/rows/A").json_at("bag") == bag

  before = crew.lists(["east"])
  expect crew.dee.put("{crew.home}/sections/small", layout(right, [("B", 4)])).status() == 204
  refused = crew.copy_to("east", copying("small", right, drop_marks: true))
  expect refused.status() == 409 and refused.text_at("error") == "bag_packed"
  expect crew.lists(["east"]) == before
}

fn lasting_seat_marks(crew: Crew) {
  (far, body) = ("{crew.home}/sections/far", copying("west", right))
  expect crew.dee.put(far, layout(right, [("B", 4), ("A", 3)])).status() == 204
  crew.mark(crew.dee, "west", "A", 2, "seat")
  expect crew.copy_to("far", body).status() == 204

  crew.mark(crew.dee, "far", "B", 4, "seat")
  crew.mark(crew.dee, "west", "A", 2, "unusable")
  expect crew.copy_to("far", body).status() == 204 and crew.seating("far") == "B o_oo, A xxo"

  crew.mark(crew.dee, "west", "B", 4, "aisle")
  expect_kept_for_marks(crew.copy_to("far", body), "B")
  expect crew.dee.put(far, layout(right, [("B", 3), ("A", 3)])).status() == 204
  expect crew.copy_to("far", body).status() == 204 and crew.seating("far") == "B o_o_, A xxo"
}

test "a copy doesn't undo a captain's word that a place is a seat" {
  with_server(() => {
    crew = set_up_for_east()
    copy_over_a_seat_mark(crew)
    copy_with_drop_marks(crew)
    lasting_seat_marks(crew)
  })
}

test "a seat mark outlasts layouts and copies that leave it a seat, even with drop_marks" {
  with_server(() => {
    (crew, body) = (set_up_for_east(), copying("west", right))
    expect crew.copy_to("east", body).status() == 204
    crew.mark(crew.cal, "east", "A", 2, "seat")
    reordered = layout(right, [("A", 2), ("B", 5)], drop_marks: true)
    expect crew.dee.put("{crew.home}/sections/east", reordered).status() == 204
    expect crew.copy_to("east", copying("west", right, mirror: true, drop_marks: true)).status()
      == 204

    crew.mark(crew.dee, "west", "A", 2, "aisle")
    expect_kept_for_marks(crew.copy_to("east", copying("west", right, mirror: true)), "A")
  })
}

// Dee copies "west" to "spare", and lays that out. Returns the status and error that both got.
fn Crew.try_area(self, bounds: Str) -> Text {
  replies = [
    @copy_to("spare", copying("west", bounds)),
    @dee.put("{@home}/sections/spare", layout(bounds, [("B", 4), ("A", 3)])),
  ]

  answers = replies.map(reply => {
    if reply.status() == 204 { "204" } else { "{reply.status()} {reply.text_at("error")}" }
  })

  expect answers[0] == answers[1]
  answers[0]
}

test "an area that's off any edge of the grid gets off_grid" {
  with_server(() => {
    (crew, most) = (set_up_for_east(), Int.max_value())
    for bounds in [
      area(-1, 0, 4, 2),
      area(1_000, 0, 4, 2),
      area(4, -1, 4, 2),
      area(4, 200, 4, 2),
      area(4, 0, 1_001, 2),
      area(4, 0, 4, 201),
      area(most, 0, most, 2),
    ] {
      expect crew.try_area(bounds) == "400 off_grid"
    }

    expect crew.try_area(area(4, 0, 0, 2)) == "400 bad_request"
    off_left = area(-1, 0, 4, 2)
    expect crew.ann.post("{crew.home}/sections/spare/copy", copying("west", off_left)).status()
      == 403
    expect crew.copy_to("spare", copying("nowhere", off_left)).status() == 404
    expect crew.get("sections/spare").status() == 404
  })
}

// Mostly one that suits the grid, and otherwise one near some limit.
fn any_measure(edit rng: random.Rng) -> Int {
  odd = [Int.min_value(), -1, 0, 2, 3, 7, 8, 9, 199, 200, 201, 999, 1_000, 1_001, Int.max_value()]
  if rng.below(3) > 0 { 1 } else { odd[rng.below(odd.size)] }
}

test "an area is accepted, empty or off the grid, whatever its numbers" (seed: u32) {
  with_server(() => {
    var crew = set_up_for_east(), rng = random.new(seed)
    for _ in 0..30 {
      (x, y) = (any_measure(edit rng), any_measure(edit rng))
      (width, height) = (any_measure(edit rng), any_measure(edit rng))
      is_inside = x >= 0 and y >= 0 and i128(x) + width <= 8 and i128(y) + height <= 2
      expect crew.try_area(area(x, y, width, height))
        == if width < 1 or height < 1 {
          "400 bad_request"
        } else if is_inside {
          "204"
        } else {
          "400 off_grid"
        }
    }
  })
}
