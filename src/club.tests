// What the tests of the routes share. They run the real server on a simulated network and disk, and
// send the bodies that test/bodies.stet builds.
import server/scenarios { Reply, TestClient, anonymous, as_user }
import /test/bodies {
  appointment, approval, area, layout, marks, new_layer, new_mosaic, packed, ruling, upload,
}
import ./main

pub fn with_server(scene: fn()) { scenarios.run(main.main, scene) }

pub fn sign_up(name: Str) -> TestClient {
  as_user(name).with_login(anonymous().post("/join", "name={name}&password={name}+password", :form))
}

pub const derby = new_mosaic(6, 3)
pub const derby_area = area(0, 0, 6, 3)

// Dee directs a mosaic, Ann and Bo are its artists, and Cy is a captain.
pub data Club { home: Text, dee: TestClient, ann: TestClient, bo: TestClient, cy: TestClient }

// They start a new mosaic, in which Cy is the captain of `sections`.
pub fn with_club(grid: Str = derby, sections: [Text] = ["north"], scene: fn(Club)) {
  with_server(() => {
    (dee, ann, bo, cy) = (sign_up("dee"), sign_up("ann"), sign_up("bo"), sign_up("cy"))
    home = "/mosaics/{dee.post("/mosaics", grid).text_at("id")}"
    expect dee.put("{home}/crew/ann", `{"role":"artist"}`).status() == 204
    expect dee.put("{home}/crew/bo", `{"role":"artist"}`).status() == 204
    expect dee.put("{home}/crew/cy", appointment("captain", sections)).status() == 204
    scene(Club { home, dee, ann, bo, cy })
  })
}

// The same club, with a clear layer named "flag".
pub fn with_flag(grid: Str = derby, sections: [Text] = ["north"], scene: fn(Club)) {
  with_club(grid, sections, club => {
    expect club.ann.post("{club.home}/layers", new_layer("flag")).status() == 201
    scene(club)
  })
}

// A section that shows the whole grid, with rows of 12, 6 and 3 places from the top down.
pub const north = layout(derby_area, [("C", 12), ("B", 6), ("A", 3)])

// The club with its flag, and that section.
pub fn with_north(scene: fn(Club)) {
  with_flag(club => {
    expect club.lay_out(club.dee, "north", north).status() == 204
    scene(club)
  })
}

// The whole grid of `with_marked_row`.
pub const wide = area(0, 0, 12, 2)

// Row A of "north" is marked and packed, and row B is neither.
pub fn with_marked_row(scene: fn(Club)) {
  with_club(grid: new_mosaic(12, 2), club => {
    for reply in [
      club.lay_out(club.dee, "north", layout(wide, [("A", 12), ("B", 12)])),
      club.mark(club.cy, "north", [("A", 5, 5, "aisle"), ("A", 10, 11, "unusable")]),
      club.pack(club.cy, "north", "A", `{"W":9}`),
    ] {
      expect reply.status() == 204
    }

    scene(club)
  })
}

// That nothing has changed since `with_marked_row`.
pub fn expect_unchanged(club: Club) {
  expect club.get("sections/north").int_at("area.width") == 12
  expect club.seating("north") == "A oooo_ooooxxo, B oooooooooooo"
  expect club.bag("north", "A") == `{"packed":{"W":9},"add":{},"remove":{}}`
}

// Cy does the reading, since a captain has the fewest rights.
pub fn Club.get(self, path: Str) -> Reply { @cy.get("{@home}/{path}") }

pub fn Club.draw(self, by: TestClient, base: Int, strokes: [Text]) -> Reply {
  by.post("{@home}/layers/flag/strokes", upload(base, strokes))
}

pub fn Club.rule(self, by: TestClient, base: Int, color: Str, squares: [Text]) -> Reply {
  by.post("{@home}/layers/flag/rulings", ruling(base, color, squares))
}

pub fn Club.set_hidden(self, is_hidden: Bool) {
  expect @dee.patch("{@home}/layers/flag", "\{\"hidden\":{is_hidden}}").status() == 204
}

pub fn Club.revision(self) -> Int { @get("layers/flag").int_at("revision") }

// The lines of the picture, a layer or a version, with spaces between them.
pub fn Club.lines(self, path: Str) -> Text {
  reply = @get(path)
  List.filled_by(reply.int_at("lines.size"), y => reply.text_at("lines.{y}")).join(" ")
}

pub fn Club.draft(self) -> Text { @get("picture").text_at("draft") }

// Dee sends the body, or with none, approves the picture as it is now.
pub fn Club.approve(self, body: Text? = none) -> Reply {
  @dee.post("{@home}/versions", body else approval(@draft()))
}

pub fn Club.lay_out(self, by: TestClient, section: Str, body: Str) -> Reply {
  by.put("{@home}/sections/{section}", body)
}

pub fn Club.copy_to(self, by: TestClient, section: Str, body: Str) -> Reply {
  by.post("{@home}/sections/{section}/copy", body)
}

pub fn Club.mark(self, by: TestClient, section: Str, ranges: [(Text, Int, Int, Text)]) -> Reply {
  by.post("{@home}/sections/{section}/marks", marks(ranges))
}

pub fn Club.pack(self, by: TestClient, section: Str, row: Str, counts: Str) -> Reply {
  by.put("{@home}/sections/{section}/rows/{row}/bag", packed(counts))
}

pub fn Club.unpack(self, by: TestClient, section: Str, row: Str) -> Reply {
  by.delete("{@home}/sections/{section}/rows/{row}/bag")
}

// Each row's name and places, as in "B o_oo, A oox".
pub fn Club.seating(self, section: Str) -> Text {
  shown = @get("sections/{section}")
  rows = List.filled_by(shown.int_at("rows.size"), i => {
    "{shown.text_at("rows.{i}.name")} {shown.text_at("rows.{i}.layout")}"
  })

  rows.join(", ")
}

pub fn Club.row(self, section: Str, row: Str) -> Reply { @get("sections/{section}/rows/{row}") }

pub fn Club.bag(self, section: Str, row: Str) -> Text { @row(section, row).json_at("bag") }

// Each card's color and place, as in "W1 R3".
pub fn Club.cards(self, section: Str, row: Str) -> Text {
  list = @row(section, row)
  cards = List.filled_by(list.int_at("cards.size"), i => {
    "{list.text_at("cards.{i}.color")}{list.int_at("cards.{i}.place")}"
  })

  cards.join(" ")
}

// How many red cards /shortages or /changes says are needed, and how many are short.
pub fn red(reply: Reply) -> (Int, Int) {
  (reply.int_at("colors.1.needed"), reply.int_at("colors.1.short"))
}

// A row of a section's packing list, as its own route shows it.
pub fn with_version(number: Int, row: Str) -> Text { "\{\"version\":{number},{row[1..]}" }

// The status and any error, as in "204" or "409 bag_packed".
pub fn outcome(reply: Reply) -> Text {
  if reply.status() < 400 {
    "{reply.status()}"
  } else {
    "{reply.status()} {reply.text_at("error")}"
  }
}

pub fn expect_kept_for_marks(reply: Reply, row: Str) {
  expect outcome(reply) == "409 would_lose_marks"
  expect reply.text_at("message").starts_with("row {row} ")
  expect reply.text_at("message").ends_with("set drop_marks")
}
