// What the tests of the routes share. They run the real server on a simulated network and disk.
import server/scenarios { Reply, TestClient, anonymous, as_user }
import /test/bodies { approval, area, layout, marks, new_mosaic, upload }
import ./main

pub fn with_server(scene: fn()) { scenarios.run(main.main, scene) }

pub fn sign_up(name: Str) -> TestClient {
  as_user(name).with_login(anonymous().post("/join", "name={name}&password={name}+password", :form))
}

// A white grid of 6 by 3, with 100 cards each of white, red and blue.
pub const derby = new_mosaic(6, 3)

// Dee directs a new mosaic, Ann and Bo are its artists, and Cy is the captain of "north".
pub data Club { home: Text, dee: TestClient, ann: TestClient, bo: TestClient, cy: TestClient }

pub fn with_club(scene: fn(Club)) {
  with_server(() => {
    (dee, ann, bo, cy) = (sign_up("dee"), sign_up("ann"), sign_up("bo"), sign_up("cy"))
    home = "/mosaics/{dee.post("/mosaics", derby).text_at("id")}"
    expect dee.put("{home}/crew/ann", `{"role":"artist"}`).status() == 204
    expect dee.put("{home}/crew/bo", `{"role":"artist"}`).status() == 204
    expect dee.put("{home}/crew/cy", `{"role":"captain","sections":["north"]}`).status() == 204
    scene(Club { home, dee, ann, bo, cy })
  })
}

// The same club, with a clear layer named "flag".
pub fn with_flag(scene: fn(Club)) {
  with_club(club => {
    expect club.ann.post("{club.home}/layers", `{"name":"flag"}`).status() == 201
    scene(club)
  })
}

pub fn Club.draw(self, artist: TestClient, base: Int, strokes: [Text]) -> Reply {
  artist.post("{@home}/layers/flag/strokes", upload(base, strokes))
}

// The lines of the picture or a layer, with spaces between them.
pub fn Club.lines(self, path: Str) -> Text {
  reply = @cy.get("{@home}/{path}")
  List.filled_by(reply.int_at("lines.size"), y => reply.text_at("lines.{y}")).join(" ")
}

pub fn Club.draft(self) -> Text { @cy.get("{@home}/picture").text_at("draft") }

// Dee approves the picture as it is now.
pub fn Club.approve(self) -> Reply { @dee.post("{@home}/versions", approval(@draft())) }

// A row of a section's packing list, as its own route shows it.
pub fn with_version(number: Int, row: Str) -> Text { "\{\"version\":{number},{row[1..]}" }

pub const derby_area = area(0, 0, 6, 3)

// A section that shows the whole grid, with rows of 12, 6 and 3 places from the top down.
pub const north = layout(derby_area, [("C", 12), ("B", 6), ("A", 3)])

// The club with its flag, and that section.
pub fn with_north(scene: fn(Club)) {
  with_flag(club => {
    expect club.dee.put("{club.home}/sections/north", north).status() == 204
    scene(club)
  })
}

pub fn Club.mark(self, by: TestClient, ranges: [(Text, Int, Int, Text)]) -> Reply {
  by.post("{@home}/sections/north/marks", marks(ranges))
}

pub fn expect_kept_for_marks(reply: Reply, row: Str) {
  expect reply.status() == 409 and reply.text_at("error") == "would_lose_marks"
  expect reply.text_at("message").starts_with("row {row} ")
  expect reply.text_at("message").ends_with("set drop_marks")
}
