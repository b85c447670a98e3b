// What the tests of the routes share. They run the real server on a simulated network and disk.
import json
import server/scenarios { Reply, TestClient, anonymous, as_user }
import ./main

pub fn with_server(scene: fn()) { scenarios.run(main.main, scene) }

pub fn sign_up(name: Str) -> TestClient {
  as_user(name).with_login(anonymous().post("/join", "name={name}&password={name}+password", :form))
}

// A white grid of 6 by 3, with 100 cards each of white, red and blue.
pub const derby = `{"title":"Derby","width":6,"height":3,"background":"W","palette":{`
  + `"W":{"name":"white","stock":100},"R":{"name":"red","stock":100},"B":{"name":"blue","stock":100}}}`

// Dee directs a new mosaic, Ann and Bo are its artists, and Cy is the captain of "north".
pub data Club { home: Text, dee: TestClient, ann: TestClient, bo: TestClient, cy: TestClient }

pub fn with_club(scene: fn(Club)) {
  with_server(() => {
    (dee, ann, bo, cy) = (sign_up("dee"), sign_up("ann"), sign_up("bo"), sign_up("cy"))
    home = "/mosaics/{dee.post("/mosaics", derby).text_at("id")}"
    expect dee.put("{home}/crew/ann", `{"role":"artist"}`).status() == 204
    expect dee.put("{home}/crew/bo", `{"role":"artist"}`).status() == 204
    expect dee.put("{home}/crew/cy", `{"role":"captain","sections":["north"]}`).status() == 204
    scene(Club { home, dee, ann, bo, cy })
  })
}

// The same club, with a clear layer named "flag".
pub fn with_flag(scene: fn(Club)) {
  with_club(club => {
    expect club.ann.post("{club.home}/layers", `{"name":"flag"}`).status() == 201
    scene(club)
  })
}

pub fn at(x: Int, y: Int) -> Text { "\{\"x\":{x},\"y\":{y}}" }

pub fn paint(color: Str, x: Int, y: Int) -> Text {
  "\{\"tool\":\"paint\",\"color\":\"{color}\",\"squares\":[{at(x, y)}]}"
}

pub fn fill(color: Str, x: Int, y: Int) -> Text {
  "\{\"tool\":\"fill\",\"color\":\"{color}\",\"at\":{at(x, y)}}"
}

pub fn shift(right: Int, down: Int) -> Text {
  json.object().put("tool", "shift").put("right", right).put("down", down).finish()
}

pub fn upload(base: Int, strokes: [Text]) -> Text {
  "\{\"base\":{base},\"strokes\":[{strokes.join(",")}]}"
}

pub fn ruling(base: Int, color: Str, squares: [Text]) -> Text {
  "\{\"base\":{base},\"color\":\"{color}\",\"squares\":[{squares.join(",")}]}"
}

pub fn Club.draw(self, artist: TestClient, base: Int, strokes: [Text]) -> Reply {
  artist.post("{@home}/layers/flag/strokes", upload(base, strokes))
}

// The lines of the picture or a layer, with spaces between them.
pub fn Club.lines(self, path: Str) -> Text {
  reply = @cy.get("{@home}/{path}")
  List.filled_by(reply.int_at("lines.size"), y => reply.text_at("lines.{y}")).join(" ")
}

pub fn Club.draft(self) -> Text { @cy.get("{@home}/picture").text_at("draft") }

pub fn approval(draft: Str) -> Text { json.object().put("draft", draft).finish() }

pub fn restoring(number: Int) -> Text { json.object().put("restore", number).finish() }

// Dee approves the picture as it is now.
pub fn Club.approve(self) -> Reply { @dee.post("{@home}/versions", approval(@draft())) }

// A row of a section's packing list, as its own route shows it.
pub fn with_version(number: Int, row: Str) -> Text { "\{\"version\":{number},{row[1..]}" }

// A section that shows the whole grid, with rows of 12, 6 and 3 places from the top down.
pub const north = `{"area":{"x":0,"y":0,"width":6,"height":3},"rows":[`
  + `{"name":"C","places":12},{"name":"B","places":6},{"name":"A","places":3}]}`

pub fn dropping(body: Str, is_allowed: Bool = true) -> Text {
  body.replace(`"area"`, "\"drop_marks\":{is_allowed},\"area\"")
}

pub fn area(x: Int, y: Int, width: Int, height: Int) -> Text {
  json.object().put("x", x).put("y", y).put("width", width).put("height", height).finish()
}

pub fn copying(source: Str, bounds: Str) -> Text { "\{\"from\":\"{source}\",\"area\":{bounds}}" }

pub fn mirrored(body: Str) -> Text { body.replace(`"area"`, `"mirror":true,"area"`) }

// The club with its flag, and that section.
pub fn with_north(scene: fn(Club)) {
  with_flag(club => {
    expect club.dee.put("{club.home}/sections/north", north).status() == 204
    scene(club)
  })
}

pub fn marks(ranges: [(Str, Int, Int, Str)]) -> Text {
  each_mark = ranges.map(((row, first, last, kind)) => {
    json.object().put("row", row).put("first", first).put("last", last).put("kind", kind).finish()
  })

  "\{\"marks\":[{each_mark.join(",")}]}"
}

pub fn Club.mark(self, by: TestClient, ranges: [(Str, Int, Int, Str)]) -> Reply {
  by.post("{@home}/sections/north/marks", marks(ranges))
}

pub fn expect_kept_for_marks(reply: Reply, row: Str) {
  expect reply.status() == 409 and reply.text_at("error") == "would_lose_marks"
  expect reply.text_at("message").starts_with("row {row} ")
  expect reply.text_at("message").ends_with("set drop_marks")
}
