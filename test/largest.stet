// Sends the built server the largest requests that its limits allow, then kills it and checks that
// nothing was lost. It prints how long each slow request took.
import error
import exec
import json
import settings
import web

const width = 1_000
const height = 200
const squares = width * height

// Starts the server, and waits until it says that it's ready.
fn start() -> exec.Child {
  program = settings.program("PROGRAM") else panic("PROGRAM isn't set")
  options = exec.Start { output: :pipe, error: :inherit, overrides: exec.any_environment() }
  :started(server) = exec.start(program, options) else panic("the server didn't start")
  if Exec.stream(server, :output)?.next() is none { panic("the server didn't start") }
  server
}

// One mosaic, as its director sees it.
data Site { api: web.Client, id: Text }

fn Site.call(self, method: Str, path: [Str], body: Str = "") -> Text {
  began = Clock.monotonic()
  request = web.Request {
    method,
    body: if body.is_empty() { :empty } else { :bytes("application/json", body) },
    max_body: 64 << 20,
  }

  var url: Url = "/mosaics/{@id}"
  for segment in path { url = "{url}/{segment}" }
  response = @api.request(url, request)
  took = Clock.monotonic() - began
  if took > 100ms { Console.print("{method} {path.join("/")}: {took.ms()} ms") }
  response.text()
}

fn Site.draw(self, layer: Str, base: Int, strokes: [Text]) -> Int {
  body = "\{\"base\":{base},\"strokes\":[{strokes.join(",")}]}"
  number(@call("POST", ["layers", layer, "strokes"], body), "contested")
}

fn number(reply: Str, field: Str) -> Int { json.parse(reply).at(field).int() }

fn verify(holds: Bool, what: Literal) {
  if not holds { fail error.other("{what}") }
}

// Every `step`th square, in reading order.
fn every_square(step: Int) -> Text {
  List
    .filled_by(squares / step, i => "\{\"x\":{i * step % width},\"y\":{i * step / width}}")
    .join(",")
}

fn paint(color: Str, step: Int) -> Text {
  "\{\"tool\":\"paint\",\"color\":\"{color}\",\"squares\":[{every_square(step)}]}"
}

fn fill(color: Str) -> Text {
  "\{\"tool\":\"fill\",\"color\":\"{color}\",\"at\":\{\"x\":0,\"y\":0}}"
}

// Fills the stack with stripes one square wide, which are the worst case for storage.
fn paint_layers(site: Site) {
  stripes = paint("R", 2)
  for layer in 0..32 {
    _ = site.call("POST", ["layers"], "\{\"name\":\"{layer}\"}")
    if layer > 0 { _ = site.draw("{layer}", 0, [stripes]) }
  }
}

fn contest_bottom_layer(site: Site) {
  verify(site.draw("0", 0, List.filled(25, fill("W"))) == 0, "the first fill lands")
  verify(site.draw("0", 0, [paint("R", 1)]) == squares, "every square is contested")
  verify(site.draw("0", 0, [fill("B")]) == squares, "and again")
  verify(site.draw("0", 0, [fill("R")]) == squares, "and again")
  verify(site.draw("1", 1, List.filled(10_000, fill("R"))) == 0, "10,000 small fills land")

  contests = site.call("GET", ["layers", "0", "contests"])
  verify(number(contests, "total") == squares, "every contest is counted")
  body =
    "\{\"base\":{number(contests, "revision")},\"color\":\"B\",\"squares\":[{every_square(1)}]}"
  _ = site.call("POST", ["layers", "0", "rulings"], body)
}

fn lay_out(site: Site, name: Str, row_count: Int, places: Int) {
  rows = List.filled_by(row_count, row => "\{\"name\":\"{row}\",\"places\":{places}}")
  area = `{"x":0,"y":0,"width":1000,"height":200}`
  _ = site.call("PUT", ["sections", name], "\{\"area\":{area},\"rows\":[{rows.join(",")}]}")
}

// 500 sections with 20,000 rows and 500,000 places, of which one is as large as a section can be.
fn lay_out_stadium(site: Site) {
  lay_out(site, "kop", 200, 1_000)
  for i in 0..98 { lay_out(site, "tall-{i}", 196, 10) }
  for i in 0..191 { lay_out(site, "pair-{i}", 2, 200) }
  for i in 0..209 { lay_out(site, "box-{i}", 1, 150) }
  lay_out(site, "last", 1, 170)
}

fn check_packing(site: Site) {
  kop = json.parse(site.call("GET", ["sections", "kop", "packing"]))
  verify(kop.at("needs").at("B").int() == squares / 2, "the ruling shows between the stripes")
  verify(kop.at("rows").item(0).at("bag").at("add").at("B").int() == 500, "the bag is corrected")

  var needed = 0
  shortages = json.parse(site.call("GET", ["shortages"]))
  for color in shortages.at("colors").items() { needed += color.at("needed").int() }
  verify(needed == 500_000 - 1, "each usable seat has a card")
}

fn main() {
  url = settings.url("URL") else panic("URL isn't set")
  var api = web.Client { site: web.site(url), timeout: 60s }, server = start()
  joined = api.post("/join", :json(`{"name":"dee","password":"a long password"}`)).json()
  api.auth = web.bearer_from_secret(joined.at("token").text(), url)

  palette =
    ["W", "R", "B"].map(color => "\"{color}\":\{\"name\":\"{color}\",\"stock\":9}").join(",")
  grid = "\"width\":{width},\"height\":{height},\"background\":\"W\",\"palette\":\{{palette}}"
  made = api.post("/mosaics", :bytes("application/json", "\{\"title\":\"Final\",{grid}}")).json()
  site = Site { api, id: made.at("id").text() }

  paint_layers(site)
  contest_bottom_layer(site)
  lay_out_stadium(site)
  _ = site.call(
    "POST",
    ["sections", "last", "marks"],
    `{"marks":[{"row":"0","first":1,"last":1,"kind":"aisle"}]}`,
  )
  _ = site.call("PUT", ["sections", "kop", "rows", "0", "bag"], `{"packed":{"R":1000}}`)
  check_packing(site)

  picture = site.call("GET", ["picture"])
  _ = exec.stop(server, :kill, 0s)
  server = start()
  verify(site.call("GET", ["picture"]) == picture, "the picture outlasts a kill")
  check_packing(site)
  verify(exec.stop(server, :term, 10s) is :exited(0), "the server stops cleanly")
}
