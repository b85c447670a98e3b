// What the scripts share. They call the built server over HTTP.
import error
import exec
import json
import settings
import web

// Starts the server, and waits until it says that it's ready.
pub fn start(take variables: List<exec.EnvVar> = []) -> exec.Child {
  program = settings.program("PROGRAM") else panic("PROGRAM isn't set")
  options = exec.Start {
    output: :pipe,
    error: :inherit,
    settings: variables,
    overrides: exec.any_environment(),
  }

  :started(server) = exec.start(program, options) else panic("the server didn't start")
  if Exec.stream(server, :output)?.next() is none { panic("the server didn't start") }
  server
}

pub fn join(name: Str) -> web.Client {
  url = settings.url("URL") else panic("URL isn't set")
  var api = web.Client { site: web.site(url), timeout: 60s }
  form = json.object().put("name", name).put("password", "a long password").finish()
  joined = api.post("/join", :bytes("application/json", form)).json()
  api.auth = web.bearer_from_secret(joined.at("token").text(), url)
  api
}

// One mosaic, as its director sees it.
pub data Site { api: web.Client, id: Text, width: Int, height: Int }

pub fn start_mosaic(api: web.Client, width: Int, height: Int) -> Site {
  palette =
    ["W", "R", "B"].map(color => "\"{color}\":\{\"name\":\"{color}\",\"stock\":9}").join(",")
  grid = "\"width\":{width},\"height\":{height},\"background\":\"W\",\"palette\":\{{palette}}"
  made = api.post("/mosaics", :bytes("application/json", "\{\"title\":\"Final\",{grid}}")).json()
  Site { api, id: made.at("id").text(), width, height }
}

// Fails unless the request is accepted, and prints how long it took if that was slow.
pub fn Site.call(self, method: Str, path: [Str], body: Str = "") -> Text {
  began = Clock.monotonic()
  request = web.Request {
    method,
    body: if body.is_empty() { :empty } else { :bytes("application/json", body) },
    max_body: 64 << 20,
  }

  var url: Url = "/mosaics/{@id}"
  for segment in path { url = "{url}/{segment}" }
  response = @api.request(url, request)
  took = Clock.monotonic() - began
  if took > 100ms { Console.print("{method} {path.join("/")}: {took.ms()} ms") }
  response.text()
}

// Fails unless the read is accepted. The path may have a query.
pub fn Site.time_to_get(self, path: Str) -> Duration {
  home: Url = "/mosaics/{@id}/"
  url = Url.inside(home, "/mosaics/{@id}/{path}") else panic("that isn't a path")
  began = Clock.monotonic()
  _ = @api.request(url, web.Request { method: "GET", max_body: 64 << 20 })
  Clock.monotonic() - began
}

pub fn Site.add_layer(self, name: Str) {
  _ = @call("POST", ["layers"], json.object().put("name", name).finish())
}

// Returns how many squares were contested.
pub fn Site.draw(self, layer: Str, base: Int, strokes: [Text]) -> Int {
  body = "\{\"base\":{base},\"strokes\":[{strokes.join(",")}]}"
  number(@call("POST", ["layers", layer, "strokes"], body), "contested")
}

pub fn Site.draft(self) -> Text { json.parse(@call("GET", ["picture"])).at("draft").text() }

// Returns the new version's number.
pub fn Site.approve(self, draft: Str) -> Int {
  number(@call("POST", ["versions"], json.object().put("draft", draft).finish()), "number")
}

fn Site.whole_grid(self) -> Text { "\{\"x\":0,\"y\":0,\"width\":{@width},\"height\":{@height}}" }

// Lays out a section that shows the whole grid.
pub fn Site.lay_out(self, name: Str, row_count: Int, places: Int) {
  rows = List.filled_by(row_count, row => "\{\"name\":\"{row}\",\"places\":{places}}")
  _ = @call("PUT", ["sections", name], "\{\"area\":{@whole_grid()},\"rows\":[{rows.join(",")}]}")
}

pub fn Site.mirror(self, source: Str, name: Str) {
  body = "\{\"from\":\"{source}\",\"area\":{@whole_grid()},\"mirror\":true}"
  _ = @call("POST", ["sections", name, "copy"], body)
}

// Every `step`th square, in reading order.
pub fn Site.every_square(self, step: Int) -> Text {
  numbers = List.filled_by(@width * @height / step, i => i * step)
  numbers.map(n => "\{\"x\":{n % @width},\"y\":{n / @width}}").join(",")
}

pub fn Site.paint(self, color: Str, step: Int) -> Text {
  "\{\"tool\":\"paint\",\"color\":\"{color}\",\"squares\":[{@every_square(step)}]}"
}

pub fn fill(color: Str) -> Text {
  "\{\"tool\":\"fill\",\"color\":\"{color}\",\"at\":\{\"x\":0,\"y\":0}}"
}

pub fn number(reply: Str, field: Str) -> Int { json.parse(reply).at(field).int() }

pub fn verify(holds: Bool, what: Literal) {
  if not holds { fail error.other("{what}") }
}
