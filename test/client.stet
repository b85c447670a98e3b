// What the scripts share. They call the built server over HTTP.
import error
import exec
import json { Json }
import settings
import web
import ./bodies {
  approval, area, at, copying, layout, login, new_layer, new_mosaic, numbered_rows, upload,
}

// Starts the server, and waits until it says that it's ready. `memory` is a limit, such as "128M".
pub fn start(memory: Setting? = none) -> exec.Child {
  program = settings.program("PROGRAM") else panic("PROGRAM isn't set")
  options = exec.Start {
    output: :pipe,
    error: :inherit,
    settings: if memory is some(value) { [exec.EnvVar { name: "STET_MEMORY", value }] } else { [] },
    overrides: exec.any_environment(),
  }

  :started(server) = exec.start(program, options) else panic("the server didn't start")
  if Exec.stream(server, :output)?.next() is none { panic("the server didn't start") }
  server
}

pub fn stop(server: exec.Child, grace: Duration) {
  verify(exec.stop(server, :term, grace) is :exited(0), "the server stops cleanly")
}

pub fn join(name: Str) -> web.Client {
  url = settings.url("URL") else panic("URL isn't set")
  var api = web.Client { site: web.site(url), timeout: 60s }
  joined = api.post("/join", :bytes("application/json", login(name).finish())).json()
  api.auth = web.bearer_from_secret(joined.at("token").text(), url)
  api
}

// One mosaic, as its director sees it.
pub data Site { api: web.Client, id: Text, width: Int, height: Int }

pub fn start_mosaic(api: web.Client, width: Int, height: Int) -> Site {
  made = api.post("/mosaics", :bytes("application/json", new_mosaic(width, height))).json()
  Site { api, id: made.at("id").text(), width, height }
}

// Fails unless the request is accepted, and prints how long it took if that was slow.
pub fn Site.call(self, method: Str, path: [Str], body: Str = "") -> Text {
  began = Clock.monotonic()
  request = web.Request {
    method,
    body: if body.is_empty() { :empty } else { :bytes("application/json", body) },
    max_body: 64 << 20,
  }

  var url: Url = "/mosaics/{@id}"
  for segment in path { url = "{url}/{segment}" }
  response = @api.request(url, request)
  took = Clock.monotonic() - began
  if took > 100ms { Console.print("{method} {path.join("/")}: {took.ms()} ms") }
  response.text()
}

// Fails unless the read is accepted. The path may have a query.
pub fn Site.time_to_get(self, path: Str) -> Duration {
  home: Url = "/mosaics/{@id}/"
  url = Url.inside(home, "/mosaics/{@id}/{path}") else panic("that isn't a path")
  began = Clock.monotonic()
  _ = @api.request(url, web.Request { method: "GET", max_body: 64 << 20 })
  Clock.monotonic() - began
}

pub fn Site.add_layer(self, name: Str) { _ = @call("POST", ["layers"], new_layer(name)) }

pub data Receipt is Json { revision: Int, own_copy: Int, contested: Int }

pub fn Site.draw(self, layer: Str, base: Int, strokes: [Text]) -> Receipt {
  json.decode<Receipt>(@call("POST", ["layers", layer, "strokes"], upload(base, strokes)))
}

pub fn Site.draft(self) -> Text { json.parse(@call("GET", ["picture"])).at("draft").text() }

// Returns the new version's number.
pub fn Site.approve(self, draft: Str) -> Int {
  number(@call("POST", ["versions"], approval(draft)), "number")
}

fn Site.whole_grid(self) -> Text { area(0, 0, @width, @height) }

// Lays out a section that shows the whole grid.
pub fn Site.lay_out(self, name: Str, row_count: Int, places: Int) {
  _ = @call("PUT", ["sections", name], layout(@whole_grid(), numbered_rows(row_count, places)))
}

pub fn Site.mirror(self, source: Str, name: Str) {
  _ = @call("POST", ["sections", name, "copy"], copying(source, @whole_grid(), mirror: true))
}

// Every `step`th square, in reading order.
pub fn Site.every_square(self, step: Int) -> List<Text> {
  List.filled_by(@width * @height / step, i => at(i * step % @width, i * step / @width))
}

pub fn number(reply: Str, field: Str) -> Int { json.parse(reply).at(field).int() }

pub fn verify(holds: Bool, what: Literal) {
  if not holds { fail error.other("{what}") }
}
