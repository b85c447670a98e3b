// Sends the built server the largest requests that its limits allow, then kills it and checks that
// nothing was lost. It prints how long each slow request took.
import exec
import json
import tasks
import ./bodies { fill, marks, packed, paint, paint_all, restoring, ruling, shift }
import ./client { Site, join, number, start, start_mosaic, stop, verify }

const width = 1_000
const height = 200
const squares = width * height

// Fills the stack with stripes one square wide, which are the worst case for storage.
fn paint_layers(site: Site) {
  stripes = paint_all("R", site.every_square(2))
  for layer in 0..32 {
    site.add_layer("{layer}")
    if layer > 0 { _ = site.draw("{layer}", 0, [stripes]) }
  }
}

fn contest_bottom_layer(site: Site) {
  verify(site.draw("0", 0, List.filled(25, fill("W", 0, 0))).contested == 0, "the first fill lands")
  verify(
    site.draw("0", 0, [paint_all("R", site.every_square(1))]).contested == squares,
    "every square is contested",
  )
  verify(site.draw("0", 0, [fill("B", 0, 0)]).contested == squares, "and again")
  verify(site.draw("0", 0, [fill("R", 0, 0)]).contested == squares, "and again")
  verify(
    site.draw("1", 1, List.filled(10_000, fill("R", 0, 0))).contested == 0,
    "10,000 small fills land",
  )

  contests = site.call("GET", ["layers", "0", "contests"])
  verify(number(contests, "total") == squares, "every contest is counted")
  base = number(contests, "revision")
  body = ruling(base, "B", site.every_square(1))
  _ = site.call("POST", ["layers", "0", "rulings"], body)
}

// 500 sections with 20,000 rows and 500,000 places, of which one is as large as a section can be.
fn lay_out_stadium(site: Site) {
  site.lay_out("kop", 200, 1_000)
  for i in 0..98 { site.lay_out("tall-{i}", 196, 10) }
  for i in 0..191 { site.lay_out("pair-{i}", 2, 200) }
  for i in 0..209 { site.lay_out("box-{i}", 1, 150) }
  site.lay_out("last", 1, 170)
}

fn check_packing(site: Site) {
  kop = json.parse(site.call("GET", ["sections", "kop", "packing"]))
  verify(kop.at("needs").at("B").int() == squares / 2, "the ruling shows between the stripes")
  verify(kop.at("rows").item(0).at("bag").at("add").at("B").int() == 500, "the bag is corrected")

  var needed = 0
  shortages = json.parse(site.call("GET", ["shortages"]))
  for color in shortages.at("colors").items() { needed += color.at("needed").int() }
  verify(needed == 500_000 - 1, "each usable seat has a card")
}

// An artist works under the stripes meanwhile, so the layers are flattened again inside the change.
fn approve_during_work(site: Site) {
  draft = site.draft()
  _ = tasks.map_index(2, i => {
    if i == 0 { return site.approve(draft) }
    _ = tasks.sleep(100ms)
    site.draw("1", 2, [paint("B", 0, 0)]).contested
  })
}

// A shift of one square swaps the stripes, so every usable seat changes.
fn check_changes(site: Site) {
  for layer in 0..32 { _ = site.draw("{layer}", 0, [shift(1, 0)]) }

  cost = json.parse(site.call("GET", ["changes"]))
  var rows = 0, seats = 0
  for row in cost.at("rows").items() {
    rows += 1
    seats += row.at("seats").int()
  }

  verify(rows == 20_000 and seats == 500_000 - 1, "every seat changes")
  verify(site.approve(cost.at("draft").text()) == 2, "the shift is approved")
  left = json.parse(site.call("GET", ["work"]))
  verify(left.at("totals").json() == cost.at("totals").json(), "it cost what was shown")
  verify(left.at("totals").at("unpacked").int() == 20_000 - 1, "all but one row is unpacked")
  _ = site.call("POST", ["versions"], restoring(1))
}

// The second copy is over a section that has as many bags as it can, and nearly as many marks.
fn mirror_largest_section(site: Site) {
  site.lay_out("west", 200, 1_000)
  site.lay_out("end", 100, 1_000)
  aisles = marks(List.filled_by(200, row => ("{row}", 2, 1_000, "aisle")))
  _ = site.call("POST", ["sections", "west", "marks"], aisles)
  site.mirror("west", "east")
  for row in 0..200 {
    _ = site.call("PUT", ["sections", "east", "rows", "{row}", "bag"], packed(`{"W":1}`))
  }

  site.mirror("west", "east")
  last = json.parse(site.call("GET", ["sections", "east", "rows", "199"]))
  verify(last.at("cards").json() == `[{"place":1000,"color":"W"}]`, "the row is mirrored")
  verify(last.at("bag").at("packed").at("W").int() == 1, "its bag is kept")
}

fn main() {
  var server = start()
  site = start_mosaic(join("dee"), width, height)

  paint_layers(site)
  contest_bottom_layer(site)
  lay_out_stadium(site)
  site.mirror("tall-0", "tall-1")
  _ = site.call("POST", ["sections", "last", "marks"], marks([("0", 1, 1, "aisle")]))
  _ = site.call("PUT", ["sections", "kop", "rows", "0", "bag"], packed(`{"R":1000}`))
  check_packing(site)
  approve_during_work(site)
  check_changes(site)
  mirror_largest_section(start_mosaic(site.api, width, height))

  picture = site.call("GET", ["picture"])
  _ = exec.stop(server, :kill, 0s)
  server = start()
  verify(site.call("GET", ["picture"]) == picture, "the picture outlasts a kill")
  check_packing(site)
  stop(server, 10s)
}
