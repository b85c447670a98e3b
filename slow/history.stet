// Artists paint a busy picture of the largest grid a square at a time, all from one base, and the
// data has to stay small. It takes a few minutes, so it's run by hand, after `stet build`:
//
//     PROGRAM=tmp/main DATA=$(mktemp -d) URL=http://127.0.0.1:8080 stet run slow/history.stet
import io
import json
import random
import settings
import /test/bodies { at, paint, paint_all, swatch }
import /test/client { Site, join, start, start_mosaic, stop, verify }

fn data_size() -> Int {
  folder = settings.path("DATA") else panic("DATA isn't set")
  io.walk(folder, _ => true).sum(entry => entry.stat.size)
}

// Strokes that give each square of the top lines a color, by its number in reading order.
fn coat(line_count: Int, color_of: fn(Int) -> Text) -> List<Text> {
  var squares = Map<Text, List<Text>>()
  for n in 0..line_count * 1_000 {
    squares.get_or_insert(color_of(n), []).push(at(n % 1_000, n / 1_000))
  }

  squares.map((color, own) => paint_all(color, own))
}

// A color for each square, in reading order.
fn colors_at(site: Site, revision: Int) -> Text {
  reply = site.api.get("/mosaics/{site.id}/layers/flag?revision={revision}").text()
  json.parse(reply).at("lines").decode<List<Text>>().join("")
}

fn dab_from_one_base(club: Int, coats: [List<Text>]) {
  dee = start_mosaic(join("dee-{club}"), 1_000, 200)
  ann = Site { ..dee, api: join("ann-{club}") }
  _ = dee.call("PUT", ["crew", "ann-{club}"], `{"role":"artist"}`)
  for color in ["G", "Y", "K"] { _ = dee.call("PUT", ["palette", color], swatch("card", 9)) }

  dee.add_layer("flag")
  for base, strokes in coats { _ = dee.draw("flag", base, strokes) }

  (seen, size_before) = (colors_at(ann, 2), data_size())
  receipts = List.filled_by(2_000, n => ann.draw("flag", 2, [paint("G", n % 1_000, n / 1_000)]))
  verify(receipts.all(receipt => receipt.contested == 0), "each square lands")

  last = receipts[1_999]
  growth = data_size() - size_before
  Console.print("the data grew by {growth / 1_000_000} MB")
  verify(growth < 100_000_000, "the data stays small")
  verify(colors_at(ann, 2) == seen, "the base reads as before")
  verify(
    colors_at(ann, last.revision) == "G".repeat(2_000) + seen[2_000..],
    "the layer has every square",
  )
  verify(
    colors_at(ann, last.own_copy) == "{seen[..1_999]}G{seen[2_000..]}",
    "the last copy has just its own",
  )
}

fn main() {
  server = start()
  stripes = coat(200, n => ["W", "R"][n % 2])
  var pictures: List<List<List<Text>>> =
    [120, 60, 30].map(lines => [stripes, coat(lines, n => ["B", "W"][n % 2])])
  var rng = random.new(1)
  colors = ["W", "R", "B", "Y", "K"]
  pictures.push([200, 100].map(lines => coat(lines, _ => colors[rng.below(5)])))

  for club, coats in pictures { dab_from_one_base(club, coats) }

  stop(server, 60s)
}
