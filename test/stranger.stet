// With no join code, strangers store a great deal, by requests that cost them little. The server
// is then started with too little memory to hold it, and another club has to be able to work.
import web
import ./bodies { at, fill, paint_all, restoring }
import ./client { join, start, start_mosaic, stop, verify }

// A fill from a blank copy contests the whole grid. These come to 4 million squares.
fn pile_up_contests(stranger: web.Client) {
  for _ in 0..40 {
    site = start_mosaic(stranger, 1_000, 20)
    site.add_layer("flag")
    _ = site.draw("flag", 0, [fill("W", 0, 0)])
    for _ in 0..5 {
      verify(site.draw("flag", 0, [fill("R", 0, 0)]).contested == 20_000, "the fill is contested")
    }
  }
}

// A row of 1,000 places takes 30 bytes to ask for. These come to 100 million places.
fn pile_up_seats(stranger: web.Client) {
  for _ in 0..200 {
    site = start_mosaic(stranger, 1, 1)
    for (name, rows) in [("north", 200), ("south", 200), ("east", 100)] {
      site.lay_out(name, rows, 1_000)
    }
  }
}

// One fill inks every tooth of a comb. These come to 8 million runs of color.
fn pile_up_history(stranger: web.Client) {
  site = start_mosaic(stranger, 1_000, 21)
  site.add_layer("flag")
  gaps = List.filled_by(10_000, i => at(i % 500 * 2, 1 + i / 500))
  _ = site.draw("flag", 0, [paint_all("W", gaps)])
  for base in 1..=400 {
    _ = site.draw("flag", base, [fill(["R", "B"][base % 2], 0, 0)])
  }
}

// A restore takes 13 bytes to ask for. These come to 40 million runs of color.
fn pile_up_versions(stranger: web.Client) {
  site = start_mosaic(stranger, 1_000, 200)
  site.add_layer("flag")
  _ = site.draw("flag", 0, [paint_all("R", site.every_square(2))])
  _ = site.approve(site.draft())
  for _ in 1..200 { _ = site.call("POST", ["versions"], restoring(1)) }
}

fn main() {
  var server = start()

  // There's a pile of each thing that takes far more room to keep than to ask for, and any one of
  // them would fill 128 MB.
  pile_up_contests(join("eve"))
  pile_up_seats(join("sid"))
  pile_up_history(join("hal"))
  pile_up_versions(join("val"))
  stop(server, 60s)

  // The limit only comes now, since the store's buffers need more than this during such a flood.
  server = start(memory: "128M")
  club = start_mosaic(join("dee"), 6, 3)
  club.add_layer("flag")
  club.lay_out("north", 3, 6)
  verify(club.draw("flag", 0, [fill("R", 0, 0)]).contested == 0, "the club's fill lands")
  stop(server, 60s)
}
