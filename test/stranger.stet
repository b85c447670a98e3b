// Anyone may join, so strangers store a great deal, by requests that cost them little. The server
// is then started with too little memory to hold it, and another club has to be able to work.
import exec
import web
import ./client { fill, join, start, start_mosaic, verify }

// A fill from a blank copy contests the whole grid. These come to 4 million squares.
fn pile_up_contests(stranger: web.Client) {
  for _ in 0..40 {
    site = start_mosaic(stranger, 1_000, 20)
    site.add_layer("flag")
    _ = site.draw("flag", 0, [fill("W")])
    for _ in 0..5 {
      verify(site.draw("flag", 0, [fill("R")]) == 20_000, "the fill is contested")
    }
  }
}

fn stop(server: exec.Child) {
  verify(exec.stop(server, :term, 60s) is :exited(0), "the server stops cleanly")
}

fn main() {
  var server = start()
  pile_up_contests(join("eve"))
  stop(server)

  // The limit only comes now, since the store's buffers need more than this during such a flood.
  server = start([exec.EnvVar { name: "STET_MEMORY", value: "128M" }])
  club = start_mosaic(join("dee"), 6, 3)
  club.add_layer("flag")
  club.lay_out("north", 3, 6)
  verify(club.draw("flag", 0, [fill("R")]) == 0, "the club's fill lands")
  stop(server)
}
