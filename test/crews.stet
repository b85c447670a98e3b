// One director's appointments come to 200 MB. The server is then started with too little memory to
// hold 50 MB of them, and they have to read back while another club works.
import json
import web
import ./bodies { appointment }
import ./client { Site, join, start, start_mosaic, stop, verify }

// As many names as an appointment may have, each as long as it may be.
fn section_names(mosaic: Int, captain: Int) -> List<Text> {
  List.filled_by(500, i => "{mosaic}-{captain}-{i}".pad_end(40, '_'))
}

fn start_with_captains(director: web.Client, mosaic: Int) -> Site {
  site = start_mosaic(director, 8, 2)
  for captain in 0..50 {
    job = appointment("captain", section_names(mosaic, captain))
    _ = site.call("PUT", ["crew", "captain-{captain}"], job)
  }

  site
}

fn main() {
  var server = start(memory: "512M")
  for captain in 0..50 { _ = join("captain-{captain}") }

  dee = join("dee")
  for mosaic in 0..199 { _ = start_with_captains(dee, mosaic) }
  site = start_with_captains(dee, 199)

  stop(server, 60s)
  server = start(memory: "64M")
  listed = site.call("GET", ["crew"])
  for captain in 0..50 {
    verify(listed.contains(json.encode(section_names(199, captain))), "an appointment reads back")
  }

  start_mosaic(join("eve"), 6, 3).add_layer("flag")
  stop(server, 60s)
}
