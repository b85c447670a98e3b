// One director's appointments come to 200 MB. The server is then started with too little memory to
// hold 50 MB of them, and they have to read back while another club works.
import exec
import json
import web
import ./client { Site, join, start, start_mosaic, verify }

fn memory(limit: Setting) -> List<exec.EnvVar> {
  [exec.EnvVar { name: "STET_MEMORY", value: limit }]
}

// As many names as an appointment may have, each as long as it may be.
fn section_names(mosaic: Int, captain: Int) -> Text {
  json.encode(List.filled_by(500, i => "{mosaic}-{captain}-{i}".pad_end(40, '_')))
}

fn start_with_captains(director: web.Client, mosaic: Int) -> Site {
  site = start_mosaic(director, 8, 2)
  for captain in 0..50 {
    job = "\{\"role\":\"captain\",\"sections\":{section_names(mosaic, captain)}}"
    _ = site.call("PUT", ["crew", "captain-{captain}"], job)
  }

  site
}

fn main() {
  var server = start(memory("512M"))
  for captain in 0..50 { _ = join("captain-{captain}") }

  dee = join("dee")
  for mosaic in 0..199 { _ = start_with_captains(dee, mosaic) }
  site = start_with_captains(dee, 199)

  verify(exec.stop(server, :term, 60s) is :exited(0), "the server stops cleanly")
  server = start(memory("64M"))
  listed = site.call("GET", ["crew"])
  for captain in 0..50 {
    verify(listed.contains(section_names(199, captain)), "an appointment reads back")
  }

  start_mosaic(join("eve"), 6, 3).add_layer("flag")
  verify(exec.stop(server, :term, 60s) is :exited(0), "the server stops cleanly")
}
