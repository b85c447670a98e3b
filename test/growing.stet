// A request is stopped after 250 ms of processor time, unless its route allows for more. A read can
// pass when it's well under or well over that, and fail when it's close. Which sizes are close
// depends on the machine, so this reads a mosaic at every size as it grows.
import exec
import ./client { Site, join, start, start_mosaic, verify }

// Reads `path` after each step, until that's well over the limit, and then after the last step.
fn read_while_growing<E>(site: Site, path: [Str], steps: Int, grow: fn(Int) fails E) {
  var is_past_limit = false
  for step in 0..steps {
    grow(step)
    if is_past_limit and step < steps - 1 { continue }
    began = Clock.monotonic()
    for _ in 0..3 { _ = site.call("GET", path) }
    is_past_limit = (Clock.monotonic() - began) / 3 > 400ms
  }
}

// Stripes one square wide take the longest to flatten.
fn grow_stack(site: Site) {
  stripes = site.paint("R", 2)
  site.lay_out("kop", 200, 1_000)
  read_while_growing(site, ["sections", "kop", "packing"], 32, layer => {
    site.add_layer("{layer}")
    _ = site.draw("{layer}", 0, [stripes])
  })
}

fn main() {
  server = start()
  grow_stack(start_mosaic(join("dee"), 1_000, 200))
  verify(exec.stop(server, :term, 10s) is :exited(0), "the server stops cleanly")
}
