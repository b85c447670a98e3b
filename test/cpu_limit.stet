// A request has 250 ms of processor time, and a signed-in one may go on past that. A read can pass
// when it's well under or well over the limit, and fail when it's close. Which sizes are close
// depends on the machine, so this looks for them, for each read that can take so long.
import ./bodies { fill, paint_all }
import ./client { Site, join, start, start_mosaic, stop, verify }

// Starts at the largest size, and closes in on the sizes that take about as long as the limit.
fn read_near_limit<E>(largest: Int, time_at: fn(Int) -> Duration fails E) {
  var size = largest, step = largest
  for _ in 0..20 {
    step = max(step / 2, 1)
    size = if time_at(size) > 255ms { max(size - step, 1) } else { min(size + step, largest) }
  }
}

// Stripes one square wide take the longest to flatten.
fn read_stack(site: Site) {
  site.lay_out("kop", 200, 1_000)
  stripes = paint_all("R", site.every_square(2))
  for layer in 0..32 {
    site.add_layer("{layer}")
    _ = site.draw("{layer}", 0, [stripes])
  }

  paths = ["sections/kop/packing", "sections/kop/rows/0", "shortages", "picture", "work", "changes"]
  for path in paths {
    read_near_limit(32, shown => {
      for layer in 0..32 {
        _ = site.call("PATCH", ["layers", "{layer}"], "\{\"hidden\":{layer >= shown}}")
      }

      site.time_to_get(path)
    })
  }
}

// The largest page has every proposal that a layer may have.
fn read_contests(site: Site) {
  site.add_layer("flag")
  _ = site.draw("flag", 0, [fill("W", 0, 0)])
  for _ in 0..60 {
    verify(site.draw("flag", 0, [fill("R", 0, 0)]).contested == 10_000, "the fill is contested")
  }

  read_near_limit(100, size => site.time_to_get("layers/flag/contests?limit={size * 100}"))
}

fn main() {
  server = start()
  director = join("director-with-a-long-name")
  read_stack(start_mosaic(director, 1_000, 200))
  read_contests(start_mosaic(director, 1_000, 10))
  stop(server, 10s)
}
