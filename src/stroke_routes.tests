import random
import tasks
import server/scenarios { day, kill, start, wait }
import /test/bodies { at, fill, new_mosaic, paint, paint_all, shift, swatch, upload }
import ./club { outcome, sign_up, with_flag, with_server }
import ./layer { max_history_size }
import ./sketches { ink, square }
import ./stripes { by_dee, flag, set_history_size, striped }
import ./strokes { Fill, Paint, Shift }

with scenarios

fn wall(color: Str, x: Int) -> List<Text> { List.filled_by(3, y => paint(color, x, y)) }

test "strokes show in the picture, by the order of the layers that aren't hidden" {
  with_flag(club => {
    expect club.draw(club.ann, 0, wall("R", 2) + [fill("B", 0, 0), shift(1, 0)]).body
      == `{"revision":1,"own_copy":1,"contested":0}`
    expect club.lines("picture") == "WBBRWW WBBRWW WBBRWW"

    expect club.bo.post("{club.home}/layers", `{"name":"top"}`).status() == 201
    expect club.bo.post("{club.home}/layers/top/strokes", upload(0, wall("R", 1))).status() == 200
    expect club.lines("picture") == "WRBRWW WRBRWW WRBRWW"
    expect club.dee.patch("{club.home}/layers/top", `{"position":0}`).status() == 204
    expect club.lines("picture") == "WBBRWW WBBRWW WBBRWW"
    club.set_hidden(true)
    expect club.lines("picture") == "WRWWWW WRWWWW WRWWWW"
  })
}

test "an offline fill stays behind the wall on its artist's copy, even after a restart" {
  with_flag(club => {
    expect club.draw(club.ann, 0, wall("R", 2)).int_at("revision") == 1
    expect club.draw(club.ann, 1, wall(".", 2) + [paint("W", 0, 0), shift(1, 0)]).status() == 200
    kill()
    start([])
    expect club.draw(club.bo, 1, [fill("B", 1, 1)]).int_at("contested") == 1
    expect club.lines("layers/flag") == ".WB... .BB... .BB..."
  })
}

test "an artist goes on from their own copy without fetching the layer" {
  with_flag(club => {
    expect club.draw(club.ann, 0, [paint("W", 5, 2), shift(0, 1)]).status() == 200
    own_copy = club.draw(club.bo, 0, wall("R", 1) + [shift(1, 0)]).int_at("own_copy")
    expect club.lines("layers/flag?revision={own_copy}") == "..R... ..R... ..R..."
    expect club.draw(club.bo, own_copy, [fill("B", 2, 0)]).int_at("contested") == 0
    expect club.lines("layers/flag") == "W.B... ..B... ..B..."
  })
}

test "an artist's own upload is unseen work, unless her base has it" {
  sends_own_copy = each(false, true)
  with_server(() => {
    ann = sign_up("ann")
    made = ann.post("/mosaics", new_mosaic(3, 1))
    layers = "/mosaics/{made.text_at("id")}/layers"
    expect ann.post(layers, `{"name":"flag"}`).status() == 201
    first = ann.post("{layers}/flag/strokes", upload(0, [paint("R", 0, 0)]))

    base = if sends_own_copy { first.int_at("own_copy") } else { 0 }
    second = ann.post("{layers}/flag/strokes", upload(base, [paint("B", 0, 0)]))
    expect second.int_at("contested") == if sends_own_copy { 0 } else { 1 }
    expect ann.get("{layers}/flag").text_at("lines.0") == if sends_own_copy { "B.." } else { "R.." }
  })
}

test "a square that was painted and then erased is contested by an upload that saw neither" {
  with_flag(club => {
    expect club.draw(club.ann, 0, [paint("R", 0, 0)]).int_at("own_copy") == 1
    expect club.draw(club.ann, 1, [paint(".", 0, 0)]).int_at("contested") == 0
    kill()
    start([])
    expect club.draw(club.bo, 0, [paint("B", 0, 0), paint("B", 1, 0)]).int_at("contested") == 1
    expect club.lines("layers/flag") == ".B.... ...... ......"
  })
}

test "when two artists happen to agree, neither can repaint the square without fetching it" {
  base = each(1, 2, 3)
  with_flag(club => {
    expect club.draw(club.ann, 0, [paint("R", 0, 0)]).int_at("own_copy") == 1
    expect club.draw(club.bo, 0, [paint("R", 0, 0)]).body
      == `{"revision":3,"own_copy":2,"contested":0}`
    contested = club.draw(club.bo, base, [paint("B", 0, 0)]).int_at("contested")
    expect contested == if base == 3 { 0 } else { 1 }
  })
}

test "an upload with any fault changes nothing" {
  with_flag(club => {
    good = paint("R", 0, 0)
    expect club.draw(club.cy, 0, [good]).status() == 403
    expect club.draw(club.ann, 1, [good]).text_at("error") == "unknown_base"
    expect club.draw(club.ann, 0, [good, paint("R", 6, 0)]).text_at("error") == "off_grid"
    expect club.draw(club.ann, 0, [good, fill("G", 1, 0)]).text_at("error") == "unknown_color"
    expect club.draw(club.ann, 0, []).status() == 400
    expect club.ann.post("{club.home}/layers/other/strokes", upload(0, [good])).status() == 404
    expect club.ann.get("{club.home}/layers/flag").int_at("revision") == 0
  })
}

test "when two artists upload at once, both land, apart from the square that they share" {
  with_flag(club => {
    contested = simulate(
      only: [],
      () => tasks.map([(club.ann, "R", 1), (club.bo, "B", 2)], ((artist, color, x)) => {
        club.draw(artist, 0, [paint(color, 0, 0), paint(color, x, 0)]).int_at("contested")
      }),
    )

    first = if contested[0] == 0 { "R" } else { "B" }
    expect contested.sorted() == [0, 1]
    expect club.lines("layers/flag") == "{first}RB... ...... ......"
  })
}

test "whatever fails, a shift that's acknowledged is kept, and a late retry doesn't repeat it" {
  set_time_limit(5m)
  with_flag(club => {
    ann = club.ann.with_header("idempotency-key", "k")
    strokes = [paint("R", 0, 0), shift(1, 0)]
    reply = simulate(() => club.draw(ann, 0, strokes))
    if reply.end is :status(200) { expect club.lines("layers/flag") == ".R.... ...... ......" }

    wait(3 * day)
    expect club.draw(ann, 0, strokes).status() == 200
    expect club.lines("layers/flag") == ".R.... ...... ......"
  })
}

// The squares of a line of 300 that have an even x.
fn evens(y: Int) -> List<Text> { List.filled_by(150, i => at(2 * i, y)) }

test "each of a line of patches reads back after a restart, and the first is still a base" {
  with_flag(new_mosaic(300, 8), club => {
    expect club.dee.put("{club.home}/palette/G", swatch("green", 9)).status() == 204
    stripes = List.filled_by(8, y => paint_all("R", evens(y)))
    expect club.draw(club.dee, 0, stripes).int_at("revision") == 1
    for y in 0..8 {
      expect club.draw(club.dee, y + 1, [paint_all("B", evens(y))]).int_at("revision") == y + 2
    }

    kill()
    start([])
    for revision in 1..=9 {
      lines = List.filled_by(8, y => (if y < revision - 1 { "B." } else { "R." }).repeat(150))
      expect club.lines("layers/flag?revision={revision}") == lines.join(" ")
    }

    expect club.draw(club.ann, 1, [paint("G", 0, 0), paint("G", 1, 0)]).body
      == `{"revision":11,"own_copy":10,"contested":1}`
    expect club.lines("layers/flag").starts_with("BGB.")
    expect club.lines("layers/flag?revision=10").starts_with("GGR.")
  })
}

test "an upload that fills or contests too many squares changes nothing" {
  with_flag(new_mosaic(1_000, 200), club => {
    white = fill("W", 0, 0)
    expect outcome(club.draw(club.ann, 0, List.filled(26, white))) == "422 too_much_filling"
    expect club.revision() == 0
    expect club.draw(club.ann, 0, List.filled(25, white)).status() == 200

    for _ in 0..3 {
      expect club.draw(club.ann, 0, [fill("R", 0, 0)]).int_at("contested") == 200_000
    }

    expect outcome(club.draw(club.ann, 0, [paint("B", 0, 0)])) == "409 too_many_contests"
    expect club.revision() == 7
  })
}

fn send(edit state: State, base: Int, stroke: Stroke) -> Receipt {
  seen = history.base_edition(state, access.writer_for(state, by_dee(), "m"), "flag", base)
  land(edit state, by_dee(), "m", "flag", replayed(seen, [stroke]))
}

fn dab(x: Int, y: Int) -> Stroke { :paint(Paint { color: ink('B'), squares: [square(x, y)] }) }

test "a layer's history is limited" {
  var state = striped(1, 1)
  set_history_size(edit state, max_history_size - 108)
  expect send(edit state, 1, dab(0, 0)) succeeds
  expect send(edit state, 2, dab(0, 0)) fails error.Error { status: 409, code: "history_full", .. }
}

test "a detailed layer has room for 50,000 uploads from two artists who send each dab" {
  var state = striped(200, 50), bases = [1, 1]
  before = flag(state).history_size
  for i in 0..200 {
    bases[i % 2] = send(edit state, bases[i % 2], dab(i, i % 50)).revision
  }

  expect (flag(state).history_size - before) / 200 * 50_000 < max_history_size
}

test "a repainted layer has room for 50,000 dabs that are all sent from one base" {
  var state = striped(200, 50)
  squares = List.filled_by(100 * each(8, 15, 20), n => square(n % 100 * 2, n / 100))
  base = send(edit state, 1, :paint(Paint { color: ink('W'), squares })).revision
  before = flag(state).history_size
  for x in 0..50 { expect send(edit state, base, dab(x, 0)).contested == 0 }

  expect (flag(state).history_size - before) / 50 * 50_000 < max_history_size
}

// What an artist's device takes as the base of its next upload.
type Habit = fetches | keeps_own_copy | stays_on_first

test "small uploads take a small part of the layer's size, whichever copies they come from" (
  habits: [Habit; 3],
  seed: u32,
) {
  var state = striped(100, 20), bases = [1, 1, 1], rng = random.new(seed)
  whole = flag(state).history_size
  for _ in 0..60 {
    (artist, x, y) = (rng.below(3), rng.below(100), rng.below(20))
    stroke = match rng.below(4) {
      0 => Stroke.shift(Shift { right: x, down: y })
      1 => Stroke.fill(Fill { color: ink('W'), at: square(x, y) })
      else => dab(x, y)
    }

    receipt = send(edit state, bases[artist], stroke)
    match habits[artist] {
      :fetches => bases[artist] = receipt.revision
      :keeps_own_copy => bases[artist] = receipt.own_copy
      :stays_on_first => {}
    }
  }

  expect flag(state).history_size / flag(state).revision < whole / 4
}

// Gives about half of the squares in some lines one color.
fn spray(edit rng: random.Rng, width: Int, height: Int) -> Stroke {
  top = rng.below(height)
  line_count = 1 + rng.below(height - top)
  squares = List.filled_by(line_count * width, n => square(n % width, top + n / width))
  :paint(Paint {
    color: ink("WRB."[rng.below(4)]),
    squares: squares.filter(_ => rng.below(2) == 0),
  })
}

fn edition_at(state: State, revision: Int) -> Edition {
  history.base_edition(state, access.writer_for(state, by_dee(), "m"), "flag", revision)
}

test "a history has room for 40,000 of any dab, whatever its base and whatever came before" (
  seed: u32,
) {
  set_time_limit(5m)
  var state = striped(1_000, 12), rng = random.new(seed), base = 1
  var last = Receipt { revision: 1, own_copy: 1, contested: 0 }
  for _ in 0..40 {
    base = [base, last.revision, last.own_copy, 1 + rng.below(last.revision)][rng.below(4)]
    is_small = rng.below(5) > 0
    stroke = if is_small {
      dab(rng.below(1_000), rng.below(12))
    } else {
      spray(edit rng, 1_000, 12)
    }

    (seen, before) = (edition_at(state, base), flag(state).history_size)
    last = send(edit state, base, stroke)

    if is_small {
      expect (flag(state).history_size - before) * 40_000 < max_history_size
    }

    expect edition_at(state, base) == seen
    expect edition_at(state, last.own_copy).drawing == replayed(seen, [stroke]).drawing
  }
}
