// Runs generated steps on the server and on a slow, plain model, which uses none of its code.
import random
import server/scenarios
import /test/bodies { approval, at, fill, new_layer, paint, restoring, ruling, shift, upload }
import ./club { Club, outcome, with_flag }
import ./model_stands { Stadium }

// A square of a layer. Its id goes with it through shifts. `work` names each upload and ruling that
// has gone into it.
data Cell { id: Int, color: Text, work: List<Int> = [] }

// 6 by 3, in reading order.
type Grid = List<Cell>

fn blank() -> Grid { List.filled_by(18, id => Cell { id, color: "." }) }

fn position(grid: Grid, id: Int) -> Int {
  grid.find_where(cell => cell.id == id) else panic("lost")
}

fn shifted(grid: Grid, right: Int, down: Int) -> Grid {
  List.filled_by(18, n => grid[(n / 6 - down).floor_mod(3) * 6 + (n % 6 - right).floor_mod(6)])
}

fn flood(edit grid: Grid, start: Int, color: Str) {
  var wet = Set.of([start])
  for _ in 0..18 {
    for n in 0..18 {
      touches = wet.any(m => (m / 6 - n / 6).abs() + (m % 6 - n % 6).abs() == 1)
      if touches and grid[n].color == grid[start].color { wet.add(n) }
    }
  }

  for n in wet { grid[n].color = color }
}

// An artist's device, with what they've done since they were last in touch.
data Device {
  base: Int = 0,
  seen: Grid = blank(),
  grid: Grid = blank(),
  strokes: List<Text> = [],
  shifts: List<(Int, Int)> = [],
}

data PlainLayer {
  name: Text,
  grid: Grid = blank(),
  revision: Int = 0,
  is_hidden: Bool = false,
  proposals: Map<Int, List<(Int, Text)>> = Map(),  // by the cell's id: a revision and a color
  devices: List<Device> = [Device {}, Device {}],
  director_saw: (Int, Grid) = (0, blank()),
}

data Model {
  layers: List<PlainLayer>,  // from the bottom up
  stadium: Stadium = Stadium {},
  versions: List<List<Text>> = [],       // their pictures, oldest first
  shown: (Text, List<Text>) = ("", []),  // the draft and the picture that the director last saw
}

const layer_names: List<Text> = ["flag", "crest", "sky"]

type Level = Int where 0 <= it < 3
type Artist = Int where 0 <= it < 2
type Position = Int where 0 <= it < 18
type Distance = Int where -7 <= it <= 7

table Paint | symbol: Str {
  red       | "R"
  blue      | "B"
  erase     | "."
}

type Step =
  | dab(Artist, Position, Paint)
  | pour(Artist, Position, Paint)
  | slide(Artist, Distance, Distance)
  | send(Artist, fetches: Bool)
  | look
  | rule(List<Position>, Paint)
  | hide(Bool)

fn PlainLayer.path(self, club: Club) -> Text { "{club.home}/layers/{@name}" }

fn PlainLayer.send(edit self, club: Club, artist: Artist, fetches: Bool) {
  var device = copy @devices[artist], contested = 0
  if device.strokes.is_empty() { return }
  body = upload(device.base, device.strokes)
  reply = [club.ann, club.bo][artist].post("{@path(club)}/strokes", body)
  @revision = reply.int_at("revision")

  for edit cell in device.grid {
    if cell.color == device.seen[position(device.seen, cell.id)].color { continue }
    edit current = @grid[position(@grid, cell.id)]
    has_seen_all = current.work.all(each => cell.work.has(each))
    cell.work.push(@revision)
    if @proposals.has(cell.id) or (not has_seen_all and current.color != cell.color) {
      @proposals.get_or_insert(cell.id, []).push((@revision, cell.color))
      contested += 1
    } else {
      current.color = cell.color
      current.work.push(@revision)
    }
  }

  for (right, down) in device.shifts { @grid = shifted(@grid, right, down) }

  expect reply.int_at("contested") == contested
  @devices[artist] = if fetches {
    Device { base: @revision, seen: @grid, grid: @grid }
  } else {
    Device { base: reply.int_at("own_copy"), seen: device.grid, grid: device.grid }
  }
}

// The director points at squares as they were when she last looked.
fn PlainLayer.rule(edit self, club: Club, squares: [Position], color: Str) {
  (base, seen) = copy @director_saw
  body = ruling(base, color, squares.map(n => at(n % 6, n / 6)))
  reply = club.dee.post("{@path(club)}/rulings", body)
  ids = squares.map(n => seen[n].id)
  if not ids.all(id => @proposals.get(id) is some(made) and made.all(each => each.0 <= base)) {
    expect reply.status() == 409
    return
  }

  @revision = reply.int_at("revision")
  for id in ids {
    _ = @proposals.swap_remove(id)
    edit cell = @grid[position(@grid, id)]
    cell.color = color
    cell.work.push(@revision)
  }
}

fn PlainLayer.step(edit self, club: Club, step: Step) {
  match step {
    :dab(artist, n, color) => {
      @devices[artist].grid[n].color = color.symbol
      @devices[artist].strokes.push(paint(color.symbol, n % 6, n / 6))
    }
    :pour(artist, n, color) => {
      flood(edit @devices[artist].grid, n, color.symbol)
      @devices[artist].strokes.push(fill(color.symbol, n % 6, n / 6))
    }
    :slide(artist, right, down) => {
      edit device = @devices[artist]
      device.grid = shifted(device.grid, right, down)
      device.shifts.push((right, down))
      device.strokes.push(shift(right, down))
    }
    :send(artist, fetches) => @send(club, artist, fetches)
    :look => @director_saw = (@revision, @grid)
    :rule(squares, color) => @rule(club, squares, color.symbol)
    :hide(is_hidden) => {
      @is_hidden = is_hidden
      expect club.dee.patch(@path(club), "\{\"hidden\":{is_hidden}}").status() == 204
    }
  }
}

fn PlainLayer.expect_same(self, club: Club) {
  expect club.lines("layers/{@name}").replace(" ", "") == @grid.map(cell => cell.color).join("")

  contests = club.dee.get("{@path(club)}/contests")
  expect contests.int_at("contests.size") == @proposals.size
  for i in 0..@proposals.size {
    cell = @grid[contests.int_at("contests.{i}.y") * 6 + contests.int_at("contests.{i}.x")]
    colors = List.filled_by(
      contests.int_at("contests.{i}.proposals.size"),
      j => contests.text_at("contests.{i}.proposals.{j}.color"),
    )
    expect @proposals.get(cell.id).map(made => made.map(each => each.1)) == some(colors)
  }
}

// A color for each square, in reading order.
fn Model.picture(self) -> List<Text> {
  List.filled_by(18, n => {
    top = @layers.last_where(layer => not layer.is_hidden and layer.grid[n].color != ".")
    if top is some(layer) { layer.grid[n].color } else { "W" }
  })
}

fn Model.packing_picture(self) -> List<Text> { @versions.last() else @picture() }

fn Model.approve(edit self, club: Club) {
  reply = club.approve(approval(@shown.0))
  if @shown.1 != @picture() {
    expect outcome(reply) == "409 picture_changed"
    return
  }

  @versions.push(@shown.1)
  expect reply.int_at("number") == @versions.size
}

fn Model.restore(edit self, club: Club, number: Int) {
  reply = club.approve(restoring(number))
  if not (1 <= number <= @versions.size) {
    expect reply.status() == 404
    return
  }

  @versions.push(@versions[number - 1])
  expect reply.int_at("number") == @versions.size
}

// She mostly looks just before she approves.
fn Model.direct(edit self, club: Club, edit rng: random.Rng) {
  choice = rng.below(6)
  if choice == 0 { return @restore(club, rng.below(@versions.size + 2)) }
  if choice <= 3 { @shown = (club.draft(), @picture()) }
  if choice >= 2 { @approve(club) }
}

// Each end is a version, or is left out.
fn Model.expect_changes(self, club: Club, edit rng: random.Rng) {
  var first = @packing_picture(), second = @picture(), query = List<Text>()
  if not @versions.is_empty() and rng.below(3) == 0 {
    since = rng.below(@versions.size)
    first = @versions[since]
    query.push("since={since + 1}")
  }

  is_to_draft = @versions.is_empty() or rng.below(3) > 0
  if not is_to_draft {
    to = rng.below(@versions.size)
    second = @versions[to]
    query.push("to={to + 1}")
  }

  reply = club.get("changes?{query.join("&")}")
  @stadium.expect_changes(reply, first, second)
  expect reply.contains(`"draft"`) == is_to_draft
  if is_to_draft { expect reply.text_at("draft") == club.draft() }
}

fn Model.expect_same(self, club: Club) {
  listed = club.get("layers")
  for level, layer in @layers {
    expect listed.text_at("layers.{level}.name") == layer.name
    expect listed.json_at("layers.{level}.hidden") == "{layer.is_hidden}"
    layer.expect_same(club)
  }

  expect club.lines("picture").replace(" ", "") == @picture().join("")
  expect club.get("versions").int_at("versions.size") == @versions.size
  @stadium.expect_same(club, @versions.size, @packing_picture())
}

// One to three squares, which were mostly contested when the director last looked.
fn PlainLayer.any_squares(self, edit rng: random.Rng) -> List<Position> {
  contested = @proposals.keys().map(id => position(@director_saw.1, id))
  List.filled_by(1 + rng.below(3), _ => {
    Position(if rng.below(6) > 0 and rng.choice(contested) is some(n) { n } else { rng.below(18) })
  })
}

fn PlainLayer.any_step(self, edit rng: random.Rng) -> Step {
  (artist, n, color) = (rng.below(2), rng.below(18), Paint.all[rng.below(3)])
  match rng.below(20) {
    0..=4 => :dab(artist, n, color)
    5 | 6 => :pour(artist, n, color)
    7 => :slide(artist, rng.below(15) - 7, rng.below(15) - 7)
    8..=11 => :send(artist, rng.below(2) == 0)
    12..=14 => :look
    15..=18 => :rule(@any_squares(edit rng), color)
    else => :hide(rng.below(3) == 0)
  }
}

fn Model.restack(edit self, club: Club, from: Level, to: Level) {
  moved = @layers.remove(from)
  expect club.dee.patch(moved.path(club), "\{\"position\":{to}}").status() == 204
  @layers.insert(to, moved)
}

fn Model.take_any_step(edit self, club: Club, edit rng: random.Rng) {
  match rng.below(30) {
    0 => @restack(club, rng.below(3), rng.below(3))
    1..=7 => @stadium.take_any_step(club, @packing_picture(), edit rng)
    else => {
      // Most of the work is on one layer, so that artists get in each other's way.
      name = layer_names[[0, 0, 0, 0, 1, 2][rng.below(6)]]
      edit layer = @layers.first_where(each => each.name == name) else panic("lost")
      layer.step(club, layer.any_step(edit rng))
    }
  }
}

// A session has to be long for contests to open, meet later strokes, and close again.
test "the server agrees with a plain model" (seed: u32) with scenarios {
  set_time_limit(5m)
  with_flag(club => {
    for name in layer_names[1..] {
      expect club.bo.post("{club.home}/layers", new_layer(name)).status() == 201
    }

    var model = Model { layers: layer_names.map(name => PlainLayer { name }) }
    var rng = random.new(seed)

    // The lists follow the draft until the director starts to approve.
    first_approval = rng.below(40)
    for round in 0..40 {
      for _ in 0..16 {
        model.take_any_step(club, edit rng)
        if round >= first_approval and rng.below(12) == 0 { model.direct(club, edit rng) }
      }

      model.expect_same(club)
      model.expect_changes(club, edit rng)
    }

    for at, picture in model.versions {
      expect club.lines("versions/{at + 1}").replace(" ", "") == picture.join("")
    }
  })
}
