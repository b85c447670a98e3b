// Runs generated steps on the server and on a slow, plain model, which uses none of its code.
import json
import random
import server/scenarios
import ./club { Club, at, fill, paint, ruling, shift, with_north }

// A square of a layer. Its id goes with it through shifts. `work` names each upload and ruling that
// has gone into it.
data Cell { id: Int, color: Text, work: List<Int> = [] }

// 6 by 3, in reading order.
type Grid = List<Cell>

fn blank() -> Grid { List.filled_by(18, id => Cell { id, color: "." }) }

fn position(grid: Grid, id: Int) -> Int {
  grid.find_where(cell => cell.id == id) else panic("lost")
}

fn shifted(grid: Grid, right: Int, down: Int) -> Grid {
  List.filled_by(18, n => grid[(n / 6 - down).floor_mod(3) * 6 + (n % 6 - right).floor_mod(6)])
}

fn flood(edit grid: Grid, start: Int, color: Str) {
  var wet = Set.of([start])
  for _ in 0..18 {
    for n in 0..18 {
      touches = wet.any(m => (m / 6 - n / 6).abs() + (m % 6 - n % 6).abs() == 1)
      if touches and grid[n].color == grid[start].color { wet.add(n) }
    }
  }

  for n in wet { grid[n].color = color }
}

// An artist's device, with what they've done since they were last in touch.
data Device {
  base: Int = 0,
  seen: Grid = blank(),
  grid: Grid = blank(),
  strokes: List<Text> = [],
  shifts: List<(Int, Int)> = [],
}

data Model {
  layer: Grid = blank(),
  revision: Int = 0,
  proposals: Map<Int, List<Text>> = Map(),  // by the cell's id
  devices: List<Device> = [Device {}, Device {}],
  is_usable: List<Bool> = List.filled(3, true),  // in row A
  bag: List<Text>? = none,                       // row A's
}

type Artist = Int where 0 <= it < 2
type Position = Int where 0 <= it < 18
type Place = Int where 0 <= it < 3
type Distance = Int where -7 <= it <= 7

table Paint | symbol: Str {
  red       | "R"
  blue      | "B"
  erase     | "."
}

type Step =
  | dab(Artist, Position, Paint)
  | pour(Artist, Position, Paint)
  | slide(Artist, Distance, Distance)
  | send(Artist, fetches: Bool)
  | rule(Position, Paint)
  | toggle(Place)
  | pack

fn Model.send(edit self, club: Club, artist: Artist, fetches: Bool) {
  var device = copy @devices[artist], contested = 0
  if device.strokes.is_empty() { return }
  for edit cell in device.grid {
    if cell.color == device.seen[position(device.seen, cell.id)].color { continue }
    edit current = @layer[position(@layer, cell.id)]
    has_seen_all = current.work.all(each => cell.work.has(each))
    cell.work.push(@revision)
    if @proposals.has(cell.id) or (not has_seen_all and current.color != cell.color) {
      @proposals.get_or_insert(cell.id, []).push(cell.color)
      contested += 1
    } else {
      current.color = cell.color
      current.work.push(@revision)
    }
  }

  for (right, down) in device.shifts { @layer = shifted(@layer, right, down) }

  reply = club.draw([club.ann, club.bo][artist], device.base, device.strokes)
  expect reply.int_at("contested") == contested
  @revision = reply.int_at("revision")
  @devices[artist] = if fetches {
    Device { base: @revision, seen: @layer, grid: @layer }
  } else {
    Device { base: reply.int_at("own_copy"), seen: device.grid, grid: device.grid }
  }
}

// Row A is at the bottom, and its three places have the middles of squares 1, 3 and 5.
fn Model.cards(self) -> List<Text> {
  [0, 1, 2]
    .filter(place => @is_usable[place])
    .map(place => @layer[13 + 2 * place].color.replace(".", "W"))
}

fn Model.step(edit self, club: Club, step: Step) {
  match step {
    :dab(artist, n, color) => {
      @devices[artist].grid[n].color = color.symbol
      @devices[artist].strokes.push(paint(color.symbol, n % 6, n / 6))
    }
    :pour(artist, n, color) => {
      flood(edit @devices[artist].grid, n, color.symbol)
      @devices[artist].strokes.push(fill(color.symbol, n % 6, n / 6))
    }
    :slide(artist, right, down) => {
      edit device = @devices[artist]
      device.grid = shifted(device.grid, right, down)
      device.shifts.push((right, down))
      device.strokes.push(shift(right, down))
    }
    :send(artist, fetches) => @send(club, artist, fetches)
    :rule(n, color) => {
      body = ruling(@revision, color.symbol, [at(n % 6, n / 6)])
      reply = club.dee.post("{club.home}/layers/flag/rulings", body)
      if @proposals.swap_remove(@layer[n].id) is none {
        expect reply.status() == 409
      } else {
        @layer[n].color = color.symbol
        @layer[n].work.push(@revision)
        @revision = reply.int_at("revision")
      }
    }
    :toggle(place) => {
      @is_usable[place] = not @is_usable[place]
      kind = if @is_usable[place] { "seat" } else { "unusable" }
      expect club.mark(club.cy, [("A", place + 1, place + 1, kind)]).status() == 204
    }
    :pack => {
      var counts = Map<Text, Int>()
      for card in @cards() { counts.increment(card) }
      body = "\{\"packed\":{json.encode(counts)}}"
      expect club.cy.put("{club.home}/sections/north/rows/A/bag", body).status() == 204
      @bag = @cards()
    }
  }
}

fn Model.expect_same(self, club: Club) {
  expect club.lines("layers/flag").replace(" ", "") == @layer.map(cell => cell.color).join("")

  contests = club.dee.get("{club.home}/layers/flag/contests")
  expect contests.int_at("contests.size") == @proposals.size
  for i in 0..@proposals.size {
    cell = @layer[contests.int_at("contests.{i}.y") * 6 + contests.int_at("contests.{i}.x")]
    colors = List.filled_by(
      contests.int_at("contests.{i}.proposals.size"),
      j => contests.text_at("contests.{i}.proposals.{j}.color"),
    )
    expect @proposals.get(cell.id) == some(colors)
  }

  row = club.cy.get("{club.home}/sections/north/rows/A")
  expect List.filled_by(row.int_at("cards.size"), i => row.text_at("cards.{i}.color")) == @cards()

  // Following the corrections, a card at a time, has to leave the bag with the row's cards.
  var bag = @bag else return
  for color, count in json.decode<Map<Text, Int>>(row.json_at("bag.remove")) {
    for _ in 0..count {
      _ = bag.remove(bag.find(color) else panic("that card isn't in the bag"))
    }
  }

  for color, count in json.decode<Map<Text, Int>>(row.json_at("bag.add")) {
    bag.grow_by(count, color)
  }

  expect bag.sorted() == @cards().sorted()
}

fn any_step(edit rng: random.Rng) -> Step {
  (artist, n, color) = (rng.below(2), rng.below(18), Paint.all[rng.below(3)])
  match rng.below(20) {
    0..=4 => :dab(artist, n, color)
    5 | 6 => :pour(artist, n, color)
    7 => :slide(artist, rng.below(15) - 7, rng.below(15) - 7)
    8..=10 => :send(artist, rng.below(2) == 0)
    11..=17 => :rule(n, color)
    18 => :toggle(rng.below(3))
    else => :pack
  }
}

// A session has to be long for contests to open, meet later strokes, and close again.
test "the server agrees with a plain model" (seed: u32) with scenarios {
  set_time_limit(5m)
  with_north(club => {
    var model = Model {}, rng = random.new(seed)
    for _ in 0..40 {
      for _ in 0..8 { model.step(club, any_step(edit rng)) }
      model.expect_same(club)
    }
  })
}
