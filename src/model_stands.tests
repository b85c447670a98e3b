// The seats, bags and stock of the plain model in model.tests.
import json { Json }
import random
import server/scenarios { Reply }
import /test/bodies { copying, layout, swatch }
import ./club { Club, outcome, with_version }

// `layout` has "o", "_" or "x" for each place, and `bag` has a color for each card.
data PlainRow {
  name: Text,
  layout: List<Text>,
  bag: List<Text>? = none,
  seat_marks: List<Int> = [],  // the places that someone marked as seats
}

data Patch is Json { x: Int, y: Int, width: Int, height: Int }
data Stand { area: Patch, rows: List<PlainRow> }

pub data Stadium {
  stands: Map<Text, Stand> = Map(),
  stock: Map<Text, Int> = Map.of_pairs([("W", 100), ("R", 100), ("B", 100)]),
}

const stand_names: List<Text> = ["north", "south"]
const row_names: List<Text> = ["A", "B", "C", "D"]
const colors: List<Text> = ["W", "R", "B"]
const kinds: List<(Text, Text)> = [("seat", "o"), ("aisle", "_"), ("unusable", "x")]

// Cuts `squares` into slivers, so that each half of a place is a whole number of them, and returns
// the square of the first sliver after the place's middle.
fn square_for(place: Int, places: Int, squares: Int) -> Int {
  slivers =
    List.filled_by(squares, square => List.filled(2 * places, square)).flat_map(each => each)
  slivers[place * 2 * squares + squares]
}

// A row's cards, each with its place.
fn Stand.cards(self, index: Int, picture: [Text]) -> List<(Int, Text)> {
  places = @rows[index].layout
  y = @area.y + square_for(index, @rows.size, @area.height)
  var cards = List<(Int, Text)>()
  for place, kind in places {
    x = @area.x + square_for(place, places.size, @area.width)
    if kind == "o" { cards.push((place + 1, picture[y * 6 + x])) }
  }

  cards
}

fn counted(cards: [Text]) -> Map<Text, Int> {
  var counts = Map<Text, Int>()
  for card in cards { counts.increment(card) }
  counts
}

fn counts_at(reply: Reply, path: Str) -> Map<Text, Int> {
  json.decode<Map<Text, Int>>(reply.json_at(path))
}

fn pick(edit rng: random.Rng, choices: [Text]) -> Text { choices[rng.below(choices.size)] }

fn PlainRow.mark_count(self) -> Int { @layout.count(kind => kind != "o") }

// A seat mark lasts as long as its place stays a usable seat.
fn PlainRow.settled(self) -> PlainRow {
  PlainRow {
    ..self,
    seat_marks: @seat_marks.filter(at => at < @layout.size and @layout[at] == "o"),
  }
}

fn any_patch(edit rng: random.Rng) -> Patch {
  (x, y) = (rng.below(6), rng.below(3))
  Patch { x, y, width: 1 + rng.below(6 - x), height: 1 + rng.below(3 - y) }
}

fn Stadium.lay_out(edit self, club: Club, name: Str, edit rng: random.Rng) {
  area = any_patch(edit rng)
  var names = copy row_names
  rng.shuffle(edit names)
  names.truncate(1 + rng.below(4))

  earlier = @stands.get(name)?.rows else []
  rows = names.map(row_name => {
    kept = earlier.first_where(row => row.name == row_name)
      else PlainRow { name: row_name, layout: [] }
    PlainRow {
      ..kept,
      layout: List.filled_by(1 + rng.below(8), at => kept.layout.get(at) else "o"),
    }
  })

  consent = [none, some(false), some(true)][rng.below(3)]
  body = layout(json.encode(area), rows.map(row => (row.name, Int(row.layout.size))), consent)
  reply = club.lay_out(club.dee, name, body)

  losers = earlier.filter(was => {
    was.mark_count() > rows.filter(row => row.name == was.name).sum(row => row.mark_count())
  })

  if earlier.any(row => row.bag is not none and not names.has(row.name)) {
    expect outcome(reply) == "409 bag_packed"
  } else if losers.first() is some(row) and consent != some(true) {
    expect outcome(reply) == "409 would_lose_marks"
    expect reply.text_at("message").starts_with("row {row.name} ")
  } else {
    expect reply.status() == 204
    @stands[name] = Stand { area, rows: rows.map(row => row.settled()) }
  }
}

// Each aisle and unusable seat, by its row's name and its place.
fn marks_in(rows: [PlainRow]) -> Set<(Text, Int, Text)> {
  var found = Set<(Text, Int, Text)>()
  for row in rows {
    for place, kind in row.layout {
      if kind != "o" { found.add((row.name, place, kind)) }
    }
  }

  found
}

fn Stadium.copy_to(edit self, club: Club, name: Str, edit rng: random.Rng) {
  others = stand_names.filter(other => other != name)
  from = if rng.below(8) == 0 { copy name } else { pick(edit rng, others) }
  (area, is_mirrored) = (any_patch(edit rng), rng.below(2) == 0)
  drops_marks = rng.below(3) == 0
  body = copying(
    from,
    json.encode(area),
    mirror: if is_mirrored { true } else { none },
    drop_marks: if drops_marks or rng.below(2) == 0 { drops_marks } else { none },
  )

  reply = club.copy_to(club.dee, name, body)
  if from == name or not @stands.has(from) {
    expect reply.status() == if from == name { 400 } else { 404 }
    return
  }

  earlier = @stands.get(name)?.rows else []
  rows = @stands[from].rows.map(row => {
    size = row.layout.size
    PlainRow {
      name: row.name,
      layout: List.filled_by(size, at => row.layout[if is_mirrored { size - 1 - at } else { at }]),
      bag: earlier.first_where(was => was.name == row.name)?.bag,
      seat_marks: earlier.first_where(was => was.name == row.name)?.seat_marks else [],
    }
  })

  var lost = marks_in(earlier).difference(marks_in(rows))
  for row in rows {
    for at in row.seat_marks {
      if at < row.layout.size and row.layout[at] != "o" { lost.add((row.name, at, "o")) }
    }
  }

  if rows.count(row => row.bag is not none) < earlier.count(row => row.bag is not none) {
    expect outcome(reply) == "409 bag_packed"
  } else if not drops_marks
      and earlier.first_where(row => lost.any(mark => mark.0 == row.name)) is some(loser) {
    expect outcome(reply) == "409 would_lose_marks"
    expect reply.text_at("message").starts_with("row {loser.name} ")
  } else {
    expect reply.status() == 204
    @stands[name] = Stand { area, rows: rows.map(row => row.settled()) }
  }
}

fn Stadium.remove(edit self, club: Club, name: Str) {
  is_packed = @stands[name].rows.any(row => row.bag is not none)
  expect club.dee.delete("{club.home}/sections/{name}").status()
    == if is_packed { 409 } else { 204 }
  if not is_packed { _ = @stands.swap_remove(name) }
}

// Marks, packs or unpacks one row. Cy is the captain of "north" alone.
fn Stand.look_after(edit self, club: Club, name: Str, picture: [Text], edit rng: random.Rng) {
  (index, is_cy) = (rng.below(@rows.size), rng.below(2) == 0)
  by = if is_cy { club.cy } else { club.dee }
  var row = copy @rows[index]
  reply = match rng.below(7) {
    0 | 1 => {
      first = rng.below(row.layout.size)
      last = first + rng.below(row.layout.size - first)
      (kind, symbol) = kinds[rng.below(3)]
      for at in first..=last {
        row.layout[at] = symbol
        if kind == "seat" { row.seat_marks.push(at) }
      }

      club.mark(by, name, [(row.name, first + 1, last + 1, kind)])
    }
    2 | 3 => {
      right = @cards(index, picture).map(card => card.1)
      bag = if rng.below(2) == 0 {
        right
      } else {
        List.filled_by(rng.below(6), _ => pick(edit rng, colors))
      }

      row.bag = bag
      club.pack(by, name, row.name, json.encode(counted(bag)))
    }
    else => {
      row.bag = none
      club.unpack(by, name, row.name)
    }
  }

  is_allowed = not is_cy or name == "north"
  expect reply.status() == if is_allowed { 204 } else { 403 }
  if is_allowed { @rows[index] = row.settled() }
}

pub fn Stadium.take_any_step(edit self, club: Club, picture: [Text], edit rng: random.Rng) {
  (name, choice) = (pick(edit rng, stand_names), rng.below(12))
  if choice >= 10 {
    @copy_to(club, name, edit rng)
  } else if choice < 2 or not @stands.has(name) {
    @lay_out(club, name, edit rng)
  } else if choice == 2 {
    @remove(club, name)
  } else if choice == 3 {
    (color, stock) = (pick(edit rng, colors), rng.below(12))
    @stock[color] = stock
    expect club.dee.put("{club.home}/palette/{color}", swatch(color, stock)).status() == 204
  } else {
    @stands[name].look_after(club, name, picture, edit rng)
  }
}

// Following the corrections, a card at a time, has to leave the bag with the row's cards.
fn expect_corrected(listed: Reply, take bag: List<Text>, cards: [Text]) {
  expect counts_at(listed, "bag.packed") == counted(bag)
  for color, count in counts_at(listed, "bag.remove") {
    for _ in 0..count {
      _ = bag.remove(bag.find(color) else panic("that card isn't in the bag"))
    }
  }

  for color, count in counts_at(listed, "bag.add") { bag.grow_by(count, color) }
  expect bag.sorted() == cards.sorted()
}

// Returns the colors of all the section's cards.
fn Stand.expect_same(self, club: Club, name: Str, version: Int, picture: [Text]) -> List<Text> {
  (shown, packing) = (club.get("sections/{name}"), club.get("sections/{name}/packing"))
  expect shown.int_at("rows.size") == @rows.size and packing.int_at("rows.size") == @rows.size
  expect packing.int_at("version") == version
  expect shown.json_at("area") == json.encode(@area)

  var all_cards = List<Text>()
  for index, row in @rows {
    expect shown.text_at("rows.{index}.layout") == row.layout.join("")
    listed = club.row(name, row.name)
    expect with_version(version, packing.json_at("rows.{index}")) == listed.body

    cards = @cards(index, picture)
    expect cards == List.filled_by(listed.int_at("cards.size"), i => {
      (listed.int_at("cards.{i}.place"), listed.text_at("cards.{i}.color"))
    })

    needs = cards.map(card => card.1)
    expect counts_at(listed, "needs") == counted(needs)
    expect listed.contains(`"bag"`) == (row.bag is not none)
    if row.bag is some(bag) { expect_corrected(listed, bag, needs) }
    all_cards.extend(needs)
  }

  expect counts_at(packing, "needs") == counted(all_cards)
  all_cards
}

// What's left of `cards` when each of `others` has taken one of its color away.
fn without(take cards: List<Text>, others: [Text]) -> List<Text> {
  for other in others {
    if cards.find(other) is some(at) { _ = cards.remove(at) }
  }

  cards
}

// One row of the stadium, with the colors that it holds up for some picture.
data Need { section: Text, row: PlainRow, cards: List<Text> }

fn Stadium.needs(self, picture: [Text]) -> List<Need> {
  var needs = List<Need>()
  for section in @stands.keys().sorted() {
    for index, row in @stands[section].rows {
      cards = @stands[section].cards(index, picture).map(card => card.1)
      needs.push(Need { section, row, cards })
    }
  }

  needs
}

fn Need.status(self) -> Text {
  if @row.bag is none and @row.layout.has("o") { return "unpacked" }
  if @row.bag is some(bag) and bag.sorted() != @cards.sorted() { "wrong" } else { "ready" }
}

fn Need.to_add(self) -> List<Text> { without(@cards, @row.bag else return []) }

fn Need.to_remove(self) -> List<Text> { without(@row.bag else return [], @cards) }

fn Need.expect_listed(self, reply: Reply, path: Str) {
  expect reply.text_at("{path}.section") == @section and reply.text_at("{path}.row") == @row.name
  expect reply.json_at(path).contains(`"bag"`) == (@row.bag is not none)
  if @row.bag is some(bag) {
    expect counts_at(reply, "{path}.bag.packed") == counted(bag)
    expect counts_at(reply, "{path}.bag.add") == counted(@to_add())
    expect counts_at(reply, "{path}.bag.remove") == counted(@to_remove())
  }
}

fn expect_totals(reply: Reply, needs: [Need]) {
  for status in ["unpacked", "wrong", "ready"] {
    expect reply.int_at("totals.{status}") == needs.count(need => need.status() == status)
  }

  expect counts_at(reply, "totals.add") == counted(needs.flat_map(need => need.to_add()))
  expect counts_at(reply, "totals.remove") == counted(needs.flat_map(need => need.to_remove()))
}

fn Stadium.expect_work(self, club: Club, version: Int, picture: [Text]) {
  (reply, needs) = (club.get("work"), @needs(picture))
  left = needs.filter(need => need.status() != "ready")
  expect reply.int_at("version") == version and reply.int_at("rows.size") == left.size
  for i, need in left {
    need.expect_listed(reply, "rows.{i}")
    expect counts_at(reply, "rows.{i}.needs") == counted(need.cards)
  }

  expect_totals(reply, needs)
}

pub fn Stadium.expect_same(self, club: Club, version: Int, picture: [Text]) {
  expect club.get("sections").int_at("sections.size") == @stands.size
  var cards = List<Text>()
  for name, stand in @stands {
    cards.extend(stand.expect_same(club, name, version, picture))
  }

  @expect_work(club, version, picture)
  shortages = club.get("shortages")
  expect shortages.int_at("version") == version
  @expect_colors(shortages, cards)
}

fn Stadium.expect_colors(self, shortages: Reply, cards: [Text]) {
  expect shortages.int_at("colors.size") == colors.size
  for i, color in colors {
    needed = cards.count(card => card == color)
    expect shortages.text_at("colors.{i}.color") == color
    expect shortages.int_at("colors.{i}.needed") == needed
    expect shortages.int_at("colors.{i}.stock") == @stock[color]
    expect shortages.int_at("colors.{i}.short") == max(needed - @stock[color], 0)
  }
}

pub fn Stadium.expect_changes(self, reply: Reply, first: [Text], second: [Text]) {
  (earlier, needs) = (@needs(first), @needs(second))
  var listed = 0
  for i, need in needs {
    seats = List
      .filled_by(need.cards.size, at => need.cards[at] != earlier[i].cards[at])
      .count(differs => differs)
    if seats == 0 { continue }
    need.expect_listed(reply, "rows.{listed}")
    expect reply.int_at("rows.{listed}.seats") == seats
    listed += 1
  }

  expect reply.int_at("rows.size") == listed
  expect_totals(reply, needs)
  @expect_colors(reply, needs.flat_map(need => need.cards))
}
