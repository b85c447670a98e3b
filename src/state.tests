// These tests break each rule in `State.rules` on purpose. The routes never do, so nothing else
// would notice if a rule were weakened or removed.
import ./cards { Tally }
import ./color { Color }
import ./crew { Role }
import ./mosaic { Swatch }
import ./names { Name }
import ./seating { Area, Place, Row }
import ./sketches { first, ink }

fn put_mosaic(edit state: State, make_edit: fn(edit Mosaic)) {
  palette = Map.of_pairs([(Color(ink('W')), Swatch { name: "white", stock: 9 })])
  var grid = Mosaic { title: "Derby", width: 4, height: 2, background: ink('W'), palette }
  make_edit(edit grid)
  state.mosaics.put("m", Private("m", grid))
}

fn appoint(edit state: State, name: Str, role: Role) {
  state.set_post("m", name, Post {
    name,
    role,
    sections: if role is :captain { ["north", "west"] } else { [] },
  })
}

fn put_layer(edit state: State, name: Str) {
  state.layers.put(("m", name), Private("m", Layer { position: 0 }))
}

fn put_revision(edit state: State, revision: Int, lines: Str) {
  state.revisions.put(("m", "flag", revision), Private("m", SavedRevision.of(first(lines))))
}

fn put_proposal(edit state: State, revision: Int) {
  state.proposals.put(("m", "flag", revision), Private("m", Proposal {
    artist: "ann",
    inks: Map(),
  }))
}

fn put_version(edit state: State, number: Int, by: Str) {
  state.versions.put(("m", number), Private("m", Version { by }))
}

fn put_picture(edit state: State, number: Int, color: Color) {
  saved = SavedPicture { width: 4, height: 2, background: color, runs: [] }
  state.pictures.put(("m", number), Private("m", saved))
}

fn seats(name: Name, places: Int, bag: Tally? = none) -> Row {
  Row { name, places: List.filled(places, Place.seat), bag }
}

// Row A is packed, and row B isn't.
fn stand() -> Section {
  Section {
    area: Area { x: 0, y: 0, width: 1, height: 1 },
    rows: [seats("A", 2, Map.of_pairs([(Color(ink('W')), Size(2))])), seats("B", 2)],
  }
}

fn put_section(edit state: State, name: Str, make_edit: fn(edit Section)) {
  var section = stand()
  make_edit(edit section)
  state.sections.put(("m", name), Private("m", section))
}

// Returns whether the rules let `user` make this edit to a mosaic that Dee directs, with Ann as an
// artist and Cy as the captain of "north" and "west". Only "west" has no packed bag.
fn is_allowed(user: Str, make_edit: fn(edit State)) -> Bool {
  var before = State {}
  put_mosaic(edit before, _ => {})
  appoint(edit before, "dee", :director)
  appoint(edit before, "ann", :artist)
  appoint(edit before, "cy", :captain)
  put_layer(edit before, "flag")
  put_revision(edit before, 0, ".")
  put_proposal(edit before, 0)
  put_version(edit before, 1, "dee")
  put_picture(edit before, 1, ink('W'))
  for name in ["north", "south"] {
    put_section(edit before, name, _ => {})
  }

  put_section(edit before, "west", section => section.rows[0].bag = none)

  var after = copy before, tx = saved_state.fake_tx(user, Moment.epoch())
  make_edit(edit after)
  saved_state.run_rules(before, after, edit tx)
  tx.broken_rule is none
}

// Returns who may make this edit, among that crew and a rival.
fn allowed(make_edit: fn(edit State)) -> Text {
  ["dee", "ann", "cy", "rival"].filter(user => is_allowed(user, make_edit)).join(" ")
}

test "only a director changes a mosaic" {
  expect allowed(state => put_mosaic(edit state, grid => grid.title = "Final")) == "dee"
}

test "a mosaic keeps its size, its background and its colors" {
  expect allowed(state => put_mosaic(edit state, grid => grid.width = 3)) == ""
  expect allowed(state => put_mosaic(edit state, grid => grid.height = 3)) == ""
  expect allowed(state => put_mosaic(edit state, grid => grid.background = ink('R'))) == ""
  expect allowed(state => put_mosaic(edit state, grid => grid.palette.clear())) == ""
  expect allowed(state => state.mosaics.remove("m")) == ""
}

test "only a director changes a crew, though anyone may leave" {
  expect allowed(state => appoint(edit state, "rival", :artist)) == "dee"
  expect allowed(state => appoint(edit state, "ann", :director)) == "dee"
  expect allowed(state => state.remove_post("m", "ann")) == "dee ann"
}

test "only an artist or a director changes a layer" {
  expect allowed(state => put_layer(edit state, "crest")) == "dee ann"
  expect allowed(state => put_revision(edit state, 1, "R")) == "dee ann"
}

test "a revision never changes" {
  expect allowed(state => put_revision(edit state, 0, "R")) == ""
  expect allowed(state => state.revisions.remove(("m", "flag", 0))) == ""
}

test "an artist makes a proposal, and only a director settles it" {
  expect allowed(state => put_proposal(edit state, 1)) == "dee ann"
  expect allowed(state => state.proposals.remove(("m", "flag", 0))) == "dee"
}

test "only a director approves a picture" {
  expect allowed(state => put_version(edit state, 2, "dee")) == "dee"
  expect allowed(state => put_picture(edit state, 2, ink('R'))) == "dee"
}

test "a version never changes" {
  expect allowed(state => put_version(edit state, 1, "ann")) == ""
  expect allowed(state => put_picture(edit state, 1, ink('R'))) == ""
  expect allowed(state => state.versions.remove(("m", 1))) == ""
  expect allowed(state => state.pictures.remove(("m", 1))) == ""
}

test "an approval changes no layer, contest, mark, bag or stock" {
  (is_picture, other_edit) = (each(true, false), each(0..5))
  expect allowed(state => {
    if is_picture {
      put_picture(edit state, 2, ink('R'))
    } else {
      put_version(edit state, 2, "dee")
    }

    match other_edit {
      0 => put_mosaic(edit state, grid => grid.title = "Final")
      1 => put_layer(edit state, "crest")
      2 => put_revision(edit state, 1, "R")
      3 => state.proposals.remove(("m", "flag", 0))
      else => put_section(edit state, "north", put_aisle)
    }
  }) == ""
}

fn put_aisle(edit section: Section) { section.rows[0].places[0] = :aisle }

test "a director adds or removes a section, and its captain may edit it" {
  expect allowed(state => put_section(edit state, "north", put_aisle)) == "dee cy"
  expect allowed(state => put_section(edit state, "south", put_aisle)) == "dee"
  expect allowed(state => put_section(edit state, "east", put_aisle)) == "dee"
  expect allowed(state => state.sections.remove(("m", "west"))) == "dee"
}

fn allowed_in_north(make_edit: fn(edit Section)) -> Text {
  allowed(state => put_section(edit state, "north", make_edit))
}

test "only a director changes a section's area or rows" {
  expect allowed_in_north(section => section.area.x = 1) == "dee"
  expect allowed_in_north(section => section.rows.push(seats("C", 1))) == "dee"
  expect allowed_in_north(section => section.rows.truncate(1)) == "dee"
  expect allowed_in_north(section => section.rows.reverse()) == "dee"
  expect allowed_in_north(section => section.rows[1].name = "C") == "dee"
  expect allowed_in_north(section => section.rows[0].places.push(:seat)) == "dee"
}

test "a section's area is on the grid" {
  expect allowed_in_north(section => section.area = Area { x: 1, y: 1, width: 3, height: 1 })
    == "dee"
  expect allowed_in_north(section => section.area.x = 4) == ""
  expect allowed(state => put_section(edit state, "east", section => section.area.height = 3)) == ""
}

test "a section's rows have different names" {
  expect allowed_in_north(section => section.rows.push(seats("B", 1))) == ""
}

test "a packed bag outlasts a new layout, a mark or a removal" {
  expect allowed(state => state.sections.remove(("m", "north"))) == ""
  expect allowed_in_north(section => { _ = section.rows.remove(0) }) == ""
  expect allowed_in_north(section => section.rows[0].name = "C") == ""
  expect allowed_in_north(section => section.rows[0] = seats("A", 3)) == ""

  // Any bag may be packed or unpacked, but not by a change that does something else too.
  at = each(0, 1)
  bag: Tally? = if at == 0 and each(true, false) { none } else { Tally() }
  expect allowed_in_north(section => section.rows[at].bag = bag) == "dee cy"
  expect allowed_in_north(section => {
    section.rows[at].bag = bag
    put_aisle(edit section)
  }) == ""
}

test "a mosaic has at most 32 layers" {
  expect is_allowed("ann", state => for i in 1..32 { put_layer(edit state, "{i}") })
  expect not is_allowed("ann", state => for i in 1..33 { put_layer(edit state, "{i}") })
}

test "a mosaic has a director" { expect allowed(state => state.remove_post("m", "dee")) == "" }

test "a crew has at most 2,000 members" {
  expect is_allowed("dee", state => for i in 3..2_000 { appoint(edit state, "{i}", :artist) })
  expect not is_allowed("dee", state => for i in 3..2_001 { appoint(edit state, "{i}", :artist) })
}

test "a member starts at most 200 mosaics" {
  expect is_allowed("dee", state => state.started.put("dee", 200))
  expect not is_allowed("dee", state => state.started.put("dee", 201))
}

fn is_on_disk<K: store.SavedKey, V: Copy + Owned + store.DiskRow, By: store.Indexes<K, V>>(
  _: store.Table<K, V, store.OnDisk, By>,
) -> Bool {
  true
}

// The compiler does the checking, and a new table won't compile until it's listed here.
test "every table is on disk, but for three in which quotas hold a member to a few MB" {
  State {
    mosaics: _,
    layers: _,
    started: _,
    revisions,
    proposals,
    versions,
    pictures,
    sections,
    crew,
  } = State {}

  expect is_on_disk(revisions)
  expect is_on_disk(proposals)
  expect is_on_disk(versions)
  expect is_on_disk(pictures)
  expect is_on_disk(sections)
  expect is_on_disk(crew)
}
