// The stored data, and the rules that every change to it has to pass. Each key begins with the id
// of a mosaic, which is also the owner of its `Private` rows.
part state_terms

import server/private_rows { Private, Reader }
import server/saved_state { Tx }
import server/store
import ./color { Color, Ink, clear }
import ./contests { Contests, Proposal }
import ./crew { Action, Post }
import ./drawing { Square }
import ./edition { Edition }
import ./layer { Layer }
import ./mosaic { Mosaic }
import ./seating { Section }
import ./snapshot { SavedRevision, Snapshot, Underlay }
import ./version { SavedPicture, Version }

// A table is on disk unless quotas hold one member's rows in it to a few MB, so that nobody can use
// up the memory that every club needs.
pub type State {
  pub mosaics: store.Table<Text, Private<Mosaic>> = store.Table(),

  // By mosaic and the layer's name, and then by revision.
  pub layers: store.Table<(Text, Text), Private<Layer>> = store.Table(),
  pub revisions: store.Table<(Text, Text, Int), Private<SavedRevision>, store.OnDisk> =
    store.Table(),
  pub proposals: store.Table<(Text, Text, Int), Private<Proposal>, store.OnDisk> = store.Table(),

  // By mosaic and the version's number. The pictures are apart, so that a list needn't read them.
  pub readonly versions: store.Table<(Text, Int), Private<Version>, store.OnDisk> = store.Table(),
  pub readonly pictures: store.Table<(Text, Int), Private<SavedPicture>, store.OnDisk> =
    store.Table(),

  // By mosaic and the section's name.
  pub sections: store.Table<(Text, Text), Private<Section>, store.OnDisk> = store.Table(),

  // By mosaic and member.
  crew: store.Table<(Text, Text), Post, store.OnDisk, CrewIndexes> = store.Table(),

  // How many mosaics each member has started.
  started: store.Table<Text, Int> = store.Table(),
}

pub State is store.Tables

// For tests, which run a route's change with no server.
pub fn State.new() -> State { State {} }

pub const database = saved_state.Database<State>.new()

data CrewIndexes { member: store.Index<Text>, directed: store.Index<Text> }

CrewIndexes is store.Indexes<(Text, Text), Post> {
  fn add_keys(edit self, key: (Text, Text), post: Post) {
    @member.add(key.1)
    if post.role is :director { @directed.add(key.0) }
  }
}

// Saves a new mosaic, which the member who is making this change directs, and returns its id.
pub fn State.start_mosaic(edit self, edit tx: Tx, take row: Mosaic) -> Text {
  founder = tx.members.get(tx.user_id) else panic("accounts are never removed")
  id = tx.new_id()
  @mosaics.insert(id, Private(id, row))
  @crew.insert((id, tx.user_id), Post { name: founder.name, role: :director })
  @started.put(tx.user_id, (@started.get(tx.user_id) else 0) + 1)
  id
}

// Saves what a layer shows from now on, as its next revision.
pub fn State.add_revision(
  edit self,
  id: Str,
  name: Str,
  edit row: Layer,
  shown: Edition,
  take underlay: Underlay,
) {
  require shown.revision == row.revision + 1
  proved require @has_underlay(id, name, underlay)
  claim row.revision == shown.revision and opened(@layers.row((id, name))) == some(row)
  claim @saved(id, name, shown.revision) is some(saved) and saved.holds(shown)
  claim @layers.differs_only_at(old @layers, (id, name))
  claim @revisions.differs_only_at(old @revisions, (id, name, shown.revision))
  claim @keeps_revisions_of(old self)

  saved = SavedRevision.on(underlay, shown)
  row.revision = shown.revision
  row.history_size += saved.stored_size()
  @revisions.insert((id, name, row.revision), Private(id, saved))
  @layers.put((id, name), Private(id, row))
}

pub fn State.add_proposal(edit self, id: Str, name: Str, revision: Int, proposal: Proposal) {
  claim @proposals.differs_only_at(old @proposals, (id, name, revision))
  claim every spot: Square {
    @proposed(id, name, revision, spot) == proposal.inks.get(spot)
  }

  claim every other: Int {
    every spot: Square {
      if (old self).proposed(id, name, other, spot) is not none or not proposal.inks.has(spot) {
        @proposed(id, name, other, spot) == (old self).proposed(id, name, other, spot)
      }
    }
  }

  @proposals.insert((id, name, revision), Private(id, proposal))
}

// Takes these spots out of each of a layer's proposals, which are in `open`.
pub fn State.close_proposals(edit self, id: Str, name: Str, open: Contests, spots: Set<Square>) {
  proved require @has_contests(id, name, open)
  claim @keeps_other_layers(old self, id, name)
  claim every revision: Int {
    every spot: Square {
      @proposed(id, name, revision, spot)
        == if spots.has(spot) { none } else { (old self).proposed(id, name, revision, spot) }
    }
  }

  for at, (revision, proposal) in open.proposals {
    invariant every other: Int {
      every spot: Square {
        @proposed(id, name, other, spot)
          == if spots.has(spot) and any i in 0..at { open.proposals[i].0 == other } {
            none
          } else {
            (old self).proposed(id, name, other, spot)
          }
      }
    }

    rest = proposal.without(spots)
    if rest.inks.is_empty() {
      @proposals.remove((id, name, revision))
    } else if rest.inks.size < proposal.inks.size {
      @proposals.put((id, name, revision), Private(id, rest))
    }
  }
}

pub fn State.add_version(
  edit self,
  id: Str,
  number: Int,
  take row: Version,
  take saved: SavedPicture,
) {
  @versions.insert((id, number), Private(id, row))
  @pictures.insert((id, number), Private(id, saved))
}

pub fn State.post(self, id: Str, member: Str) -> Post? { @crew.get((id, member)) }

pub fn State.set_post(edit self, id: Str, member: Str, take post: Post) {
  @crew.put((id, member), post)
}

pub fn State.remove_post(edit self, id: Str, member: Str) { @crew.remove((id, member)) }

pub fn State.crew_of(self, reader: Reader) -> List<Post> {
  @crew.all().under(reader.owner).values()
}

// Returns a page of the ids of the mosaics that a member works on.
pub fn State.mosaics_of(self, member: Str, cursor: Str) -> store.Page<Text> {
  @crew.all_with_key(it => it.member, member).page(cursor, 100, ((id, _), _) => id)
}

fn State.allows(self, member: Str, id: Str, action: Action) -> Bool {
  @post(id, member) is some(post) and post.may(action)
}

pub State is saved_state.Stored {
  keeps_members = true

  fn rules(before: State, after: State, edit tx: Tx) {
    // A new table won't compile until it's listed here.
    State { mosaics, layers, revisions, proposals, versions, pictures, sections, crew, started } =
      after
    user = tx.user_id

    by_director = mosaics.all_changes(before.mosaics, (id, old_row, _) => {
      old_row is none or before.allows(user, id, :direct)
    })

    kept_by_director = tx.keeps_rule("only a director changes a mosaic", by_director)
    proved require kept_by_director

    crew_by_director = crew.all_changes(before.crew, ((id, member), _, post) => {
      before.allows(user, id, :direct)
        or (member == user and (post is none or not before.mosaics.has(id)))
    })

    kept_crew_by_director =
      tx.keeps_rule("only a director changes a crew, though anyone may leave", crew_by_director)
    proved require kept_crew_by_director

    by_artist = layers.all_changes(
      before.layers,
      ((id, _), _, _) => before.allows(user, id, :paint),
    )
      and revisions.all_changes(
        before.revisions,
        ((id, _, _), _, _) => before.allows(user, id, :paint),
      )
    kept_by_artist = tx.keeps_rule("only an artist or a director changes a layer", by_artist)
    proved require kept_by_artist

    // An offline artist's copy is rebuilt from one of these.
    history_is_fixed = revisions.all_old_rows(before.revisions, _ => false)
    kept_history_is_fixed = tx.keeps_rule("a revision never changes", history_is_fixed)
    proved require kept_history_is_fixed

    ruled_by_director = proposals.all_changes(before.proposals, ((id, _, _), old_row, _) => {
      before.allows(user, id, if old_row is none { :paint } else { :direct })
    })

    kept_ruled_by_director =
      tx.keeps_rule("an artist makes a proposal, and only a director settles it", ruled_by_director)
    proved require kept_ruled_by_director

    approved_by_director = versions.all_changes(
      before.versions,
      ((id, _), _, _) => before.allows(user, id, :direct),
    ) and pictures.all_changes(before.pictures, ((id, _), _, _) => before.allows(user, id, :direct))
    kept_approved_by_director =
      tx.keeps_rule("only a director approves a picture", approved_by_director)
    proved require kept_approved_by_director

    versions_are_fixed = versions.all_old_rows(before.versions, _ => false)
      and pictures.all_old_rows(before.pictures, _ => false)
    kept_versions_are_fixed = tx.keeps_rule("a version never changes", versions_are_fixed)
    proved require kept_versions_are_fixed

    // So nothing that's done to a layer can make a version.
    approves_nothing = versions.all_changes(before.versions, (_, _, _) => false)
      and pictures.all_changes(before.pictures, (_, _, _) => false)
    edits_nothing = mosaics.all_changes(before.mosaics, (_, _, _) => false)
      and layers.all_changes(before.layers, (_, _, _) => false)
      and revisions.all_changes(before.revisions, (_, _, _) => false)
      and proposals.all_changes(before.proposals, (_, _, _) => false)
      and sections.all_changes(before.sections, (_, _, _) => false)
    kept_approval_alone = tx.keeps_rule(
      "an approval changes no layer, contest, mark, bag or stock",
      approves_nothing or edits_nothing,
    )
    proved require kept_approval_alone

    by_captain = sections.all_changes(before.sections, ((id, name), old_row, new_row) => {
      is_edit = old_row is not none and new_row is not none
      before.allows(user, id, if is_edit { :look_after(name) } else { :direct })
    })

    kept_by_captain =
      tx.keeps_rule("a director adds or removes a section, and its captain may edit it", by_captain)
    proved require kept_by_captain

    layout_by_director = sections.all_changes(before.sections, ((id, _), old_row, new_row) => {
      before.allows(user, id, :direct)
        or (inside(old_row) is some(was)
          and inside(new_row) is some(now)
          and now.has_layout_of(was))
    })

    kept_layout_by_director =
      tx.keeps_rule("only a director changes a section's area or rows", layout_by_director)
    proved require kept_layout_by_director

    // A bag is found by its row's name.
    rows_are_distinct = sections.all_changes(before.sections, (_, old_row, new_row) => {
      inside(old_row)?.has_distinct_rows() == some(false)
        or inside(new_row)?.has_distinct_rows() != some(false)
    })

    kept_rows_are_distinct =
      tx.keeps_rule("a section's rows have different names", rows_are_distinct)
    proved require kept_rows_are_distinct

    bags_last = sections.all_changes(before.sections, (_, old_row, new_row) => {
      keeps_bags(inside(old_row), inside(new_row))
    })

    kept_bags_last =
      tx.keeps_rule("a packed bag outlasts a new layout, a mark or a removal", bags_last)
    proved require kept_bags_last

    // So every seat has a square, and every card's color is in the list of shortages.
    grid_lasts = mosaics.all_changes(before.mosaics, (_, old_row, new_row) => {
      was = inside(old_row) else return true
      inside(new_row) is some(now) and now.extends(was)
    })

    kept_grid_lasts =
      tx.keeps_rule("a mosaic keeps its size, its background and its colors", grid_lasts)
    proved require kept_grid_lasts

    areas_fit = sections.all_changes(before.sections, ((id, _), old_row, new_row) => {
      area = inside(new_row)?.area else return true
      inside(old_row)?.area == some(area)
        or (inside(mosaics.get(id)) is some(grid) and area.fits(grid))
    })

    kept_areas_fit = tx.keeps_rule("a section's area is on the grid", areas_fit)
    proved require kept_areas_fit

    // This is only proved. Testing it would mean restoring the layer twice more in each change.
    if not tx.skips_proof {
      proved require every id: Text {
        every name: Text { after.respects_work_in(before, id, name) }
      }
    }

    // A request may break the rules that have a message, and then gets 409.
    tx.guard_rule(
      "a mosaic has a director",
      crew.all_changes(before.crew, ((id, _), _, _) => crew.count_by(it => it.directed, id) > 0),
      message: "A mosaic needs a director, so appoint another first.",
    )

    tx.guard_rule(
      "a crew has at most 2,000 members",
      crew.all_changes(before.crew, ((id, _), _, _) => crew.count_under(id) <= 2_000),
      message: "A crew has at most 2,000 members.",
    )

    tx.guard_rule(
      "a mosaic has at most 32 layers",
      layers.all_changes(before.layers, ((id, _), _, _) => layers.count_under(id) <= 32),
      message: "A mosaic has at most 32 layers.",
    )

    tx.guard_rule(
      "a member starts at most 200 mosaics",
      started.all_new_values(before.started, count => count, count => count <= 200),
      message: "A member can start at most 200 mosaics.",
    )
  }
}

// Only the rules may call this, since it opens anyone's row. See the claim in src/main.stet.
fn inside<T: Copy + Owned>(stored: Private<T>?) -> T? {
  row = try stored
  row.read(private_rows.read_as(row.owner))
}

// A change that does anything to a section but pack or unpack it leaves every bag as it was.
fn keeps_bags(before: Section?, after: Section?) -> Bool {
  was = before else return true
  now = after else return was.rows.all(row => row.bag is none)
  now.has_seats_of(was)
    or not was.has_distinct_rows()
    or (now.has_bags_of(was) and was.has_bags_of(now))
}
