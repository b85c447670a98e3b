// The stored data, and the rules that every change to it has to pass. Each key begins with the id
// of a mosaic, which is also the owner of its `Private` rows.
part state_rules, state_terms

import server/private_rows { Private, Reader }
import server/saved_state { Tx }
import server/store
import ./color { Color, Ink, clear }
import ./contests { Contests, Proposal }
import ./crew { Action, Post }
import ./drawing { Square }
import ./edition { Edition }
import ./layer { Layer }
import ./mosaic { Mosaic }
import ./seating { Section }
import ./snapshot { SavedRevision, Snapshot, Underlay }
import ./version { SavedPicture, Version }

// A table is on disk unless quotas hold one member's rows in it to a few MB, so that nobody can use
// up the memory that every club needs.
pub type State {
  pub mosaics: store.Table<Text, Private<Mosaic>> = store.Table(),

  // By mosaic and the layer's name, and then by revision.
  pub layers: store.Table<(Text, Text), Private<Layer>> = store.Table(),
  pub revisions: store.Table<(Text, Text, Int), Private<SavedRevision>, store.OnDisk> =
    store.Table(),
  pub proposals: store.Table<(Text, Text, Int), Private<Proposal>, store.OnDisk> = store.Table(),

  // By mosaic and the version's number. The pictures are apart, so that a list needn't read them.
  pub readonly versions: store.Table<(Text, Int), Private<Version>, store.OnDisk> = store.Table(),
  pub readonly pictures: store.Table<(Text, Int), Private<SavedPicture>, store.OnDisk> =
    store.Table(),

  // By mosaic and the section's name.
  pub sections: store.Table<(Text, Text), Private<Section>, store.OnDisk> = store.Table(),

  // By mosaic and member.
  crew: store.Table<(Text, Text), Post, store.OnDisk, CrewIndexes> = store.Table(),

  // How many mosaics each member has started.
  started: store.Table<Text, Int> = store.Table(),
}

pub State is store.Tables

// For tests, which run a route's change with no server.
pub fn State.new() -> State { State {} }

pub const database = saved_state.Database<State>.new()

data CrewIndexes { member: store.Index<Text>, directed: store.Index<Text> }

CrewIndexes is store.Indexes<(Text, Text), Post> {
  fn add_keys(edit self, key: (Text, Text), post: Post) {
    @member.add(key.1)
    if post.role is :director { @directed.add(key.0) }
  }
}

// Saves a new mosaic, which the member who is making this change directs, and returns its id.
pub fn State.start_mosaic(edit self, edit tx: Tx, take row: Mosaic) -> Text {
  founder = tx.members.get(tx.user_id) else panic("accounts are never removed")
  id = tx.new_id()
  @mosaics.insert(id, Private(id, row))
  @crew.insert((id, tx.user_id), Post { name: founder.name, role: :director })
  @started.put(tx.user_id, (@started.get(tx.user_id) else 0) + 1)
  id
}

// Saves what a layer shows from now on, as its next revision.
pub fn State.add_revision(
  edit self,
  id: Str,
  name: Str,
  edit row: Layer,
  shown: Edition,
  take underlay: Underlay,
) {
  require shown.revision == row.revision + 1
  proved require @has_underlay(id, name, underlay)
  claim row.revision == shown.revision and opened(@layers.row((id, name))) == some(row)
  claim @saved(id, name, shown.revision) is some(saved) and saved.holds(shown)
  claim @layers.differs_only_at(old @layers, (id, name))
  claim @revisions.differs_only_at(old @revisions, (id, name, shown.revision))
  claim @keeps_revisions_of(old self)

  saved = SavedRevision.on(underlay, shown)
  row.revision = shown.revision
  row.history_size += saved.stored_size()
  @revisions.insert((id, name, row.revision), Private(id, saved))
  @layers.put((id, name), Private(id, row))
}

pub fn State.add_proposal(edit self, id: Str, name: Str, revision: Int, proposal: Proposal) {
  claim @proposals.differs_only_at(old @proposals, (id, name, revision))
  claim every spot: Square {
    @proposed(id, name, revision, spot) == proposal.inks.get(spot)
  }

  claim every other: Int {
    every spot: Square {
      if (old self).proposed(id, name, other, spot) is not none or not proposal.inks.has(spot) {
        @proposed(id, name, other, spot) == (old self).proposed(id, name, other, spot)
      }
    }
  }

  @proposals.insert((id, name, revision), Private(id, proposal))
}

// Takes these spots out of each of a layer's proposals, which are in `open`.
pub fn State.close_proposals(edit self, id: Str, name: Str, open: Contests, spots: Set<Square>) {
  proved require @has_contests(id, name, open)
  claim @keeps_other_layers(old self, id, name)
  claim every revision: Int {
    every spot: Square {
      @proposed(id, name, revision, spot)
        == if spots.has(spot) { none } else { (old self).proposed(id, name, revision, spot) }
    }
  }

  for at, (revision, proposal) in open.proposals {
    invariant every other: Int {
      every spot: Square {
        @proposed(id, name, other, spot)
          == if spots.has(spot) and any i in 0..at { open.proposals[i].0 == other } {
            none
          } else {
            (old self).proposed(id, name, other, spot)
          }
      }
    }

    rest = proposal.without(spots)
    if rest.inks.is_empty() {
      @proposals.remove((id, name, revision))
    } else if rest.inks.size < proposal.inks.size {
      @proposals.put((id, name, revision), Private(id, rest))
    }
  }
}

pub fn State.add_version(
  edit self,
  id: Str,
  number: Int,
  take row: Version,
  take saved: SavedPicture,
) {
  @versions.insert((id, number), Private(id, row))
  @pictures.insert((id, number), Private(id, saved))
}

pub fn State.post(self, id: Str, member: Str) -> Post? { @crew.get((id, member)) }

pub fn State.set_post(edit self, id: Str, member: Str, take post: Post) {
  @crew.put((id, member), post)
}

pub fn State.remove_post(edit self, id: Str, member: Str) { @crew.remove((id, member)) }

pub fn State.crew_of(self, reader: Reader) -> List<Post> {
  @crew.all().under(reader.owner).values()
}

// Returns a page of the ids of the mosaics that a member works on.
pub fn State.mosaics_of(self, member: Str, cursor: Str) -> store.Page<Text> {
  @crew.all_with_key(it => it.member, member).page(cursor, 100, ((id, _), _) => id)
}

pub State is saved_state.Stored {
  keeps_members = true

  // Most of the rules are in src/state_rules.stet.
  fn rules(before: State, after: State, edit tx: Tx) {
    // A new table won't compile until it's listed here, so that it isn't left without rules.
    State {
      mosaics: _,
      layers: _,
      revisions: _,
      proposals: _,
      versions: _,
      pictures: _,
      sections: _,
      crew: _,
      started: _,
    } = after

    mosaic_rules(before, after, edit tx)
    crew_rules(before, after, edit tx)
    layer_rules(before, after, edit tx)
    version_rules(before, after, edit tx)
    section_rules(before, after, edit tx)

    // This is only proved. Testing it would mean restoring the layer twice more in each change. It
    // has to be here, since only a function with a `proved require` of its own passes those of the
    // calls above on to the routes.
    if not tx.skips_proof {
      proved require every id: Text {
        every name: Text { after.respects_work_in(before, id, name) }
      }
    }
  }
}
