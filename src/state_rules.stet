// The rules that every change to the stored data has to pass. `State.rules` calls these.
//
// A rule with a `kept_` name is both checked on every change and proved of every route. That takes
// two lines, because `keeps_rule` has to run and a `proved require` never does. A helper for the
// pair would hide the rules' names from `stet review`.
//
// A request may break the rules that have a message, and then gets 409.
part of state

fn mosaic_rules(before: State, after: State, edit tx: Tx) {
  State { mosaics, started, .. } = after
  user = tx.user_id

  by_director = mosaics.all_changes(before.mosaics, (id, old_row, _) => {
    old_row is none or before.allows(user, id, :direct)
  })

  kept_by_director = tx.keeps_rule("only a director changes a mosaic", by_director)
  proved require kept_by_director

  // So every seat has a square, and every card's color is in the list of shortages.
  grid_lasts = mosaics.all_changes(before.mosaics, (_, old_row, new_row) => {
    was = inside(old_row) else return true
    inside(new_row) is some(now) and now.extends(was)
  })

  kept_grid_lasts =
    tx.keeps_rule("a mosaic keeps its size, its background and its colors", grid_lasts)
  proved require kept_grid_lasts

  tx.guard_rule(
    "a member starts at most 200 mosaics",
    started.all_new_values(before.started, count => count, count => count <= 200),
    message: "A member can start at most 200 mosaics.",
  )
}

fn crew_rules(before: State, after: State, edit tx: Tx) {
  State { crew, .. } = after
  user = tx.user_id

  crew_by_director = crew.all_changes(before.crew, ((id, member), _, post) => {
    before.allows(user, id, :direct)
      or (member == user and (post is none or not before.mosaics.has(id)))
  })

  kept_crew_by_director =
    tx.keeps_rule("only a director changes a crew, though anyone may leave", crew_by_director)
  proved require kept_crew_by_director

  tx.guard_rule(
    "a mosaic has a director",
    crew.all_changes(before.crew, ((id, _), _, _) => crew.count_by(it => it.directed, id) > 0),
    message: "A mosaic needs a director, so appoint another first.",
  )

  tx.guard_rule(
    "a crew has at most 2,000 members",
    crew.all_changes(before.crew, ((id, _), _, _) => crew.count_under(id) <= 2_000),
    message: "A crew has at most 2,000 members.",
  )
}

fn layer_rules(before: State, after: State, edit tx: Tx) {
  State { layers, revisions, proposals, .. } = after
  user = tx.user_id

  by_artist = layers.all_changes(before.layers, ((id, _), _, _) => before.allows(user, id, :paint))
    and revisions.all_changes(
      before.revisions,
      ((id, _, _), _, _) => before.allows(user, id, :paint),
    )
  kept_by_artist = tx.keeps_rule("only an artist or a director changes a layer", by_artist)
  proved require kept_by_artist

  // An offline artist's copy is rebuilt from one of these.
  history_is_fixed = revisions.all_old_rows(before.revisions, _ => false)
  kept_history_is_fixed = tx.keeps_rule("a revision never changes", history_is_fixed)
  proved require kept_history_is_fixed

  ruled_by_director = proposals.all_changes(before.proposals, ((id, _, _), old_row, _) => {
    before.allows(user, id, if old_row is none { :paint } else { :direct })
  })

  kept_ruled_by_director =
    tx.keeps_rule("an artist makes a proposal, and only a director settles it", ruled_by_director)
  proved require kept_ruled_by_director

  tx.guard_rule(
    "a mosaic has at most 32 layers",
    layers.all_changes(before.layers, ((id, _), _, _) => layers.count_under(id) <= 32),
    message: "A mosaic has at most 32 layers.",
  )
}

fn version_rules(before: State, after: State, edit tx: Tx) {
  State { mosaics, layers, revisions, proposals, versions, pictures, sections, .. } = after
  user = tx.user_id

  approved_by_director = versions.all_changes(
    before.versions,
    ((id, _), _, _) => before.allows(user, id, :direct),
  ) and pictures.all_changes(before.pictures, ((id, _), _, _) => before.allows(user, id, :direct))
  kept_approved_by_director =
    tx.keeps_rule("only a director approves a picture", approved_by_director)
  proved require kept_approved_by_director

  versions_are_fixed = versions.all_old_rows(before.versions, _ => false)
    and pictures.all_old_rows(before.pictures, _ => false)
  kept_versions_are_fixed = tx.keeps_rule("a version never changes", versions_are_fixed)
  proved require kept_versions_are_fixed

  // So nothing that's done to a layer can make a version.
  approves_nothing = versions.all_changes(before.versions, (_, _, _) => false)
    and pictures.all_changes(before.pictures, (_, _, _) => false)
  edits_nothing = mosaics.all_changes(before.mosaics, (_, _, _) => false)
    and layers.all_changes(before.layers, (_, _, _) => false)
    and revisions.all_changes(before.revisions, (_, _, _) => false)
    and proposals.all_changes(before.proposals, (_, _, _) => false)
    and sections.all_changes(before.sections, (_, _, _) => false)
  kept_approval_alone = tx.keeps_rule(
    "an approval changes no layer, contest, mark, bag or stock",
    approves_nothing or edits_nothing,
  )
  proved require kept_approval_alone
}

fn section_rules(before: State, after: State, edit tx: Tx) {
  State { mosaics, sections, .. } = after
  user = tx.user_id

  by_captain = sections.all_changes(before.sections, ((id, name), old_row, new_row) => {
    is_edit = old_row is not none and new_row is not none
    before.allows(user, id, if is_edit { :look_after(name) } else { :direct })
  })

  kept_by_captain =
    tx.keeps_rule("a director adds or removes a section, and its captain may edit it", by_captain)
  proved require kept_by_captain

  layout_by_director = sections.all_changes(before.sections, ((id, _), old_row, new_row) => {
    before.allows(user, id, :direct)
      or (inside(old_row) is some(was) and inside(new_row) is some(now) and now.has_layout_of(was))
  })

  kept_layout_by_director =
    tx.keeps_rule("only a director changes a section's area or rows", layout_by_director)
  proved require kept_layout_by_director

  // A bag is found by its row's name.
  rows_are_distinct = sections.all_changes(before.sections, (_, old_row, new_row) => {
    inside(old_row)?.has_distinct_rows() == some(false)
      or inside(new_row)?.has_distinct_rows() != some(false)
  })

  kept_rows_are_distinct = tx.keeps_rule("a section's rows have different names", rows_are_distinct)
  proved require kept_rows_are_distinct

  bags_last = sections.all_changes(before.sections, (_, old_row, new_row) => {
    keeps_bags(inside(old_row), inside(new_row))
  })

  kept_bags_last =
    tx.keeps_rule("a packed bag outlasts a new layout, a mark or a removal", bags_last)
  proved require kept_bags_last

  areas_fit = sections.all_changes(before.sections, ((id, _), old_row, new_row) => {
    area = inside(new_row)?.area else return true
    inside(old_row)?.area == some(area)
      or (inside(mosaics.get(id)) is some(grid) and area.fits(grid))
  })

  kept_areas_fit = tx.keeps_rule("a section's area is on the grid", areas_fit)
  proved require kept_areas_fit
}

fn State.allows(self, member: Str, id: Str, action: Action) -> Bool {
  @post(id, member) is some(post) and post.may(action)
}

// Only the rules may call this, since it opens anyone's row. See the claim in src/main.stet.
fn inside<T: Copy + Owned>(stored: Private<T>?) -> T? {
  row = try stored
  row.read(private_rows.read_as(row.owner))
}

// A change that does anything to a section but pack or unpack it leaves every bag as it was.
fn keeps_bags(before: Section?, after: Section?) -> Bool {
  was = before else return true
  now = after else return was.rows.all(row => row.bag is none)
  now.has_seats_of(was)
    or not was.has_distinct_rows()
    or (now.has_bags_of(was) and was.has_bags_of(now))
}
