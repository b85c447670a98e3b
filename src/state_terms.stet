// The terms in which claims speak of the saved rows. None of this is compiled.
part of state

pub spec fn opened<T: Copy + Owned>(stored: Private<T>?) -> T? {
  row = try stored
  row.read(private_rows.read_as(row.owner))
}

pub spec fn State.post_of(self, id: Str, member: Str) -> Post? { @crew.row((id, member)) }

pub spec fn State.saved(self, id: Str, name: Str, revision: Int) -> Snapshot? {
  top = try opened(@revisions.row((id, name, revision)))
  if any earlier in top.ground() { @revisions.row((id, name, earlier)) is none } { return none }
  top.laid_on(
    top.ground().map(earlier => (earlier, opened(@revisions.row((id, name, earlier))) else top))
  )
}

pub spec fn State.has_underlay(self, id: Str, name: Str, underlay: Underlay) -> Bool {
  every (revision, row) in underlay { opened(@revisions.row((id, name, revision))) == some(row) }
}

// The number of the revision that a layer shows now, or -1 if there's no such layer.
pub spec fn State.revision_of(self, id: Str, name: Str) -> Int {
  opened(@layers.row((id, name)))?.revision else -1
}

pub spec fn State.latest(self, id: Str, name: Str) -> Snapshot? {
  @saved(id, name, (try opened(@layers.row((id, name)))).revision)
}

// What the upload that made `revision` still proposes for a spot.
pub spec fn State.proposed(self, id: Str, name: Str, revision: Int, spot: Square) -> Ink? {
  (try opened(@proposals.row((id, name, revision)))).inks.get(spot)
}

pub spec fn State.is_contested(self, id: Str, name: Str, spot: Square) -> Bool {
  any revision: Int { @proposed(id, name, revision, spot) is not none }
}

pub spec fn State.keeps_other_layers(self, before: State, id: Str, name: Str) -> Bool {
  every key: (Text, Text, Int) {
    if key.0 != id or key.1 != name {
      @layers.row((key.0, key.1)) == before.layers.row((key.0, key.1))
        and @revisions.row(key) == before.revisions.row(key)
        and @proposals.row(key) == before.proposals.row(key)
    }
  }
}

// Whether each revision of any layer that could be read `before` still reads the same.
pub spec fn State.keeps_revisions_of(self, before: State) -> Bool {
  every id: Text {
    every name: Text {
      every revision: Int {
        if before.saved(id, name, revision) is some(was) { @saved(id, name, revision) == some(was) }
      }
    }
  }
}

// What a layer adds to the picture on a square.
pub spec fn State.visible_ink(self, id: Str, name: Str, square: Square) -> Ink {
  opaque
  shown = @latest(id, name) else return clear
  is_hidden = opened(@layers.row((id, name)))?.is_hidden == some(true)
  is_on_grid = 0 <= square.x < shown.top.width and 0 <= square.y < shown.top.height
  if is_on_grid and not is_hidden { shown.ink_of(shown.spot_on(square)) } else { clear }
}

pub spec fn State.position_of(self, id: Str, name: Str) -> Int {
  opened(@layers.row((id, name)))?.position else -1
}

// Whether `color` is that of the highest layer that shows one on a square, or else the background.
pub spec fn State.is_on_top(
  self,
  id: Str,
  square: Square,
  color: Color,
  background: Color,
) -> Bool {
  (color == background and every name: Text { @visible_ink(id, name, square) == clear })
    or any top: Text {
      @visible_ink(id, top, square) == color and every name: Text {
        if @position_of(id, name) > @position_of(id, top) {
          @visible_ink(id, name, square) == clear
        }
      }
    }
}

// What any change may do to a layer.
pub spec fn State.respects_work_in(self, before: State, id: Str, name: Str) -> Bool {
  was = before.latest(id, name) else return true
  now = @latest(id, name) else return false
  last = before.revision_of(id, name)
  @revision_of(id, name) >= last and every spot: Square {
    if 0 <= spot.x < was.top.width and 0 <= spot.y < was.top.height {
      is_as_it_was =
        now.ink_of(spot) == was.ink_of(spot) and now.stamp_of(spot) == was.stamp_of(spot)

      // Whatever changes is stamped, so no older copy can pass for having seen it.
      (is_as_it_was or now.stamp_of(spot) > last) and every revision: Int {
        // A proposal stays, and its spot is left alone, until a ruling closes all that it has.
        if before.proposed(id, name, revision, spot) is some(ink) {
          (@proposed(id, name, revision, spot) == some(ink) and is_as_it_was)
            or (now.stamp_of(spot) > last and not @is_contested(id, name, spot))
        }
      }
    }
  }
}

// Whether `open` has all of a layer's proposals, and nothing else.
pub spec fn State.has_contests(self, id: Str, name: Str, open: Contests) -> Bool {
  every (revision, proposal) in open.proposals {
    opened(@proposals.row((id, name, revision))) == some(proposal)
  }
    and every revision: Int {
      if @proposals.row((id, name, revision)) is not none {
        any (listed, _) in open.proposals { listed == revision }
      }
    }
}

// The number of a mosaic's latest version, or 0 if it has none.
pub spec fn State.version_of(self, id: Str) -> Int { @versions.count_in(:under(id)) }

pub spec fn State.approved(self, id: Str, number: Int) -> SavedPicture? {
  opened(@pictures.row((id, number)))
}
