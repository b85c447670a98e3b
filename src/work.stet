// What's left to do in the whole stadium if it's packed for a given picture, and what going from
// one picture to another would cost.
import ./cards { Tally }
import ./color { Color }
import ./packing { Bag, RowList }
import ./picture { Picture }
import ./sampling
import ./seating { Section }

type Progress = unpacked | wrong | ready

// How many more cards of this color the row at `index` needs than its bag has. That's negative if
// the bag has too many, and 0 if it isn't packed.
spec fn lacks(color: Color, section: Section, index: Int, whole: Picture) -> Int {
  packed = section.rows.get(index)?.bag else return 0
  sampling.seats_with(color, section, index, whole) - cards.count(packed, color)
}

spec fn progress_of(section: Section, index: Int, whole: Picture) -> Progress {
  row = section.rows.get(index) else return :ready
  if row.bag is none and (row.places.has(:seat) or row.places.has(:marked_seat)) {
    return :unpacked
  }

  if any color: Color { lacks(color, section, index, whole) != 0 } { :wrong } else { :ready }
}

// The list of the row at `index`, and how far its packing has got.
fn assess(section: Section, index: Int, whole: Picture) -> (RowList, Progress) {
  claim result.0.is_right_for(section, index, whole)
  claim result.1 == progress_of(section, index, whole)

  list = packing.row_list(section, index, whole)
  progress: Progress = match list.bag {
    none => if list.cards.is_empty() { :ready } else { :unpacked }
    some(bag) => if bag.add.is_empty() and bag.remove.is_empty() { :ready } else { :wrong }
  }

  (list, progress)
}

// Whether this is the bag of the row at `index`, with exactly the corrections for that picture.
spec fn is_bag_of(bag: Bag?, section: Section, index: Int, whole: Picture) -> Bool {
  bag?.packed == section.rows.get(index)?.bag and every color: Color {
    if bag is some(shown) {
      cards.count(shown.add, color) == max(lacks(color, section, index, whole), 0)
        and cards.count(shown.remove, color) == max(-lacks(color, section, index, whole), 0)
    }
  }
}

pub data UnreadyRow { section: Text, row: Text, needs: Tally, bag: Bag? }

spec fn UnreadyRow.is_of(self, section: Section, index: Int, whole: Picture) -> Bool {
  row = section.rows.get(index) else return false
  @row == row.name and is_bag_of(@bag, section, index, whole) and every color: Color {
    cards.count(@needs, color) == sampling.seats_with(color, section, index, whole)
  }
}

pub fn unready_rows(sections: [(Text, Section)], whole: Picture) -> List<UnreadyRow> {
  sections.flat_map(((name, section)) => unready_in(name, section, whole))
}

// Whether these are just the rows before `end` that aren't ready, in order.
spec fn are_unready(
  rows: [UnreadyRow],
  name: Str,
  section: Section,
  end: Int,
  whole: Picture,
) -> Bool {
  wanted = range_list(0, end).filter(index => progress_of(section, index, whole) != :ready)
  rows.size == wanted.size and every at, listed in rows {
    listed.section == name and listed.is_of(section, wanted[at], whole)
  }
}

fn unready_in(name: Str, section: Section, whole: Picture) -> List<UnreadyRow> {
  claim are_unready(result, name, section, section.rows.size, whole)

  var rows = List<UnreadyRow>()
  for index in 0..section.rows.size {
    invariant are_unready(rows, name, section, index, whole)

    (list, progress) = assess(section, index, whole)
    if progress is not :ready {
      rows.push(UnreadyRow { section: name, row: list.name, needs: list.needs, bag: list.bag })
    }
  }

  rows
}

// A card that comes out of one bag and goes into another is in both `remove` and `add`.
pub data Totals { unpacked: Int, wrong: Int, ready: Int, add: Tally, remove: Tally }

spec fn Totals.rows(self, progress: Progress) -> Int {
  match progress {
    :unpacked => @unpacked
    :wrong => @wrong
    :ready => @ready
  }
}

// These three are of a section's rows before `end`.
spec fn rows_at(progress: Progress, section: Section, end: Int, whole: Picture) -> Int {
  range_list(0, end).count(index => progress_of(section, index, whole) == progress)
}

spec fn to_add(color: Color, section: Section, end: Int, whole: Picture) -> Int {
  range_list(0, end).sum(index => max(lacks(color, section, index, whole), 0))
}

spec fn to_remove(color: Color, section: Section, end: Int, whole: Picture) -> Int {
  range_list(0, end).sum(index => max(-lacks(color, section, index, whole), 0))
}

// Whether these are `before` with a section's rows up to `end` counted in.
spec fn Totals.includes(self, before: Totals, section: Section, end: Int, whole: Picture) -> Bool {
  every progress: Progress {
    @rows(progress) == before.rows(progress) + rows_at(progress, section, end, whole)
  }
    and every color: Color {
      cards.count(@add, color)
          == cards.count(before.add, color) + to_add(color, section, end, whole)
        and cards.count(@remove, color)
          == cards.count(before.remove, color) + to_remove(color, section, end, whole)
    }
}

fn Totals.include(edit self, section: Section, whole: Picture) {
  claim @includes(old self, section, section.rows.size, whole)

  for index in 0..section.rows.size {
    invariant @includes(old self, section, index, whole)

    (list, progress) = assess(section, index, whole)
    match progress {
      :unpacked => @unpacked += 1
      :wrong => @wrong += 1
      :ready => @ready += 1
    }

    if list.bag is some(bag) {
      cards.add_to(edit @add, bag.add)
      cards.add_to(edit @remove, bag.remove)
    }
  }
}

spec fn Totals.are_of(self, sections: [(Text, Section)], whole: Picture) -> Bool {
  every progress: Progress {
    @rows(progress) == sections.sum(((_, each)) => rows_at(progress, each, each.rows.size, whole))
  }
    and every color: Color {
      cards.count(@add, color)
          == sections.sum(((_, each)) => to_add(color, each, each.rows.size, whole))
        and cards.count(@remove, color)
          == sections.sum(((_, each)) => to_remove(color, each, each.rows.size, whole))
    }
}

pub fn totals(sections: [(Text, Section)], whole: Picture) -> Totals {
  claim result.are_of(sections, whole)
  claim cards.has_no_zeros(result.add) and cards.has_no_zeros(result.remove)

  var sum = Totals { unpacked: 0, wrong: 0, ready: 0, add: Tally(), remove: Tally() }
  for at, (_, section) in sections {
    invariant sum.are_of(sections[..at], whole)

    sum.include(section, whole)
  }

  sum
}

// `seats` is how many of its usable seats change color, and `bag` is for the second picture.
pub data ChangedRow { section: Text, row: Text, seats: Int, bag: Bag? }

spec fn ChangedRow.is_of(
  self,
  section: Section,
  index: Int,
  first: Picture,
  second: Picture,
) -> Bool {
  row = section.rows.get(index) else return false
  @row == row.name
    and @seats == sampling.seats_that_differ(section, index, first, second)
    and is_bag_of(@bag, section, index, second)
}

pub fn changed_rows(
  sections: [(Text, Section)],
  first: Picture,
  second: Picture,
) -> List<ChangedRow> {
  sections.flat_map(((name, section)) => changed_in(name, section, first, second))
}

// Whether these are just the rows before `end` in which a seat changes color, in order.
spec fn are_changed(
  rows: [ChangedRow],
  name: Str,
  section: Section,
  end: Int,
  first: Picture,
  second: Picture,
) -> Bool {
  wanted = range_list(0, end)
    .filter(index => sampling.seats_that_differ(section, index, first, second) > 0)
  rows.size == wanted.size and every at, listed in rows {
    listed.section == name and listed.is_of(section, wanted[at], first, second)
  }
}

fn changed_in(name: Str, section: Section, first: Picture, second: Picture) -> List<ChangedRow> {
  claim are_changed(result, name, section, section.rows.size, first, second)

  var rows = List<ChangedRow>()
  for index in 0..section.rows.size {
    invariant are_changed(rows, name, section, index, first, second)

    seats = sampling.changed_seats(section, index, first, second)
    if seats > 0 {
      list = packing.row_list(section, index, second)
      rows.push(ChangedRow { section: name, row: list.name, seats, bag: list.bag })
    }
  }

  rows
}

// A row that isn't listed gives its captain nothing new to do.
pub proof fn unlisted_row_is_unchanged(
  section: Section,
  index: Int,
  first: Picture,
  second: Picture,
  color: Color,
) {
  require sampling.seats_that_differ(section, index, first, second) == 0
  claim every at: Int {
    sampling.color_for(section, index, at, first) == sampling.color_for(section, index, at, second)
  }

  claim lacks(color, section, index, first) == lacks(color, section, index, second)
}
