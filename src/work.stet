// What's left to do in the whole stadium, if it's packed for a given picture, and what going from
// one picture to another would cost.
import ./cards { Tally }
import ./packing { Bag, RowList }
import ./picture { Picture }
import ./sampling
import ./seating { Section }

type Progress = unpacked | wrong | ready

fn progress(list: RowList) -> Progress {
  match list.bag {
    none => if list.cards.is_empty() { :ready } else { :unpacked }
    some(bag) => if bag.add.is_empty() and bag.remove.is_empty() { :ready } else { :wrong }
  }
}

pub data UnreadyRow { section: Text, row: Text, needs: Tally, bag: Bag? }

pub fn unready_rows(sections: [(Text, Section)], whole: Picture) -> List<UnreadyRow> {
  var rows = List<UnreadyRow>()
  for (name, section) in sections {
    for index in 0..section.rows.size {
      list = packing.row_list(section, index, whole)
      if progress(list) is not :ready {
        rows.push(UnreadyRow { section: name, row: list.name, needs: list.needs, bag: list.bag })
      }
    }
  }

  rows
}

// A card that comes out of one bag and goes into another is in both `remove` and `add`.
pub data Totals { unpacked: Int, wrong: Int, ready: Int, add: Tally, remove: Tally }

fn Totals.include(edit self, list: RowList) {
  match progress(list) {
    :unpacked => @unpacked += 1
    :wrong => @wrong += 1
    :ready => @ready += 1
  }

  if list.bag is some(bag) {
    cards.add_to(edit @add, bag.add)
    cards.add_to(edit @remove, bag.remove)
  }
}

pub fn totals(sections: [(Text, Section)], whole: Picture) -> Totals {
  var sum = Totals { unpacked: 0, wrong: 0, ready: 0, add: Tally(), remove: Tally() }
  for (_, section) in sections {
    for index in 0..section.rows.size { sum.include(packing.row_list(section, index, whole)) }
  }

  sum
}

// `seats` is how many of its usable seats change color, and `bag` is for the second picture.
pub data ChangedRow { section: Text, row: Text, seats: Int, bag: Bag? }

pub fn changed_rows(
  sections: [(Text, Section)],
  first: Picture,
  second: Picture,
) -> List<ChangedRow> {
  var rows = List<ChangedRow>()
  for (name, section) in sections {
    for index in 0..section.rows.size {
      seats = sampling.changed_seats(section, index, first, second)
      if seats > 0 {
        list = packing.row_list(section, index, second)
        rows.push(ChangedRow { section: name, row: list.name, seats, bag: list.bag })
      }
    }
  }

  rows
}
