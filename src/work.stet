// What's left to do in the whole stadium, if it's packed for a given picture.
import ./cards { Tally }
import ./packing { Bag, RowList }
import ./picture { Picture }
import ./seating { Section }

type Progress = unpacked | wrong | ready

fn progress(list: RowList) -> Progress {
  match list.bag {
    none => if list.cards.is_empty() { :ready } else { :unpacked }
    some(bag) => if bag.add.is_empty() and bag.remove.is_empty() { :ready } else { :wrong }
  }
}

pub data UnreadyRow { section: Text, row: Text, needs: Tally, bag: Bag? }

pub fn unready_rows(sections: [(Text, Section)], whole: Picture) -> List<UnreadyRow> {
  var rows = List<UnreadyRow>()
  for (name, section) in sections {
    for index in 0..section.rows.size {
      list = packing.row_list(section, index, whole)
      if progress(list) is not :ready {
        rows.push(UnreadyRow { section: name, row: list.name, needs: list.needs, bag: list.bag })
      }
    }
  }

  rows
}

// A card that comes out of one bag and goes into another is in both `remove` and `add`.
pub data Totals { unpacked: Int, wrong: Int, ready: Int, add: Tally, remove: Tally }

fn Totals.include(edit self, list: RowList) {
  match progress(list) {
    :unpacked => @unpacked += 1
    :wrong => @wrong += 1
    :ready => @ready += 1
  }

  if list.bag is some(bag) {
    cards.add_to(edit @add, bag.add)
    cards.add_to(edit @remove, bag.remove)
  }
}

pub fn totals(sections: [(Text, Section)], whole: Picture) -> Totals {
  var sum = Totals { unpacked: 0, wrong: 0, ready: 0, add: Tally(), remove: Tally() }
  for (_, section) in sections {
    for index in 0..section.rows.size { sum.include(packing.row_list(section, index, whole)) }
  }

  sum
}
