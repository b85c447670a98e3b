// Packing lists. They're worked out from the picture and the seats at each request, and never
// stored, so they can't fall behind either.
import json { Json }
import ./cards { Tally }
import ./picture { Picture }
import ./sampling { Card }
import ./seating { Section }

// A packed bag, and what has to go into it and come out of it.
pub data Bag { packed: Tally, add: Tally, remove: Tally }

pub data RowList is Json { name: Text, cards: List<Card>, needs: Tally, bag: Bag? }
pub data PackingList is Json { needs: Tally, rows: List<RowList> }

pub fn row_list(section: Section, index: Int, whole: Picture) -> RowList {
  row = section.rows[index]
  in_order = sampling.cards_for(section, index, whole)
  needs = cards.tally_of(in_order.map(card => card.color))
  bag = row.bag.map(packed => Bag {
    packed,
    add: cards.excess(needs, packed),
    remove: cards.excess(packed, needs),
  })

  RowList { name: row.name, cards: in_order, needs, bag }
}

pub fn section_list(section: Section, whole: Picture) -> PackingList {
  rows = List.filled_by(section.rows.size, index => row_list(section, index, whole))
  var needs = Tally()
  for row in rows { cards.add_to(edit needs, row.needs) }
  PackingList { needs, rows }
}
