// Packing lists. They're worked out from the picture and the seats at each request, and never
// stored, so they can't fall behind either.
import json { Json }
import ./cards { Tally }
import ./picture { Picture }
import ./sampling { Card }
import ./seating { Section }

pub data RowList is Json { name: Text, cards: List<Card>, needs: Tally }
pub data PackingList is Json { needs: Tally, rows: List<RowList> }

pub fn row_list(section: Section, index: Int, whole: Picture) -> RowList {
  in_order = sampling.cards_for(section, index, whole)
  RowList { name: section.rows[index].name, cards: in_order, needs: cards.tally_of(in_order) }
}

pub fn section_list(section: Section, whole: Picture) -> PackingList {
  rows = List.filled_by(section.rows.size, index => row_list(section, index, whole))
  var needs = Tally()
  for row in rows { cards.add_to(edit needs, row.needs) }
  PackingList { needs, rows }
}
