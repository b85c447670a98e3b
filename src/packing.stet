// Packing lists. They're worked out from the picture and the seats at each request, and never
// stored, so they can't fall behind either.
import json { Json }
import ./cards { Tally }
import ./color { Color }
import ./mosaic { Swatch }
import ./picture { Picture }
import ./sampling { Card }
import ./seating { Section }

// A packed bag, and what has to go into it and come out of it.
pub data Bag { packed: Tally, add: Tally, remove: Tally }

pub data RowList is Json { name: Text, cards: List<Card>, needs: Tally, bag: Bag? }
pub data PackingList is Json { needs: Tally, rows: List<RowList> }

pub fn row_list(section: Section, index: Int, whole: Picture) -> RowList {
  row = section.rows[index]
  in_order = sampling.cards_for(section, index, whole)
  needs = cards.tally_of(in_order.map(card => card.color))
  bag = row.bag.map(packed => Bag {
    packed,
    add: cards.excess(needs, packed),
    remove: cards.excess(packed, needs),
  })

  RowList { name: row.name, cards: in_order, needs, bag }
}

pub fn section_list(section: Section, whole: Picture) -> PackingList {
  rows = List.filled_by(section.rows.size, index => row_list(section, index, whole))
  var needs = Tally()
  for row in rows { cards.add_to(edit needs, row.needs) }
  PackingList { needs, rows }
}

pub data Supply { color: Color, name: Text, needed: Int, stock: Int, short: Int }

// Sets the whole stadium's needs against the club's stock. Cards in bags are part of the stock,
// since one that's in the wrong bag can be moved to the right one.
pub fn supplies(palette: Map<Color, Swatch>, sections: [Section], whole: Picture) -> List<Supply> {
  var needs = Tally()
  for section in sections { cards.add_to(edit needs, section_list(section, whole).needs) }

  palette.map((color, swatch) => {
    needed = cards.count(needs, color)
    Supply {
      color,
      name: swatch.name,
      needed,
      stock: swatch.stock,
      short: max(needed - swatch.stock, 0),
    }
  })
}
