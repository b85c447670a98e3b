// Packing lists. They're worked out from the picture and the seats at each request, and never
// stored, so they can't fall behind either.
import json { Json }
import ./cards { Tally }
import ./color { Color }
import ./mosaic { Swatch }
import ./picture { Picture }
import ./sampling { Card }
import ./seating { Section }

// A packed bag, and what has to go into it and come out of it.
pub data Bag { packed: Tally, add: Tally, remove: Tally }

// The corrections give the bag what's needed, never take out a card that isn't in it, and never
// have a color go both in and out.
spec fn Bag.is_corrected_to(self, needs: Tally, color: Color) -> Bool {
  (packed, added, removed) =
    (cards.count(@packed, color), cards.count(@add, color), cards.count(@remove, color))
  packed + added - removed == cards.count(needs, color)
    and removed <= packed
    and (added == 0 or removed == 0)
}

pub data RowList is Json { name: Text, cards: List<Card>, needs: Tally, bag: Bag? }
pub data PackingList is Json { needs: Tally, rows: List<RowList> }

pub spec fn RowList.is_right_for(self, section: Section, index: Int, whole: Picture) -> Bool {
  row = section.rows.get(index) else return false
  @name == row.name
    and sampling.is_one_each(@cards, row.places)
    and every card in @cards {
      sampling.color_for(section, index, card.place - 1, whole) == some(card.color)
    }
    and @bag?.packed == row.bag
    and every color: Color {
      cards.count(@needs, color) == @cards.count(card => card.color == color)
        and cards.count(@needs, color) == sampling.seats_with(color, section, index, whole)
        and if @bag is some(bag) { bag.is_corrected_to(@needs, color) }
    }
}

pub fn row_list(section: Section, index: Int, whole: Picture) -> RowList {
  claim result.is_right_for(section, index, whole)
  claim if result.bag is some(bag) {
    cards.has_no_zeros(bag.add) and cards.has_no_zeros(bag.remove)
  }

  row = section.rows[index]
  in_order = sampling.cards_for(section, index, whole)
  needs = cards.tally_of(in_order.map(card => card.color))
  bag = row.bag.map(packed => Bag {
    packed,
    add: cards.excess(needs, packed),
    remove: cards.excess(packed, needs),
  })

  RowList { name: row.name, cards: in_order, needs, bag }
}

// How many of a section's seats hold up this color.
spec fn seats_with(color: Color, section: Section, whole: Picture) -> Int {
  range_list(0, section.rows.size).sum(index => sampling.seats_with(color, section, index, whole))
}

pub fn section_list(section: Section, whole: Picture) -> PackingList {
  claim result.rows.size == section.rows.size
  claim every index, row in result.rows { row.is_right_for(section, index, whole) }
  claim every color: Color {
    cards.count(result.needs, color) == result.rows.sum(row => cards.count(row.needs, color))
  }

  claim every color: Color {
    cards.count(result.needs, color) == seats_with(color, section, whole)
  }

  var rows = List<RowList>(), needs = Tally()
  for index in 0..section.rows.size {
    invariant every color: Color {
      cards.count(needs, color)
        == range_list(0, index).sum(i => sampling.seats_with(color, section, i, whole))
    }

    row = row_list(section, index, whole)
    cards.add_to(edit needs, row.needs)
    rows.push(row)
  }

  PackingList { needs, rows }
}

pub data Supply { color: Color, name: Text, needed: Int, stock: Int, short: Int }

// Buying what's short is enough, and leaves none of those cards over.
spec fn Supply.is_exact(self) -> Bool {
  @short >= 0 and @stock + @short >= @needed and (@short == 0 or @stock + @short == @needed)
}

// Sets the whole stadium's needs against the club's stock. Cards in bags are part of the stock,
// since one that's in the wrong bag can be moved to the right one.
pub fn supplies(palette: Map<Color, Swatch>, sections: [Section], whole: Picture) -> List<Supply> {
  claim result.size == palette.size
  claim every supply in result {
    palette.get(supply.color) is some(swatch) and swatch.stock == supply.stock and supply.is_exact()
  }

  claim every color, _ in palette {
    any supply in result { supply.color == color }
  }

  claim every supply in result {
    supply.needed == sections.sum(section => seats_with(supply.color, section, whole))
  }

  var needs = Tally()
  for at, section in sections {
    invariant every color: Color {
      cards.count(needs, color) == sections[..at].sum(each => seats_with(color, each, whole))
    }

    cards.add_to(edit needs, section_list(section, whole).needs)
  }

  palette.map((color, swatch) => {
    needed = cards.count(needs, color)
    Supply {
      color,
      name: swatch.name,
      needed,
      stock: swatch.stock,
      short: max(needed - swatch.stock, 0),
    }
  })
}
