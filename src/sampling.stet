// Samples the picture onto a section's seats.
import ./color { Color }
import ./picture { Picture }
import ./seating { Place, Section }

// `place` counts from 1, and includes aisles, so that marking one doesn't renumber the others.
pub data Card { place: Int, color: Color }

// Spreads `count` places evenly over `span` squares, and returns the one under the middle of the
// place at `index`. A middle that's on a border takes the later square.
fn sample(index: Int, count: Int, span: Int) -> Int {
  require 0 <= index < count and span > 0
  claim 0 <= result < span
  claim result * 2 * count <= (2 * index + 1) * span < (result + 1) * 2 * count

  (2 * index + 1) * span / (2 * count)
}

// Whether each usable seat has exactly one of these cards, nothing else has any, and they're in
// order.
pub spec fn is_one_each(cards: [Card], places: [Place]) -> Bool {
  every card in cards {
    1 <= card.place <= places.size and places[card.place - 1] is :seat
  }
    and every at in 0..places.size {
      if places[at] is :seat { cards.count(card => card.place == at + 1) == 1 }
    }
    and every i in 1..cards.size { cards[i - 1].place < cards[i].place }
}

// Returns the cards of the row at `index`, from left to right. Each row is stretched over the
// section's whole width, however long it is.
pub fn cards_for(section: Section, index: Int, whole: Picture) -> List<Card> {
  claim is_one_each(result, section.rows[index].places)

  (area, places) = (section.area, section.rows[index].places)
  colors = whole.colors[area.y + sample(index, section.rows.size, area.height)]
  var cards = List<Card>()
  for at, place in places {
    if place is :seat {
      cards.push(Card {
        place: at + 1,
        color: colors[area.x + sample(at, places.size, area.width)],
      })
    }
  }

  cards
}
