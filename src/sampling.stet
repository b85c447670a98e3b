// Samples the picture onto a section's seats.
import ./color { Color }
import ./picture { Picture }
import ./seating { Section }

// `place` counts from 1, and includes aisles, so that marking one doesn't renumber the others.
pub data Card { place: Int, color: Color }

// Spreads `count` places evenly over `span` squares, and returns the one under the middle of the
// place at `index`. A middle that's on a border takes the later square.
fn sample(index: Int, count: Int, span: Int) -> Int { (2 * index + 1) * span / (2 * count) }

// Returns the cards of the row at `index`, from left to right. Each row is stretched over the
// section's whole width, however long it is.
pub fn cards_for(section: Section, index: Int, whole: Picture) -> List<Card> {
  (area, places) = (section.area, section.rows[index].places)
  colors = whole.colors[area.y + sample(index, section.rows.size, area.height)]
  var cards = List<Card>()
  for at, place in places {
    if place is :seat {
      cards.push(Card {
        place: at + 1,
        color: colors[area.x + sample(at, places.size, area.width)],
      })
    }
  }

  cards
}
