// Samples the picture onto a section's seats.
import ./color { Color }
import ./picture { Picture }
import ./seating { Place, Section }

// `place` counts from 1, and includes aisles, so that marking one doesn't renumber the others.
pub data Card { place: Int, color: Color }

// Spreads `count` places evenly over `span` squares, and returns the one under the middle of the
// place at `index`. A middle that's on a border takes the later square.
fn sample(index: Int, count: Int, span: Int) -> Int {
  require 0 <= index < count and span > 0
  claim 0 <= result < span
  claim result * 2 * count <= (2 * index + 1) * span < (result + 1) * 2 * count
  claim result == under_middle(index, count, span)

  (2 * index + 1) * span / (2 * count)
}

// The square that has the middle of a place, where `size` squares are cut into `count` places.
spec fn under_middle(index: Int, count: Int, size: Int) -> Int {
  claim if 0 <= index < count and size > 0 {
    2 * count * result <= (2 * index + 1) * size < 2 * count * (result + 1)
  }

  if count <= 0 { 0 } else { (index * size + size / 2) / count }
}

// The color that place `at` of the row at `index` holds up, or none if it isn't a usable seat.
pub spec fn color_for(section: Section, index: Int, at: Int, whole: Picture) -> Color? {
  opaque
  places = (try section.rows.get(index)).places
  if places.get(at) is none | some(:aisle | :unusable) { return none }
  line = try whole.colors.get(
    section.area.y + under_middle(index, section.rows.size, section.area.height)
  )
  line.get(section.area.x + under_middle(at, places.size, section.area.width))
}

// How many seats of the row at `index` hold up this color.
pub spec fn seats_with(color: Color, section: Section, index: Int, whole: Picture) -> Int {
  size = section.rows.get(index)?.places.size else 0
  range_list(0, size).count(at => color_for(section, index, at, whole) == some(color))
}

// Whether each usable seat has exactly one of these cards, nothing else has any, and they're in
// order.
pub spec fn is_one_each(cards: [Card], places: [Place]) -> Bool {
  every card in cards {
    1 <= card.place <= places.size and places[card.place - 1] is :seat | :marked_seat
  }
    and every at in 0..places.size {
      if places[at] is :seat | :marked_seat { cards.count(card => card.place == at + 1) == 1 }
    }
    and every i in 1..cards.size { cards[i - 1].place < cards[i].place }
}

// Returns the cards of the row at `index`, from left to right. Each row is stretched over the
// section's whole width, however long it is.
pub fn cards_for(section: Section, index: Int, whole: Picture) -> List<Card> {
  claim is_one_each(result, section.rows[index].places)
  claim every card in result {
    color_for(section, index, card.place - 1, whole) == some(card.color)
  }

  claim every color: Color {
    result.count(card => card.color == color) == seats_with(color, section, index, whole)
  }

  (area, places) = (section.area, section.rows[index].places)
  colors = whole.colors[area.y + sample(index, section.rows.size, area.height)]
  var cards = List<Card>()
  for at, place in places {
    invariant every color: Color {
      cards.count(card => card.color == color)
        == range_list(0, at).count(i => color_for(section, index, i, whole) == some(color))
    }

    if place.is_usable {
      cards.push(Card {
        place: at + 1,
        color: colors[area.x + sample(at, places.size, area.width)],
      })
    }
  }

  cards
}

pub spec fn seats_that_differ(
  section: Section,
  index: Int,
  first: Picture,
  second: Picture,
) -> Int {
  size = section.rows.get(index)?.places.size else 0
  range_list(0, size)
    .count(at => color_for(section, index, at, first) != color_for(section, index, at, second))
}

// How many usable seats of the row at `index` hold up different colors in the two pictures.
pub fn changed_seats(section: Section, index: Int, first: Picture, second: Picture) -> Int {
  claim result == seats_that_differ(section, index, first, second)

  (area, places) = (section.area, section.rows[index].places)
  y = area.y + sample(index, section.rows.size, area.height)
  var changed = 0
  for at, place in places {
    invariant changed == range_list(0, at)
      .count(i => color_for(section, index, i, first) != color_for(section, index, i, second))

    x = area.x + sample(at, places.size, area.width)
    if place.is_usable and first.colors[y][x] != second.colors[y][x] { changed += 1 }
  }

  changed
}
