// Counts of cards by color.
import ./color { Color }
import ./sampling { Card }

// A color that isn't listed has no cards.
pub type Tally = Map<Color, Int>

pub fn count(tally: Tally, color: Color) -> Int { tally.get(color) else 0 }

pub fn tally_of(cards: [Card]) -> Tally {
  var tally = Map<Color, Int>()
  for card in cards { tally.increment(card.color) }
  tally
}

pub fn add_to(edit total: Tally, part: Tally) {
  for color, amount in part { total[color] = count(total, color) + amount }
}
