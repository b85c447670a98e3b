// Counts of cards by color.
import ./color { Color }

// A color that isn't listed has no cards.
pub type Tally = Map<Color, Size>

pub fn count(tally: Tally, color: Color) -> Size { tally.get(color) else 0 }

pub spec fn has_no_zeros(tally: Tally) -> Bool {
  every _, amount in tally { amount > 0 }
}

pub fn tally_of(colors: [Color]) -> Tally {
  claim every color: Color { count(result, color) == colors.count(each => each == color) }

  var tally = Tally()
  for color in colors { tally[color] = count(tally, color) + 1 }
  tally
}

pub fn add_to(edit total: Tally, part: Tally) {
  claim every color: Color {
    count(total, color) == count(old total, color) + count(part, color)
  }

  claim if has_no_zeros(old total) and has_no_zeros(part) { has_no_zeros(total) }

  for color, amount in part { total[color] = count(total, color) + amount }
}

// The cards that `tally` has beyond those in `other`.
pub fn excess(tally: Tally, other: Tally) -> Tally {
  claim every color: Color {
    count(result, color) == max(count(tally, color) - count(other, color), 0)
  }

  claim has_no_zeros(result)

  var extra = Tally()
  for color, amount in tally {
    if amount > count(other, color) { extra[color] = amount - count(other, color) }
  }

  extra
}
