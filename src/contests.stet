// Contested squares, which are kept until a director rules on them.
import ./color { Ink }
import ./drawing { Drawing, Square }

// The part of one upload that didn't land. It's by spot, so that it follows the layer's shifts.
pub data Proposal { artist: Text, inks: Map<Square, Ink> }

pub fn Proposal.without(self, spots: Set<Square>) -> Proposal {
  claim result.artist == @artist
  claim every spot: Square {
    result.inks.get(spot) == if spots.has(spot) { none } else { @inks.get(spot) }
  }

  claim if result.inks.size >= @inks.size {
    every spot, _ in @inks { not spots.has(spot) }
  }

  Proposal { artist: @artist, inks: @inks.filter((spot, _) => not spots.has(spot)) }
}

// A layer's open proposals, each under the revision that its upload made, oldest first.
pub data Contests { proposals: List<(Int, Proposal)> }

pub fn Contests.spots(self) -> Set<Square> {
  claim every spot: Square {
    result.has(spot) == any (_, proposal) in @proposals { proposal.inks.has(spot) }
  }

  var spots = Set<Square>()
  for (_, proposal) in @proposals {
    for spot, _ in proposal.inks { spots.add(spot) }
  }

  spots
}

pub fn Contests.has_room_for(self, proposal: Proposal) -> Bool {
  @proposals.size < 5_000
    and @proposals.sum(((_, earlier)) => earlier.inks.size) + proposal.inks.size <= 600_000
}

pub type Refusal = not_contested | unseen_proposal

// Returns why a director who last saw revision `seen` can't rule on these spots, if they can't.
// A ruling closes every proposal for its spots, so it mustn't close one that came later.
pub fn Contests.refusal(self, spots: Set<Square>, seen: Int) -> Refusal? {
  claim (result is none) == every spot in spots {
    any (_, proposal) in @proposals { proposal.inks.has(spot) }
      and every (revision, proposal) in @proposals {
        revision <= seen or not proposal.inks.has(spot)
      }
  }

  if not @spots().has_all(spots) { return :not_contested }
  for (revision, proposal) in @proposals {
    if revision > seen and proposal.inks.any((spot, _) => spots.has(spot)) {
      return :unseen_proposal
    }
  }

  none
}

pub data Choice { artist: Text, color: Ink }
pub data Contest { x: Int, y: Int, current: Ink, proposals: List<Choice> }
pub data Page { total: Int, contests: List<Contest>, next: Int? }

// Lists the contests in reading order, as they lie on `layer`. `from` and `next` count squares in
// that order, so ruling on one page doesn't move the next.
pub fn Contests.page(self, layer: Drawing, from: Int, limit: Size) -> Page {
  squares = @spots().map(spot => layer.square_under(spot))
  numbers = squares.map(square => square.y * layer.width + square.x)
  left = numbers.filter(number => number >= from).sorted()

  var by_spot = Map<Square, Contest>()
  for number in left.first_items(limit) {
    (x, y) = (number % layer.width, number / layer.width)
    spot = layer.spot_on(Square { x, y })
    by_spot[spot] = Contest { x, y, current: layer.ink_of(spot), proposals: [] }
  }

  for (_, proposal) in @proposals {
    for spot, color in proposal.inks {
      if edit by_spot.get(spot) is some(contest) {
        contest.proposals.push(Choice { artist: proposal.artist, color })
      }
    }
  }

  Page { total: squares.size, contests: by_spot.values(), next: left.get(limit) }
}
