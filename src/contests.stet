// Contested squares, which are kept until a director rules on them.
import ./color { Ink }
import ./drawing { Square }

// The part of one upload that didn't land. It's by spot, so that it follows the layer's shifts.
pub data Proposal { artist: Text, inks: Map<Square, Ink> }

// A layer's open proposals, each under the revision that its upload made, oldest first.
pub data Contests { proposals: List<(Int, Proposal)> }

pub fn Contests.spots(self) -> Set<Square> {
  var spots = Set<Square>()
  for (_, proposal) in @proposals {
    for spot, _ in proposal.inks { spots.add(spot) }
  }

  spots
}

pub fn Contests.has_room_for(self, proposal: Proposal) -> Bool {
  @proposals.size < 5_000
    and @proposals.sum(((_, earlier)) => earlier.inks.size) + proposal.inks.size <= 600_000
}
