fn covering(count: Int) -> Proposal {
  var inks = Map<Square, Ink>()
  for x in 0..count { inks[Square { x, y: 0 }] = Ink { symbol: 'R' } }
  Proposal { artist: "ann", inks }
}

test "a layer keeps a limited number of proposals, and of proposed squares" {
  one = covering(1)
  expect Contests { proposals: List.filled(4_999, (1, one)) }.has_room_for(one)
  expect not Contests { proposals: List.filled(5_000, (1, one)) }.has_room_for(one)

  large = Contests { proposals: List.filled(599, (1, covering(1_000))) }
  expect large.has_room_for(covering(1_000)) and not large.has_room_for(covering(1_001))
}
