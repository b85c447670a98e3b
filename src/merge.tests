import ./sketches { drawn, first, ink, shown, square }

test "strokes on different squares, or that agree, both land" {
  merged = merge(first("...W"), drawn("R.R."), first(".BRW"), Set())
  expect shown(merged.layer.drawing) == "RBR." and merged.proposed.is_empty()
}

test "where two artists disagree, the first stays and the second is proposed" {
  merged = merge(first("..W"), drawn("RR."), first(".BB"), Set())
  expect shown(merged.layer.drawing) == "RBB"
  expect merged.proposed == Map.of_pairs([(square(1, 0), ink('R')), (square(2, 0), ink('.'))])
}

test "a contested square can't be painted over, even by someone who has seen it" {
  merged = merge(first("BB"), drawn("RR"), first("BB"), Set.of([square(0, 0)]))
  expect shown(merged.layer.drawing) == "BR" and merged.proposed.keys() == [square(0, 0)]
}

test "paint follows a shift that its artist hadn't seen, and shifts add up" {
  var mine = drawn("RB..."), theirs = first("R....")
  theirs.shift(2, 0)
  expect shown(merge(first("R...."), mine, theirs, Set()).layer.drawing) == "..RB."
  mine.shift(-1, 0)
  expect shown(merge(first("R...."), mine, theirs, Set()).layer.drawing) == ".RB.."
}

test "an offline fill doesn't pour through a wall that was erased meanwhile" {
  var mine = drawn("..R..")
  _ = mine.fill(square(0, 0), ink('B'))
  expect shown(merge(first("..R.."), mine, first("....."), Set()).layer.drawing) == "BB..."
}

test "an offline fill isn't stopped by a wall that was painted meanwhile" {
  var mine = drawn(".....")
  _ = mine.fill(square(0, 0), ink('B'))
  merged = merge(first("....."), mine, first("..R.."), Set())
  expect shown(merged.layer.drawing) == "BBRBB" and merged.proposed.keys() == [square(2, 0)]
}

test "work that left a square's color as it was is still not overwritten unseen" {
  var theirs = first("..").renumbered(1)
  theirs.set_spot(square(0, 0), ink('.'), 1)
  merged = merge(first(".."), drawn("RR"), theirs, Set())
  expect shown(merged.layer.drawing) == ".R" and merged.proposed.keys() == [square(0, 0)]
}
