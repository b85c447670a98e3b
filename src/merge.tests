import ./sketches { drawn, ink, shown, square }

test "strokes on different squares, or that agree, both land" {
  merged = merge(drawn("...W"), drawn("R.R."), drawn(".BRW"), Set())
  expect shown(merged.layer) == "RBR." and merged.proposed.is_empty()
}

test "where two artists disagree, the first stays and the second is proposed" {
  merged = merge(drawn("..W"), drawn("RR."), drawn(".BB"), Set())
  expect shown(merged.layer) == "RBB"
  expect merged.proposed == Map.of_pairs([(square(1, 0), ink('R')), (square(2, 0), ink('.'))])
}

test "a contested square can't be painted over, even by someone who has seen it" {
  merged = merge(drawn("BB"), drawn("RR"), drawn("BB"), Set.of([square(0, 0)]))
  expect shown(merged.layer) == "BR" and merged.proposed.keys() == [square(0, 0)]
}

test "paint follows a shift that its artist hadn't seen, and shifts add up" {
  var mine = drawn("RB..."), theirs = drawn("R....")
  theirs.shift(2, 0)
  expect shown(merge(drawn("R...."), mine, theirs, Set()).layer) == "..RB."
  mine.shift(-1, 0)
  expect shown(merge(drawn("R...."), mine, theirs, Set()).layer) == ".RB.."
}

test "an offline fill doesn't pour through a wall that was erased meanwhile" {
  var mine = drawn("..R..")
  _ = mine.fill(square(0, 0), ink('B'))
  expect shown(merge(drawn("..R.."), mine, drawn("....."), Set()).layer) == "BB..."
}

test "an offline fill isn't stopped by a wall that was painted meanwhile" {
  var mine = drawn(".....")
  _ = mine.fill(square(0, 0), ink('B'))
  merged = merge(drawn("....."), mine, drawn("..R.."), Set())
  expect shown(merged.layer) == "BBRBB" and merged.proposed.keys() == [square(2, 0)]
}
