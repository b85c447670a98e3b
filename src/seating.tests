fn stand(rows: Int, places: Int) -> Section {
  row = Row { name: "A", places: List.filled(places, Place.seat) }
  Section { area: Area { x: 0, y: 0, width: 1, height: 1 }, rows: List.filled(rows, row) }
}

test "a stadium's sections, rows and places are limited" {
  largest = List.filled(500, stand(40, 25))
  expect is_within_quota(largest)
  expect not is_within_quota(List.filled(501, stand(1, 1)))
  expect not is_within_quota(List.filled(100, stand(200, 1)) + [stand(1, 1)])
  expect not is_within_quota(List.filled(499, stand(40, 25)) + [stand(7, 143)])
}
