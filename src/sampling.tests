import ./seating { Area, Place, Row }
import ./sketches { ink }

// Returns each row's colors, for a picture and layouts that have spaces between their lines.
fn sampled(lines: Str, area: Area, layouts: Str) -> Text {
  whole = Picture {
    colors: lines.words().map(line => line.bytes.map(symbol => Color(ink(symbol)))),
  }

  rows = layouts.words().map(layout => Row {
    name: "A",
    places: layout.bytes.filter_map(
      symbol => Place.all.first_where(place => place.symbol == symbol)
    ),
  })

  section = Section { area, rows }
  List
    .filled_by(rows.size, at => cards_for(section, at, whole).map(card => "{card.color}").join(""))
    .join(" ")
}

const top_line = Area { x: 0, y: 0, width: 6, height: 1 }

test "rows of different lengths all show the section's whole width" {
  expect sampled("ABCDEF", top_line, "oooooo oooooooooooo ooo oo o")
    == "ABCDEF AABBCCDDEEFF BDF BE D"
}

test "an aisle or an unusable seat leaves a gap, and doesn't push the picture along" {
  expect sampled("ABCDEF", top_line, "oo_oxo ______ _ooooo") == "ABDF  BCDEF"
}

test "a section shows only its own area, spread over its rows" {
  lines = "ABCD EFGH IJKL MNOP"
  expect sampled(lines, Area { x: 1, y: 2, width: 2, height: 2 }, "oo oo oooo o") == "JK JK NNOO O"
  expect sampled(lines, Area { x: 3, y: 0, width: 1, height: 4 }, "o oo") == "H PP"
}
