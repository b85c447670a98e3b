// The JSON bodies that tests send, both from the scenes in src/ and from the scripts.
import json

// A join or a login. It's left open, so that a test can add a code.
pub fn login(name: Str) -> json.Writer {
  json.object().put("name", name).put("password", "a long password")
}

pub fn swatch(name: Str, stock: Int) -> Text {
  json.object().put("name", name).put("stock", stock).finish()
}

// A white grid, with that many cards of white, red and blue.
pub fn new_mosaic(
  width: Int,
  height: Int,
  title: Str = "Derby",
  white: Int = 100,
  red: Int = 100,
  blue: Int = 100,
) -> Text {
  palette = json.object()
    .raw("W", swatch("white", white))
    .raw("R", swatch("red", red))
    .raw("B", swatch("blue", blue))
  grid = json.object().put("title", title).put("width", width).put("height", height)
  grid.put("background", "W").object("palette", palette).finish()
}

pub fn appointment(role: Str, sections: [Text]) -> Text {
  json.object().put("role", role).texts("sections", sections).finish()
}

pub fn new_layer(name: Str) -> Text { json.object().put("name", name).finish() }

pub fn at(x: Int, y: Int) -> Text { json.object().put("x", x).put("y", y).finish() }

pub fn paint_all(color: Str, squares: [Text]) -> Text {
  json.object().put("tool", "paint").put("color", color).raw_list("squares", squares).finish()
}

pub fn paint(color: Str, x: Int, y: Int) -> Text { paint_all(color, [at(x, y)]) }

pub fn fill(color: Str, x: Int, y: Int) -> Text {
  json.object().put("tool", "fill").put("color", color).raw("at", at(x, y)).finish()
}

pub fn shift(right: Int, down: Int) -> Text {
  json.object().put("tool", "shift").put("right", right).put("down", down).finish()
}

pub fn upload(base: Int, strokes: [Text]) -> Text {
  json.object().put("base", base).raw_list("strokes", strokes).finish()
}

pub fn ruling(base: Int, color: Str, squares: [Text]) -> Text {
  json.object().put("base", base).put("color", color).raw_list("squares", squares).finish()
}

pub fn approval(draft: Str) -> Text { json.object().put("draft", draft).finish() }

pub fn restoring(number: Int) -> Text { json.object().put("restore", number).finish() }

pub fn area(x: Int, y: Int, width: Int, height: Int) -> Text {
  json.object().put("x", x).put("y", y).put("width", width).put("height", height).finish()
}

// An option that's none is left out.
fn with_option(take body: json.Writer, name: Str, option: Bool?) -> json.Writer {
  if option is some(value) { body.put(name, value) } else { body }
}

// Each row is its name and how many places it has.
pub fn layout(bounds: Str, rows: [(Text, Int)], drop_marks: Bool? = none) -> Text {
  plans = rows.map(((name, size)) => json.object().put("name", name).put("places", size).finish())
  body = json.object().raw("area", bounds).raw_list("rows", plans)
  with_option(body, "drop_marks", drop_marks).finish()
}

// Rows for a layout, whose names count from 0.
pub fn numbered_rows(count: Size, places: Int) -> List<(Text, Int)> {
  List.filled_by(count, row => ("{row}", places))
}

pub fn copying(source: Str, bounds: Str, mirror: Bool? = none, drop_marks: Bool? = none) -> Text {
  body = json.object().put("from", source).raw("area", bounds)
  with_option(with_option(body, "mirror", mirror), "drop_marks", drop_marks).finish()
}

// Each range is a row, its first and last places, and what they're marked as.
pub fn marks(ranges: [(Text, Int, Int, Text)]) -> Text {
  each_mark = ranges.map(((row, first, last, kind)) => {
    json.object().put("row", row).put("first", first).put("last", last).put("kind", kind).finish()
  })

  json.object().raw_list("marks", each_mark).finish()
}

// `counts` is JSON, as in {"W":3}.
pub fn packed(counts: Str) -> Text { json.object().raw("packed", counts).finish() }
