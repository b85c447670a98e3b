// Card colors. Each is known by one letter or digit, so that a picture can be sent as lines of
// text.

// What a square of a layer holds: a color, or "." where the layers below show through.
pub data Ink { symbol: u8 } where symbol is 'A'..='Z' | 'a'..='z' | '0'..='9' | '.'

pub const clear = Ink { symbol: '.' }

pub type Color = Ink where it != clear, "must be a color"

pub Ink is Shown {
  fn text(self) -> Text { "{Char(@symbol)}" }
}

pub Ink is FromText {
  misfit = "must be one letter or digit, or a dot for no color"

  fn read(text: Str) -> Ink? {
    [symbol] = text.bytes else return none
    if symbol is 'A'..='Z' | 'a'..='z' | '0'..='9' | '.' { Ink { symbol } } else { none }
  }
}
