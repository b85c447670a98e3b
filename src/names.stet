// The names that a crew gives its layers, sections and rows. They go in paths as they are.

fn is_name_byte(byte: u8) -> Bool { byte is 'A'..='Z' | 'a'..='z' | '0'..='9' | '-' | '_' }

pub type Name = Text
  where 1 <= it.size <= 40 and it.bytes.all(is_name_byte),
    "must be 1 to 40 letters, digits, dashes or underscores"
