// A layer's place in its mosaic. What it shows is in its revisions.

pub data Layer {
  position: Int,  // in the stack, from 0 at the bottom
  is_hidden: Bool = false,
  revision: Int = 0,      // the one that it shows now
  history_size: Int = 0,  // roughly how many bytes its revisions take
}

// This only stops uploads. Rulings may go past it, but each uses up a contest, and only an upload
// makes more.
pub const max_history_size = 1 << 30
