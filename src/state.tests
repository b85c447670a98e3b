// These tests break each rule in `State.rules` on purpose. The routes never do, so nothing else
// would notice if a rule were weakened or removed.
import ./color { Ink }

fn add_mosaic(edit state: State, founder: Str) {
  background = Ink { symbol: 'W' }
  row = Mosaic { title: "Derby", width: 4, height: 2, background, palette: Map() }
  state.mosaics.put((founder, "m"), Private(founder, row))
}

// Returns whether the rules let `user_id` make this edit.
fn is_allowed(user_id: Str, make_edit: fn(edit State)) -> Bool {
  before = State {}
  var after = copy before, tx = saved_state.fake_tx(user_id, Moment.epoch())
  make_edit(edit after)
  saved_state.run_rules(before, after, edit tx)
  tx.broken_rule is none
}

test "only its founder changes a mosaic" {
  expect is_allowed("dee", state => add_mosaic(edit state, "dee"))
  expect not is_allowed("bo", state => add_mosaic(edit state, "dee"))
}
