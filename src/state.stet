// The stored data, and the rules that every change to it has to pass.
import server/private_rows { Private }
import server/saved_state { Tx }
import server/store
import ./mosaic { Mosaic }

pub type State {
  // By founder and id.
  pub mosaics: store.Table<(Text, Text), Private<Mosaic>> = store.Table(),
}

pub State is store.Tables

pub const database = saved_state.Database<State>.new()

pub State is saved_state.Stored {
  keeps_members = true

  fn rules(before: State, after: State, edit tx: Tx) {
    // A new table won't compile until it's listed here.
    State { mosaics } = after

    by_founder = mosaics.all_changes(before.mosaics, ((founder, _), _, _) => founder == tx.user_id)
    tx.guard_rule("only its founder changes a mosaic", by_founder)
  }
}
