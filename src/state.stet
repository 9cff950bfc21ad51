// The stored data, and the rules that every change to it has to pass.
import server/private_rows { Private }
import server/saved_state { Tx }
import server/store

pub type Title = Text where 1 <= it.char_count() <= 200

pub data Carton { title: Title, creator: Text }

pub type State {
  // By id. Each row's owner is the carton itself, since several people share it.
  pub cartons: store.Table<Text, Private<Carton>> = store.Table(),
}

pub State is store.Tables

pub const database = saved_state.Database<State>.new()

pub State is saved_state.Stored {
  keeps_members = true

  fn rules(before: State, after: State, edit tx: Tx) {
    State { cartons } = after  // A new table won't compile until it's listed here.

    tx.guard_rule(
      "a carton is never changed or removed",
      cartons.all_old_rows(before.cartons, _ => false),
    )
  }
}
