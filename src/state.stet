// The stored data, and the rules that every change to it has to pass.
import server/saved_state { Tx }
import server/store
import ./roster { Engineer, Factory }
import ./travel { Travel }

pub type State {
  pub factories: store.Table<Text, Factory> = store.Table(),
  pub engineers: store.Table<Text, Engineer> = store.Table(),
  pub travel: Travel = Travel.new(),
}

pub State is store.Tables

pub const database = saved_state.Database<State>.new()

pub State is saved_state.Stored {
  keeps_members = true

  fn rules(_before: State, after: State, edit tx: Tx) {
    // A new table won't compile until it's listed here.
    State { factories, engineers, travel } = after

    tx.guard_rule(
      "there are at most 1,000 factories",
      factories.size() <= 1_000,
      message: "There are too many factories.",
    )
    tx.guard_rule(
      "there are at most 200 engineers",
      engineers.size() <= 200,
      message: "There are too many engineers.",
    )
    tx.guard_rule(
      "there are at most a million travel times",
      travel.size() <= 1_000_000,
      message: "There are too many travel times.",
    )
  }
}
