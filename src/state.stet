// The stored data, and the rules that every change to it follows.
import server/saved_state { Tx }
import server/store
import ./network { Station, StationId }

pub const planner_role = 1

pub data Operator { name: Text, stations: List<StationId> }

pub type State {
  pub stations: store.Table<StationId, Station> = store.Table(),
  pub operators: store.Table<Text, Operator> = store.Table(),  // by member id
}

pub State is store.Tables

pub const database = saved_state.Database<State>.new()

pub State is saved_state.Stored {
  keeps_members = true

  // The routes refuse these changes themselves. The rules are for the day that one forgets.
  fn rules(before: State, after: State, edit tx: Tx) {
    // A new table won't compile until it's listed here.
    State { stations, operators } = after

    is_planner = tx.role >= planner_role
    by_planner = stations.all_changes(before.stations, (_, _, _) => is_planner)
      and operators.all_changes(before.operators, (_, _, _) => is_planner)
    tx.guard_rule("only a planner changes the network or its operators", by_planner)
  }
}
