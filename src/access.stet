// Who may do what at a station. Anyone who's signed in may read the network, posts and forecasts.
import error
import server/http
import server/saved_state { Tx }
import ./network { StationId }
import ./state { Operator, planner_role, State }

// Returns whoever the change is for, and fails unless they operate this station.
pub fn operator_of(state: State, tx: Tx, station: StationId) -> Operator {
  claim succeeds == (state.stations.has(station) and state.is_operator(tx.user_id, station))

  if not state.stations.has(station) { fail error.not_found() }
  if state.operators.get(tx.user_id) is some(operator) and operator.stations.has(station) {
    return operator
  }

  fail error.forbidden("only that station's operators may do this", code: "not_your_station")
}

// An operator's inbox is for their own stations, and a planner's is for them all.
pub fn inbox_stations(state: State, caller: http.SignedIn<Text>) -> List<StationId> {
  if caller.role >= planner_role { return state.stations.all().keys() }
  state.operators.get(caller.id)?.stations else []
}
