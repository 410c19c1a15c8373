// Who may do what at a station. Anyone who's signed in may read the network, posts and forecasts.
import error
import server/saved_state { Tx }
import ./state { Operator, State }

// Returns whoever the change is for, and fails unless they operate this station.
pub fn operator_of(state: State, tx: Tx, station: Str) -> Operator {
  claim succeeds == (state.stations.has(station) and state.is_operator(tx.user_id, station))

  if not state.stations.has(station) { fail error.not_found() }
  if state.operators.get(tx.user_id) is some(operator) and operator.stations.has(station) {
    return operator
  }

  fail error.forbidden("only that station's operators may do this", code: "not_your_station")
}
