// Who may do what at a station. Anyone who's signed in may read the network, posts and forecasts.
import error
import server/http
import ./network { StationId }
import ./state { Operator, planner_role, State }

// Fails unless the member operates this station.
pub fn operator_of(state: State, member_id: Str, station: StationId) -> Operator {
  claim succeeds == (state.stations.has(station) and state.is_operator(member_id, station))

  if not state.stations.has(station) { fail error.not_found() }
  if state.operators.get(member_id) is some(operator) and operator.stations.has(station) {
    return operator
  }

  fail error.forbidden("only that station's operators may do this", code: "not_your_station")
}

// An operator's inbox is for their own stations, and a planner's is for them all.
pub fn inbox_stations(state: State, caller: http.SignedIn<Text>) -> List<StationId> {
  if caller.role >= planner_role { return state.stations.all().keys() }
  state.operators.get(caller.id)?.stations else []
}
