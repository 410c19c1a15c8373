// The routes by which a planner says who runs which stations.
import error
import json { Json }
import server/http { Created, Reply, Request, Response, Staff }
import server/members
import server/verbs { Verbs }
import ./network { StationId }
import ./state { database, Operator, State }

pub fn add_routes(edit router: http.Router<Text>) {
  router.read("GET /operators", list)
  router.with(members.slow, group => group.write("POST /operators", add))
  router.write("PUT /operators/:id/stations", assign)
  router.write("DELETE /operators/:id", remove)
}

data NewOperator is Json { name: Text, password: Text, stations: List<StationId> }
data Assignment is Json { stations: List<StationId> }
data OperatorJson is Json { id: Text, name: Text, stations: List<StationId> }
data OperatorsJson is Json { operators: List<OperatorJson> }

fn operator_json(id: Str, operator: Operator) -> OperatorJson {
  OperatorJson { id, name: operator.name, stations: operator.stations }
}

fn list(_: Staff<Text>, request: Request) -> OperatorsJson {
  database.read(request, state => OperatorsJson {
    operators: state.operators.all().to_list().map(((id, operator)) => operator_json(id, operator)),
  })
}

fn add(planner: Staff<Text>, request: Request, new: NewOperator) -> Response {
  password = members.hash_password(new.password, database)
  database.write(request, planner, (state, tx) => {
    stations = known_stations(state, new.stations)
    member = members.add_account(edit tx, new.name, password, database)
    operator = Operator { name: member.name, stations }
    state.operators.insert(member.id, operator)
    Created(operator_json(member.id, operator)).respond()
  })
}

fn assign(planner: Staff<Text>, request: Request, id: Str, wanted: Assignment) -> Response {
  database.write(request, planner, (state, _) => {
    var operator = error.found(state.operators.get(id))
    operator.stations = known_stations(state, wanted.stations)
    state.operators.put(id, operator)
    http.json_of(200, operator_json(id, operator))
  })
}

fn remove(planner: Staff<Text>, request: Request, id: Str) -> Response {
  database.write(request, planner, (state, tx) => {
    _ = error.found(state.operators.get(id))
    members.remove_account(edit tx, id, members.as_staff(planner), database)
    state.operators.remove(id)
    http.empty(204)
  })
}

// Returns the ids in order, once each.
fn known_stations(state: State, ids: [StationId]) -> List<StationId> {
  error.check(
    ids.all(id => state.stations.has(id)),
    "one of those stations isn't in the network",
    code: "unknown_station",
  )

  var stations = ids.sorted()
  stations.dedup()
  stations
}
