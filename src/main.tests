// These tests run the real server on a simulated network, disk and clock. It starts on 2027-03-01,
// just after 09:00.
import json
import server/scenarios { Reply, TestClient, anonymous, as_user, kill, start }

fn with_server(scenario: fn()) {
  settings = ["PLANNER_NAME=pat", "PLANNER_PASSWORD=pat password"]
  scenarios.run(main, settings: settings, scenario)
}

fn log_in(name: Str) -> TestClient {
  as_user(name)
    .with_login(anonymous().post("/login", "name={name}&password={name}+password", :form))
}

// Hill pumps to mill, and mill to works. Island is by itself.
const town = """
  \{"stations": [
    \{"id": "hill", "capacity_liters": 3000, "pump_liters_per_minute": 200,
      "inflow_liters_per_minute": [100], "pumps_to": "mill"},
    \{"id": "mill", "capacity_liters": 6000, "pump_liters_per_minute": 400,
      "inflow_liters_per_minute": [100], "pumps_to": "works"},
    \{"id": "works", "capacity_liters": 9000, "pump_liters_per_minute": 600,
      "inflow_liters_per_minute": [100]},
    \{"id": "island", "capacity_liters": 500, "pump_liters_per_minute": 50,
      "inflow_liters_per_minute": [10]}
  ]}
  """

test "a planner records the network, and it survives a crash" with scenarios {
  with_server(() => {
    planner = log_in("pat")
    expect anonymous().put("/network", town).status() == 401
    expect planner.put("/network", town).status() == 200

    kill()
    start([])
    saved = planner.get("/network")
    expect saved.int_at("stations.size") == 4
    expect saved.text_at("stations.0.pumps_to") == "mill"
    expect saved.int_at("stations.0.capacity_liters") == 3000
  })
}

test "a network that can't work is refused" with scenarios {
  with_server(() => {
    planner = log_in("pat")
    slow = planner.put("/network", town.replace("400", "200"))
    expect slow.status() == 400 and slow.text_at("error") == "pump_too_slow"
    expect slow.text_at("message").starts_with("stations[1]")

    for (good, bad) in [("[10]", "[]"), ("[10]", "[-1]"), ("500", "0"), ("island", "a/b")] {
      expect planner.put("/network", town.replace(good, bad)).status() == 400
    }

    expect planner.get("/network").int_at("stations.size") == 0
  })
}

fn plan_town() -> TestClient {
  planner = log_in("pat")
  expect planner.put("/network", town).status() == 200
  planner
}

fn add_operator(planner: TestClient, name: Str, stations: List<Text>) -> Reply {
  body =
    json.object().put("name", name).put("password", "{name} password").put("stations", stations)
  planner.post("/operators", body.finish())
}

// Returns an operator who has the same name as their station.
fn operator(planner: TestClient, station: Str) -> TestClient {
  expect add_operator(planner, station, [station]).status() == 201
  log_in(station)
}

test "a planner adds, assigns and removes operators" with scenarios {
  with_server(() => {
    planner = plan_town()
    expect add_operator(planner, "ann", ["nowhere"]).text_at("error") == "unknown_station"
    id = add_operator(planner, "ann", ["mill"]).text_at("id")
    expect add_operator(planner, "ann", ["hill"]).status() == 409

    ann = log_in("ann")
    expect ann.get("/network").status() == 200
    expect ann.put("/network", town).status() == 403
    expect add_operator(ann, "bo", ["mill"]).status() == 403

    both = `{"stations":["mill","island","mill"]}`
    expect ann.put("/operators/{id}/stations", both).status() == 403
    expect planner.put("/operators/{id}/stations", both).json_at("stations") == `["island","mill"]`

    expect planner.put("/network", town.replace("island", "reef")).status() == 200
    expect planner.get("/operators").json_at("operators.0.stations") == `["mill"]`

    expect planner.delete("/operators/{id}").status() == 204
    expect planner.delete("/operators/{id}").status() == 404
    expect ann.get("/network").status() == 401
  })
}

test "an operator replaces the password that the planner chose" with scenarios {
  with_server(() => {
    mill = operator(plan_town(), "mill")
    expect mill.put("/password", `{"old_password":"a guess","new_password":"only I know"}`).status()
      == 403

    changed = mill.put("/password", `{"old_password":"mill password","new_password":"only I know"}`)
    expect as_user("mill").with_login(changed).get("/network").status() == 200
    expect mill.get("/network").status() == 401
    expect anonymous().post("/login", `{"name":"mill","password":"mill password"}`).status() == 401
  })
}
