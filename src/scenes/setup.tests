// What the scenes in this folder start from: the server, its people and two networks. A scene runs
// the real server on a simulated network, disk and clock.
import json
import server/scenarios { Reply, TestClient, anonymous, as_user }
import /src/main

// Its first planner is pat.
pub fn with_server(scene: fn()) {
  settings = ["PLANNER_NAME=pat", "PLANNER_PASSWORD=pat password"]
  scenarios.run(main.main, settings: settings, scene)
}

pub fn try_logging_in(name: Str) -> Reply {
  anonymous().post("/login", "name={name}&password={name}+password", :form)
}

pub fn log_in(name: Str) -> TestClient { as_user(name).with_login(try_logging_in(name)) }

pub fn add_operator(planner: TestClient, name: Str, stations: List<Text>) -> Reply {
  body =
    json.object().put("name", name).put("password", "{name} password").put("stations", stations)
  planner.post("/operators", body.finish())
}

// Adds an operator for these stations, and logs them in.
pub fn hire(planner: TestClient, name: Str, stations: List<Text>) -> TestClient {
  expect add_operator(planner, name, stations).status() == 201
  log_in(name)
}

// Returns an operator who has the same name as their station.
pub fn operator(planner: TestClient, station: Str) -> TestClient {
  hire(planner, station, [station])
}

// Hill pumps to mill, and mill to works. Island is by itself.
pub const town = """
  \{"stations": [
    \{"id": "hill", "capacity_liters": 3000, "pump_liters_per_minute": 200,
      "inflow_liters_per_minute": [100], "pumps_to": "mill"},
    \{"id": "mill", "capacity_liters": 6000, "pump_liters_per_minute": 400,
      "inflow_liters_per_minute": [100], "pumps_to": "works"},
    \{"id": "works", "capacity_liters": 9000, "pump_liters_per_minute": 600,
      "inflow_liters_per_minute": [100]},
    \{"id": "island", "capacity_liters": 500, "pump_liters_per_minute": 50,
      "inflow_liters_per_minute": [10]}
  ]}
  """

// README.md's network. When works stops, it's full in 30 minutes, and mill 30 minutes after that.
pub const mill_and_works = """
  \{"stations": [
    \{"id": "mill", "capacity_liters": 6000, "pump_liters_per_minute": 400,
      "inflow_liters_per_minute": [200], "pumps_to": "works"},
    \{"id": "works", "capacity_liters": 9000, "pump_liters_per_minute": 600,
      "inflow_liters_per_minute": [100]}
  ]}
  """

pub fn record(planner: TestClient, network: Str) {
  expect planner.put("/network", network).status() == 200
}

// Has the first planner record the network, and returns them.
pub fn plan(network: Str) -> TestClient {
  planner = log_in("pat")
  record(planner, network)
  planner
}

// `mill_and_works`, with an operator for each.
pub data Pair { planner: TestClient, mill: TestClient, works: TestClient }

pub fn Pair.new() -> Pair {
  planner = plan(mill_and_works)
  Pair { mill: operator(planner, "mill"), works: operator(planner, "works"), planner }
}
