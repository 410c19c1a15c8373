// These tests run the real server on a simulated network, disk and clock. It starts on 2027-03-01,
// just after 09:00.
import server/scenarios { TestClient, anonymous, as_user, kill, start }

fn with_server(scenario: fn()) {
  settings = ["PLANNER_NAME=pat", "PLANNER_PASSWORD=pat password"]
  scenarios.run(main, settings: settings, scenario)
}

fn log_in(name: Str) -> TestClient {
  as_user(name)
    .with_login(anonymous().post("/login", "name={name}&password={name}+password", :form))
}

// Hill pumps to mill, and mill to works. Island is by itself.
const town = """
  \{"stations": [
    \{"id": "hill", "capacity_liters": 3000, "pump_liters_per_minute": 200,
      "inflow_liters_per_minute": [100], "pumps_to": "mill"},
    \{"id": "mill", "capacity_liters": 6000, "pump_liters_per_minute": 400,
      "inflow_liters_per_minute": [100], "pumps_to": "works"},
    \{"id": "works", "capacity_liters": 9000, "pump_liters_per_minute": 600,
      "inflow_liters_per_minute": [100]},
    \{"id": "island", "capacity_liters": 500, "pump_liters_per_minute": 50,
      "inflow_liters_per_minute": [10]}
  ]}
  """

test "a planner records the network, and it survives a crash" with scenarios {
  with_server(() => {
    planner = log_in("pat")
    expect anonymous().put("/network", town).status() == 401
    expect planner.put("/network", town).status() == 200

    kill()
    start([])
    saved = planner.get("/network")
    expect saved.int_at("stations.size") == 4
    expect saved.text_at("stations.0.pumps_to") == "mill"
    expect saved.int_at("stations.0.capacity_liters") == 3000
  })
}

test "a network that can't work is refused" with scenarios {
  with_server(() => {
    planner = log_in("pat")
    slow = planner.put("/network", town.replace("400", "200"))
    expect slow.status() == 400 and slow.text_at("error") == "pump_too_slow"
    expect slow.text_at("message").starts_with("stations[1]")

    for (good, bad) in [("[10]", "[]"), ("[10]", "[-1]"), ("500", "0"), ("island", "a/b")] {
      expect planner.put("/network", town.replace(good, bad)).status() == 400
    }

    expect planner.get("/network").int_at("stations.size") == 0
  })
}
