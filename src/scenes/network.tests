// Recording the network, and what a new one does to the stations that were in the old.
import server/scenarios { anonymous, kill, start }
import ./setup { log_in, town, with_server }

with scenarios

test "a planner records the network, and it survives a crash" {
  with_server(() => {
    planner = log_in("pat")
    expect anonymous().put("/network", town).status() == 401
    expect planner.put("/network", town).status() == 200

    kill()
    start([])
    saved = planner.get("/network")
    expect saved.int_at("stations.size") == 4
    expect saved.text_at("stations.0.pumps_to") == "mill"
    expect saved.int_at("stations.0.capacity_liters") == 3000
  })
}

test "a network that can't work is refused" {
  with_server(() => {
    planner = log_in("pat")
    slow = planner.put("/network", town.replace("400", "200"))
    expect slow.status() == 400 and slow.text_at("error") == "pump_too_slow"
    expect slow.text_at("message").starts_with("stations[1]")

    for (good, bad) in [("[10]", "[]"), ("[10]", "[-1]"), ("500", "0"), ("island", "a/b")] {
      expect planner.put("/network", town.replace(good, bad)).status() == 400
    }

    expect planner.get("/network").int_at("stations.size") == 0
  })
}
