// Recording the network, and what a new one does to the stations that were in the old.
import server/scenarios { anonymous, kill, move_clock, start }
import ./reading { inbox_size, is_all_clear }
import ./requests { at, outage, post, refusal }
import ./setup { log_in, operator, plan, record, town, with_server }

with scenarios

test "a planner records the network, and it survives a crash" {
  with_server(() => {
    planner = log_in("pat")
    expect anonymous().put("/network", town).status() == 401
    expect planner.put("/network", town).status() == 200

    kill()
    start([])
    saved = planner.get("/network")
    expect saved.int_at("stations.size") == 4
    expect saved.text_at("stations.0.pumps_to") == "mill"
    expect saved.int_at("stations.0.capacity_liters") == 3000
  })
}

test "a network that can't work is refused" {
  with_server(() => {
    planner = log_in("pat")
    slow = planner.put("/network", town.replace("400", "200"))
    expect slow.status() == 400 and slow.text_at("error") == "pump_too_slow"
    expect slow.text_at("message").starts_with("stations[1]")

    for (good, bad) in [("[10]", "[]"), ("[10]", "[-1]"), ("500", "0"), ("island", "a/b")] {
      expect planner.put("/network", town.replace(good, bad)).status() == 400
    }

    expect planner.get("/network").int_at("stations.size") == 0
  })
}

test "a new network changes the forecasts, and keeps a station that has an outage" {
  with_server(() => {
    planner = plan(town)
    _ = post(operator(planner, "island"), outage(60, 180))
    expect refusal(planner.put("/network", town.replace("island", "reef"))) == "409 has_outages"
    record(planner, town.replace("500", "600"))
    expect planner.get("/stations/island/forecast").text_at("full_at") == at(120)

    move_clock(180m)
    record(planner, town.replace("island", "reef"))
    expect planner.get("/stations/island/forecast").status() == 404
  })
}

test "a larger basin turns a notice into an all-clear, and a removed station has none" {
  with_server(() => {
    planner = plan(town)
    mill = operator(planner, "mill")
    _ = post(operator(planner, "works"), outage(60, 105))

    roomy = town.replace("9000", "90000")
    record(planner, roomy)
    expect is_all_clear(mill)
    expect mill.get("/inbox").text_at("notices.0.reason") == "network_changed"

    record(planner, roomy.replace("mill", "weir"))
    record(planner, roomy)

    // The notice that's left is from when the basin at works grew.
    expect inbox_size(planner) == 1
    expect planner.get("/inbox").text_at("notices.0.station") == "works"
  })
}
