// Recording the network, and what a new one does to the stations that were in the old.
import server/scenarios { anonymous, kill, move_clock, start }
import ./reading { inbox_size, is_all_clear }
import ./requests { at, outage, post, refusal }
import ./setup { hire, log_in, mill_and_works, operator, plan, record, town, with_server }

with scenarios

test "a planner records the network, and it survives a crash" {
  with_server(() => {
    planner = log_in("pat")
    expect anonymous().put("/network", town).status() == 401
    expect planner.put("/network", town).status() == 200

    kill()
    start([])
    saved = planner.get("/network")
    expect saved.int_at("stations.size") == 4
    expect saved.text_at("stations.0.pumps_to") == "mill"
    expect saved.int_at("stations.0.capacity_liters") == 3000
  })
}

test "a network that can't work is refused" {
  with_server(() => {
    planner = log_in("pat")
    slow = planner.put("/network", town.replace("400", "200"))
    expect slow.status() == 400 and slow.text_at("error") == "pump_too_slow"
    expect slow.text_at("message").starts_with("stations[1]")

    for (good, bad) in [("[10]", "[]"), ("[10]", "[-1]"), ("500", "0"), ("island", "a/b")] {
      expect planner.put("/network", town.replace(good, bad)).status() == 400
    }

    expect planner.get("/network").int_at("stations.size") == 0
  })
}

test "a network with a repeated id, a link to nowhere or a loop is refused, and the old one stays" {
  with_server(() => {
    planner = plan(mill_and_works)
    saved = planner.get("/network")
    (mill, works) = (saved.json_at("stations.0"), saved.json_at("stations.1"))
    works_to_mill = works.replace(`"id":"works"`, `"id":"works","pumps_to":"mill"`)
    for (stations, code) in [
      ("{mill},{mill},{works}", "duplicate_id"),
      ("{mill}", "unknown_downstream"),
      ("{mill},{works_to_mill}", "in_a_loop"),
    ] {
      expect refusal(planner.put("/network", "\{\"stations\":[{stations}]}")) == "400 {code}"
    }

    expect planner.get("/network").body == saved.body
  })
}

test "a new network changes the forecasts, and keeps a station that has an outage" {
  with_server(() => {
    planner = plan(town)
    _ = post(operator(planner, "island"), outage(60, 180))
    expect refusal(planner.put("/network", town.replace("island", "reef"))) == "409 has_outages"
    record(planner, town.replace("500", "600"))
    expect planner.get("/stations/island/forecast").text_at("full_at") == at(120)

    move_clock(180m)
    record(planner, town.replace("island", "reef"))
    expect planner.get("/stations/island/forecast").status() == 404
  })
}

test "a larger basin turns a notice into an all-clear, and a removed station has none" {
  with_server(() => {
    planner = plan(town)
    mill = operator(planner, "mill")
    _ = post(operator(planner, "works"), outage(60, 105))

    roomy = town.replace("9000", "90000")
    record(planner, roomy)
    expect is_all_clear(mill)
    expect mill.get("/inbox").text_at("notices.0.reason") == "network_changed"

    record(planner, roomy.replace("mill", "weir"))
    record(planner, roomy)

    // The notice that's left is from when the basin at works grew.
    expect inbox_size(planner) == 1
    expect planner.get("/inbox").text_at("notices.0.station") == "works"
  })
}

test "renaming a station takes it from its operators, even once it has its old name back" {
  with_server(() => {
    planner = plan(mill_and_works)
    ann = hire(planner, "ann", ["mill", "works"])
    record(planner, mill_and_works.replace("mill", "weir"))
    record(planner, mill_and_works)

    expect ann.post("/stations/mill/outages", outage(600, 645)).status() == 403
    posted = post(ann, outage(600, 645), "works")
    expect posted.json_at("notified") == `["mill"]` and posted.json_at("no_operator") == `["mill"]`
  })
}
