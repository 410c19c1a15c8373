// Runs a forecast of some 17 million periods through the built server. It needs 6 GB of memory and
// 1 GB of disk, so the gate leaves it out. After `stet build`, run it by:
//
//     PROGRAM=tmp/main DATA=$(mktemp -d) PORT=8099 URL=http://127.0.0.1:8099 stet run slow/rounding.stet
import exec
import json
import time { Timestamp }
import web
import /test/run { Operator, Post, Posted, Station, day, password, station_count }

fn main() {
  server = run.start()
  planner = run.log_in("planner")
  run.record(planner, List.filled_by(station_count, n => Station {
    id: "s{n}",
    capacity_liters: if n > 0 { 1_000_000_000 } else { 10 },
    pump_liters_per_minute: 1_000_000,
    inflow_liters_per_minute: [100],
    pumps_to: if n > 0 { "s0" } else { none },
  }))

  crew = Operator { name: "crew", password, stations: ["s0", "s1"] }
  _ = planner.post("/operators", :json(json.encode(crew)))
  operator = run.log_in("crew")

  // It's short by half a liter for each station, so each is held in every other minute.
  now = Clock.now()
  slow = Post {
    starts_at: Timestamp.of(now),
    ends_at: Timestamp.of(now + day * 59),
    pump_liters_per_minute: station_count * 100 - station_count / 2,
  }

  id = operator.post_json<Posted>("/stations/s0/outages", json.encode(slow)).outage.id
  if run.stop(operator, "s1", 1h, 2h) != 201 { panic("the next post failed") }
  _ = planner.request("/inbox", web.Request { max_body: 2 << 30 })
  _ = operator.request("/outages/{id}", web.Request { method: "DELETE" })
  if exec.stop(server, :term, 30s) is not :exited(0) { panic("the server didn't stop cleanly") }
}
