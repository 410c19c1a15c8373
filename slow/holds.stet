// Runs early holds and trials at the largest sizes through the built server. It needs 6 GB of
// memory and over a minute, so the gate leaves it out. After `stet build`, run it by:
//
//     PROGRAM=tmp/main DATA=$(mktemp -d) PORT=8099 URL=http://127.0.0.1:8099 stet run slow/holds.stet
import exec
import json { Json }
import time { Timestamp }
import web
import /test/run { NewStart, Operator, Post, Posted, Station, day, password, station_count }

data NewHold is Json { hold_upstream_from: Timestamp }
data Inbox is Json { notices: List<Notice> }
data Notice { held_for: List<Text> }

// The times are from now.
fn held_post(from: Duration, until: Duration, rate: Int) -> Text {
  now = Clock.now()
  json.encode(Post {
    starts_at: Timestamp.of(now + from),
    ends_at: Timestamp.of(now + until),
    pump_liters_per_minute: rate,
    hold_upstream_from: Timestamp.of(now + from),
  })
}

// Returns the post's id.
fn try_and_make(operator: web.Client, method: Str, path: Url, trial: Url, body: Text) -> Text {
  tried = json.parse(operator.post(trial, :json(body)).body)
  made = json.parse(operator.request(path, web.Request { method, body: :json(body) }).body)
  if tried.at("notified").json() != made.at("notified").json() { panic("a trial was wrong") }
  made.root().decode<Posted>().outage.id
}

// Holds everyone for s0 for 59 days, and then moves the hold and the start. Returns the post's id.
fn hold_everyone(operator: web.Client, rate: Int) -> Text {
  id = try_and_make(
    operator,
    "POST",
    "/stations/s0/outages",
    "/stations/s0/outages/trial",
    held_post(10m, day * 59, rate),
  )
  later = json.encode(NewHold { hold_upstream_from: Timestamp.of(Clock.now() + 20m) })
  _ = try_and_make(operator, "PATCH", "/outages/{id}", "/outages/{id}/trial", later)
  backdated = json.encode(NewStart { starts_at: Timestamp.of(Clock.now() - day * 6) })
  try_and_make(operator, "PATCH", "/outages/{id}", "/outages/{id}/trial", backdated)
}

fn main() {
  server = run.start()
  planner = run.log_in("planner")
  crew = Operator { name: "crew", password, stations: run.record_chain(planner, 10) }
  _ = planner.post("/operators", :json(json.encode(crew)))
  operator = run.log_in("crew")

  // As in rounding.stet, each station is held in every other minute, though here s0 has room.
  run.record(planner, List.filled_by(station_count, n => Station {
    id: "s{n}",
    capacity_liters: 1_000_000_000,
    pump_liters_per_minute: 1_000_000,
    inflow_liters_per_minute: [100],
    pumps_to: if n > 0 { "s0" } else { none },
  }))

  id = hold_everyone(operator, station_count * 100 - station_count / 2)
  _ = planner.request("/inbox", web.Request { max_body: 2 << 30 })
  _ = operator.request("/outages/{id}", web.Request { method: "DELETE" })

  // Each station above the first ten is held for all 1,000 posts.
  for n in 1..1000 {
    _ = operator.post("/stations/s{n % 10}/outages", :json(held_post(80m * n, 80m * n + 2m, 0)))
  }

  _ = run.record_chain(planner, station_count)
  _ = hold_everyone(operator, 0)
  inbox = json.decode<Inbox>(planner.request("/inbox", web.Request { max_body: 1 << 30 }).body)
  if inbox.notices.count(it => it.held_for.size == 1000) != station_count - 10 {
    panic("a hold isn't named")
  }

  if exec.stop(server, :term, 30s) is not :exited(0) { panic("the server didn't stop cleanly") }
}
