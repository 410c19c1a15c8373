// Runs the largest network and the most posts through the built server, on real sockets and files.
import exec
import json { Json }
import settings
import time { Timestamp }
import web

pub const station_count = 200
const post_count = 1000
pub const day = 24h
pub const password = "a long password"

data Login is Json { name: Text, password: Text }
data Session is Json { token: Text }
pub data Operator is Json { name: Text, password: Text, stations: List<Text> }

pub data Post is Json {
  starts_at: Timestamp,
  ends_at: Timestamp,
  pump_liters_per_minute: Int,
  hold_upstream_from: Timestamp? = none,
}

pub data NewStart is Json { starts_at: Timestamp }
data NewEnd is Json { ends_at: Timestamp }
data Seen is Json { revision: Int }
pub data Posted is Json { outage: Saved }
pub data Saved is Json { id: Text }
data Network is Json { stations: List<Station> }
data Inbox is Json { notices: List<Notice> }

data Notice is Json {
  station: Text,
  revision: Int,
  brought_forward: List<Warning>,
  forecast: Forecast,
}

data Warning { overflow_at: Timestamp, caused_by: List<Text> }
data Forecast { overflows: List<Period> }
data Period { from: Timestamp }

pub data Station is Json {
  id: Text,
  capacity_liters: Int,
  pump_liters_per_minute: Int,
  inflow_liters_per_minute: List<Int>,
  pumps_to: Text?,
}

// Starts the server, and waits until it says that it's ready.
pub fn start() -> exec.Child {
  program = settings.program("PROGRAM") else panic("PROGRAM isn't set")
  options = exec.Start {
    output: :pipe,
    error: :inherit,
    env: [
      exec.Variable { name: "PLANNER_NAME", value: "planner" },
      exec.Variable { name: "PLANNER_PASSWORD", value: password },
    ],
    overrides: exec.any_environment(),
  }

  :started(server) = exec.start(program, options) else panic("the server didn't start")
  if Exec.stream(server, :output)?.next() is none { panic("the server didn't start") }
  server
}

pub fn log_in(name: Str) -> web.Client {
  url = settings.url("URL") else panic("URL isn't set")
  var api = web.Client { site: web.site(url), timeout: 60s }
  token = api.post_json<Session>("/login", json.encode(Login { name, password })).token
  api.auth = web.bearer_from_secret(copy token, url)
  api
}

pub fn record(planner: web.Client, stations: List<Station>) {
  body = json.encode(Network { stations })
  _ = planner.request("/network", web.Request { method: "PUT", body: :json(body) })
}

// Records one chain, which ends at s0. Its basins take hours each to fill, so that a level moves in
// every minute and the forecast can skip none. Returns the stations' ids.
pub fn record_chain(planner: web.Client, size: Int) -> List<Text> {
  stations = List.filled_by(size, n => Station {
    id: "s{n}",
    capacity_liters: 40_000 * (size - n),
    pump_liters_per_minute: 130 * (size - n),
    inflow_liters_per_minute: List.filled_by(24, hour => 88 + hour),
    pumps_to: if n > 0 { "s{n - 1}" } else { none },
  })

  record(planner, stations)
  stations.map(station => station.id)
}

// Returns the status. The times are from now.
pub fn stop(operator: web.Client, station: Str, from: Duration, until: Duration) -> Int {
  now = Clock.now()
  post = Post {
    starts_at: Timestamp.of(now + from),
    ends_at: Timestamp.of(now + until),
    pump_liters_per_minute: 0,
  }

  request = web.Request { method: "POST", body: :json(json.encode(post)) }
  operator.send("/stations/{station}/outages", request).status() else panic("there's no response")
}

// Calls each route that makes or shows a forecast, with over a million periods and some 200,000
// warnings. The basins fill in under a minute, so each stop reaches every station, and a slow pump
// at s0 falls behind in every other hour. The rates are near the limit, since large numbers take
// more to save.
fn crowd_the_forecasts(planner: web.Client, operator: web.Client) {
  stations = List.filled_by(station_count, n => Station {
    id: "s{n}",
    capacity_liters: 14_000,
    pump_liters_per_minute: if n > 0 { 9_600_000 } else { 6_400_000 },
    inflow_liters_per_minute: List.filled_by(24, hour => 16_000 + hour % 2 * 8000),
    pumps_to: if n > 0 { "s{n - 1}" } else { none },
  })

  record(planner, stations)
  now = Clock.now()
  slow = Post {
    starts_at: Timestamp.of(now),
    ends_at: Timestamp.of(now + day * 59),
    pump_liters_per_minute: 4_000_000,
  }

  id = operator.post_json<Posted>("/stations/s0/outages", json.encode(slow)).outage.id
  sooner = json.encode(NewEnd { ends_at: Timestamp.of(now + day * 58) })
  _ = operator.request("/outages/{id}", web.Request { method: "PATCH", body: :json(sooner) })
  backdated = json.encode(NewStart { starts_at: Timestamp.of(now - day * 6) })
  _ = operator.request("/outages/{id}", web.Request { method: "PATCH", body: :json(backdated) })
  record(planner, stations)

  notice = operator.get_json<Inbox>("/inbox").notices[0]
  seen = json.encode(Seen { revision: notice.revision })
  _ = operator.post("/stations/{notice.station}/acknowledgment", :json(seen))
  _ = operator.get("/stations/s100/forecast")
  _ = whole_inbox(planner)
  _ = operator.request("/outages/{id}", web.Request { method: "DELETE" })

  for it in whole_inbox(planner).notices {
    starts = Set.of(it.forecast.overflows.map(overflow => "{overflow.from}"))
    if it.station == "s199" and it.brought_forward.size < 800 { panic("warnings are missing") }
    for warning in it.brought_forward {
      if not starts.has("{warning.overflow_at}") or warning.caused_by.has(id) {
        panic("a warning is stale")
      }
    }
  }
}

fn whole_inbox(planner: web.Client) -> Inbox {
  json.decode<Inbox>(planner.request("/inbox", web.Request { max_body: 1 << 30 }).body)
}

fn main() {
  var server = start()
  planner = log_in("planner")

  // The network starts small, which makes it quicker to reach the limit on posts.
  crew = Operator { name: "crew", password, stations: record_chain(planner, 10) }
  _ = planner.post("/operators", :json(json.encode(crew)))
  operator = log_in("crew")

  // Short stops, spread over all of the time that posts may cover.
  for n in 0..post_count - 2 {
    from = 95m * n - day * 6
    if stop(operator, "s{n % 10}", from, from + 1m) != 201 { panic("post {n} failed") }
  }

  crowd_the_forecasts(planner, operator)
  _ = record_chain(planner, station_count)

  // Each of these moves nearly every station's overflow.
  began = Clock.monotonic()
  if stop(operator, "s0", 1h, day * 59) != 201 { panic("the long post failed") }
  if stop(operator, "s0", -(day * 6), 1h) != 201 { panic("the last post failed") }
  Console.print("the two slowest posts took {Clock.monotonic() - began}")
  if stop(operator, "s0", 1h, 2h) != 409 { panic("there's no limit on posts") }

  told = whole_inbox(planner)
  if told.notices.size != station_count { panic("a station has no notice") }

  // The notices are really on the disk.
  _ = exec.stop(server, :kill, 0s)
  server = start()
  if whole_inbox(planner) != told { panic("a notice is lost") }
  if exec.stop(server, :term, 10s) is not :exited(0) { panic("the server didn't stop cleanly") }
}
