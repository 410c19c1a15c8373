// Generated requests about posts, for the scenes that check a rule on any reply.
import json
import server/scenarios { Reply, TestClient }
import /src/samples { Few }
import ./requests { new_times, no_hold, outage }

// A post starts in the first 90 minutes, and lasts up to 150.
pub data Times { start: Few, length: Few, hold: Few }

fn Times.from(self) -> Int { @start * 10 }

fn Times.until(self) -> Int {
  @from() + [5, 15, 30, 45, 60, 75, 90, 110, 130, 150][@length]
}

// This may be outside the post.
fn Times.hold_from(self) -> Int? {
  if @hold < 3 { none } else { (@hold - 3) * 15 }
}

// A post that has no rate is a full stop.
pub type Errand =
  | post(station: Few, times: Times, rate: Few?)
  | patch(post: Few, times: Times, sends_start: Bool, sends_end: Bool)
  | withdraw(post: Few)

// Leaves out the early hold and sends both times, so that nothing may refuse it.
pub fn Errand.simplified(self) -> Errand {
  match self {
    :post(station, times, rate) => :post(station, Times { ..times, hold: 0 }, rate)
    :patch(post, times, _, _) => :patch(post, Times { ..times, hold: 0 }, true, true)
    :withdraw(_) => self
  }
}

pub data Request { method: Text, path: Text, body: Text = "" }

// `crew` operates `stations`. Returns none if the errand needs a post, and they have none.
pub fn Errand.request(self, crew: TestClient, stations: [Text]) -> Request? {
  match self {
    :post(n, times, rate) => Request {
      method: "POST",
      path: "/stations/{stations[n % stations.size]}/outages",
      body: outage(times.from(), times.until(), (rate else 0) * 20, times.hold_from()),
    }
    :patch(n, times, sends_start, sends_end) => {
      from = if sends_start { some(times.from()) } else { none }
      until = if sends_end { some(times.until()) } else { none }
      body = new_times(from, until, times.hold_from())
      path = try own_post(crew, stations, n)
      Request { method: "PATCH", path, body: if body == `{}` { no_hold } else { body } }
    }
    :withdraw(n) => Request { method: "DELETE", path: try own_post(crew, stations, n) }
  }
}

fn own_post(crew: TestClient, stations: [Text], choice: Few) -> Text? {
  paths = json.parse(crew.get("/outages").body)
    .at("outages")
    .items()
    .filter(it => stations.has(it.at("station").text()))
    .map(it => "/outages/{it.at("id").text()}")
  if paths.is_empty() { none } else { paths[choice % paths.size] }
}

// A withdrawal has no trial.
pub fn Request.try_out(self, crew: TestClient) -> Reply? {
  if @method == "DELETE" { none } else { crew.post("{@path}/trial", @body) }
}

pub fn Request.send(self, crew: TestClient) -> Reply {
  if @method == "DELETE" { crew.delete(@path) } else { crew.call(@method, @path, @body) }
}
