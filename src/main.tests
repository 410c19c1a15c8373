// These tests run the real server on a simulated network, disk and clock. It starts on 2027-03-01,
// just after 09:00.
import json
import tasks
import time
import server/access_test { Customer }
import server/request_search
import server/scenarios {
  Reply, TestClient, anonymous, as_user, becomes_true, day, kill, move_clock, power_loss, start,
}
import ./forecast { Outage }
import ./minutes { Minute }
import ./plain { Diary }
import ./samples { Few, OutageSketch }
import ./scenes/reading { acknowledge, held_for, inbox_size, revision }
import ./scenes/requests { no_hold, spills }
import ./scenes/setup {
  Pair, add_operator, log_in, mill_and_works, operator, plan, town, try_logging_in, with_server,
}

fn restart_with(name: Str) {
  start(["PLANNER_NAME={name}", "PLANNER_PASSWORD={name} password"])
}

test "a start that adds a planner removes the one before, and no other start does" with scenarios {
  with_server(() => {
    pat = plan(town)
    expect add_operator(pat, "ann", ["mill"]).status() == 201
    ann = log_in("ann")
    for name in ["pat", "", "ann"] {
      restart_with(name)
      expect [pat, ann].map(it => it.put("/network", town).status()) == [200, 403]
    }

    restart_with("pam")
    for _ in 0..2 {
      expect pat.get("/network").status() == 401 and try_logging_in("pat").status() == 401
      expect log_in("pam").put("/network", town).status() == 200
      expect ann.get("/network").status() == 200

      // A name is only used once.
      restart_with("pat")
    }
  })
}

fn can_plan(name: Str) -> Bool {
  login = try_logging_in(name)
  login.status() != 401 and as_user(name).with_login(login).get("/operators").status() == 200
}

data Restart { name: Few, has_short_password: Bool }

test "after any starts there's just one planner, the last that was added" (restarts: [Restart; 5])
    with scenarios {
  with_server(() => {
    var planners: List<TestClient> = [plan(town)]
    works = operator(planners[0], "works")
    _ = stop(works, "10:00", "12:00")
    kept =
      ["/network", "/operators", "/outages", "/inbox"].map(it => (it, planners[0].get(it).body))

    for restart in restarts {
      name = ["pam", "pip", "pat", "works", ""][restart.name % 5]
      if restart.has_short_password {
        start(["PLANNER_NAME={name}", "PLANNER_PASSWORD=short"])
      } else {
        restart_with(name)
        if name != "" and name != "works" and planners.all(it => it.name != name) {
          planners.push(log_in(name))
        }
      }

      for replaced in planners[..planners.size - 1] {
        expect replaced.get("/network").status() == 401
        expect replaced.put("/network", town).status() == 401
      }

      for (path, body) in kept { expect planners[planners.size - 1].get(path).body == body }
      expect works.get("/operators").status() == 403
    }

    last = planners[planners.size - 1]
    expect last.delete("/operators/{try_logging_in(last.name).text_at("id")}").status() == 404
    for name in ["pam", "pip", "pat", "works"] { expect can_plan(name) == (name == last.name) }
  })
}

// The second start adds nobody, so it can't mend what the first left.
fn try_replacing_pat() {
  restart_with("pam")
  restart_with("")
}

fn expect_one_planner(pat: TestClient) {
  // A store that started on a full disk takes some seconds to find that it can save a login.
  expect becomes_true(1m, () => ["pat", "pam"].all(name => try_logging_in(name).status() != 507))
  expect can_plan("pat") != can_plan("pam")

  restart_with("pam")
  power_loss()
  restart_with("")
  expect can_plan("pam") and pat.get("/network").status() == 401
}

test "whatever fails while a planner is replaced, there's still just one" with scenarios {
  with_server(() => {
    pat = plan(town)
    simulate(try_replacing_pat)
    expect_one_planner(pat)
  })
}

test "the same holds after a crash on a full disk" with scenarios {
  with_server(() => {
    pat = plan(town)
    simulate(replay: "disk_full(write, 1), crash(Disk.open, 2)", try_replacing_pat)
    expect_one_planner(pat)
  })
}

// Adds a planner as earlier versions did, which removed nobody.
fn add_earlier_planner() {
  with saved_state.Store = database.open() {
    members.add_admin_from_env("EARLIER_NAME", "EARLIER_PASSWORD", database, planner_role)
  }
}

fn main_after_earlier_version() -> u8 {
  add_earlier_planner() catch _ { panic("the earlier version didn't start") }
  main()
}

test "an earlier version's planners all stay until a new one is added" with scenarios {
  first = ["PLANNER_NAME=pat", "PLANNER_PASSWORD=pat password"]
  scenarios.run(main_after_earlier_version, settings: first, () => {
    start(["EARLIER_NAME=pip", "EARLIER_PASSWORD=pip password"])
    restart_with("pip")
    expect can_plan("pat") and can_plan("pip")

    restart_with("pam")
    expect ["pat", "pip", "pam"].map(name => can_plan(name)) == [false, false, true]
  })
}

// A time on the day that the server starts.
fn at(clock: Str) -> Text { "2027-03-01T{clock}:00Z" }

fn post_outage(client: TestClient, station: Str, from: Str, until: Str, rate: Int = 0) -> Reply {
  body =
    json.object().put("starts_at", from).put("ends_at", until).put("pump_liters_per_minute", rate)
  client.post("/stations/{station}/outages", body.finish())
}

// Has an operator from `operator` stop their own station.
fn stop(client: TestClient, from: Str, until: Str) -> Reply {
  reply = post_outage(client, client.name, at(from), at(until))
  expect reply.status() == 201
  reply
}

fn end_at(client: TestClient, id: Str, time: Str) -> Reply {
  client.patch("/outages/{id}", json.object().put("ends_at", time).finish())
}

// Times are in minutes from 19:00.
fn evening(minute: Int) -> Moment {
  (time.parse(at("19:00")) else panic("it's a time")) + 1m * minute
}

fn minute_of(field: json.Node) -> Text {
  moment = time.parse(field.opt_text() else return "null") else panic("it isn't a time")
  "{(moment - evening(0)).seconds() / 60}"
}

// The body of a post, with its name as its note.
fn post_body(name: Str, from: Int, until: Int, hold: Int? = none, rate: Int = 0) -> Text {
  var body = json.object()
    .put("starts_at", "{evening(from)}")
    .put("ends_at", "{evening(until)}")
    .put("pump_liters_per_minute", rate)
    .put("note", name)
  if hold is some(minute) { body = body.put("hold_upstream_from", "{evening(minute)}") }

  body.finish()
}

// Has an operator from `operator` post for their own station, and returns the post's path.
fn make_post(client: TestClient, body: Str) -> Text {
  reply = client.post("/stations/{client.name}/outages", body)
  expect reply.status() == 201
  "/outages/{reply.text_at("outage.id")}"
}

fn new_times(hold: Int? = none, from: Int? = none, end: Int? = none) -> Text {
  var body = json.object()
  if from is some(minute) { body = body.put("starts_at", "{evening(minute)}") }
  if hold is some(minute) { body = body.put("hold_upstream_from", "{evening(minute)}") }
  if end is some(minute) { body = body.put("ends_at", "{evening(minute)}") }

  body.finish()
}

// The hold that a response shows, or else its refusal.
fn hold_of(reply: Reply) -> Text {
  if reply.status() >= 400 { return "{reply.status()} {reply.text_at("error")}" }
  minute_of(json.parse(reply.json_at("outage.hold_upstream_from")).root())
}

// One list of a station's forecast, each as "from..until", and then these fields.
fn Pair.periods(self, station: Str, list: Str, fields: [Str] = []) -> List<Text> {
  forecast = json.parse(@planner.get("/stations/{station}/forecast").body)
  forecast.at(list).items().map(it => {
    amounts = fields.map(field => " {it.at(field).int()}").join("")
    "{minute_of(it.at("from"))}..{minute_of(it.at("until"))}{amounts}"
  })
}

fn Pair.is_dry(self) -> Bool {
  ["mill", "works"].all(it => @periods(it, "overflows").is_empty())
}

const new_trial = "/stations/works/outages/trial"

// All that a change to a post could alter.
fn all_shown(planner: TestClient) -> List<Text> {
  forecasts = ["hill", "mill", "works"].map(id => planner.get("/stations/{id}/forecast").body)
  forecasts + [planner.get("/inbox").body, planner.get("/outages").body]
}

test "a trial shows what a hold would save, and changes nothing" with scenarios {
  with_server(() => {
    pair = Pair()
    path = make_post(pair.works, post_body("w", 0, 45))
    expect pair.periods("works", "overflows", ["liters"]) == ["30..45 1500"]
    expect held_for(pair.mill).is_empty()

    (shown, works) = (all_shown(pair.planner), pair.works.with_header("idempotency-key", "same"))
    for (hold, left) in [(25, 500), (20, 0)] {
      trial = works.post("{path}/trial", new_times(hold))
      expect spills(trial) == [("works", 1500, left)] and trial.json_at("notified") == `["mill"]`
      expect all_shown(pair.planner) == shown and revision(pair.mill) == 2
    }

    expect hold_of(works.patch(path, new_times(hold: 20))) == "20"
    expect pair.periods("mill", "holds") == ["20..45"] and revision(pair.mill) == 3

    expect hold_of(pair.works.patch(path, new_times(end: 20))) == "null"
    expect pair.mill.get("/inbox").json_at("notices.0.is_all_clear") == "true"
  })
}

test "a new post is tried with and without a hold, which reaches every station upstream"
    with scenarios {
  with_server(() => {
    pair = Pair()
    with_hill = """
      [\{"id": "hill", "capacity_liters": 3000, "pump_liters_per_minute": 150,
        "inflow_liters_per_minute": [50], "pumps_to": "mill"},
      """
    expect pair.planner.put("/network", mill_and_works.replace("[\n", with_hill)).status() == 200
    hill = operator(pair.planner, "hill")

    expect spills(pair.works.post(new_trial, post_body("w", 0, 50)))
      == [("mill", 0, 50), ("works", 0, 2400)]
    trial = pair.works.post(new_trial, post_body("w", 0, 50, hold: 0))
    expect spills(trial).is_empty() and trial.json_at("notified") == `["hill","mill"]`

    _ = make_post(pair.works, post_body("w", 0, 50, hold: 0))
    expect pair.periods("hill", "holds") == ["0..50"] and pair.periods("mill", "full") == ["30..50"]
    expect hill.get("/inbox").int_at("notices.0.forecast.storing.0.peak_liters") == 2500
    expect held_for(hill) == ["w"] and held_for(pair.mill) == ["w"]
  })
}

test "a trial has the real request's callers and refusals" with scenarios {
  with_server(() => {
    pair = Pair()
    (works, body) = (pair.works, post_body("w", 0, 45, hold: 0))
    path = make_post(works, body)
    for (trial, sent) in [("{new_trial}", body), ("{path}/trial", new_times(hold: 5))] {
      expect [anonymous(), pair.planner, pair.mill, works].map(it => it.post(trial, sent).status())
        == [401, 403, 403, 200]
      expect works.post(trial, `{}`).status() == 400
    }

    expect works.post("/stations/nowhere/outages/trial", body).status() == 404
    expect works.post("/outages/trial/trial", no_hold).status() == 404
    expect hold_of(works.post(new_trial, post_body("w", 0, 45, hold: 45))) == "400 hold_too_late"
    expect hold_of(works.post("{path}/trial", new_times(hold: 45))) == "400 hold_too_late"

    move_clock(10h + 1m)
    expect hold_of(works.post("{path}/trial", no_hold)) == "409 hold_begun"
    expect works.delete(path).status() == 200
    expect hold_of(works.post("{path}/trial", no_hold)) == "409 withdrawn"
  })
}

// A new post, or a PATCH of an earlier one, after a wait.
data Attempt { wait: Few, patched: Few?, post: OutageSketch, moves_start: Bool }

fn spilled_at(client: TestClient, station: Str) -> Int {
  forecast = json.parse(client.get("/stations/{station}/forecast").body)
  forecast.at("overflows").items().map(it => it.at("liters").int()).sum()
}

test "any trial changes nothing, and answers as the real request then does" (attempts: [Attempt; 8])
    with scenarios {
  with_server(() => {
    planner = plan(town)
    stations: List<Text> = ["hill", "mill", "works"]
    expect add_operator(planner, "crew", stations).status() == 201
    crew = log_in("crew")
    move_clock(10h)

    var paths = List<Text>()
    for Attempt { wait, patched, post, moves_start } in attempts {
      move_clock(3m * wait)
      hold = if post.hold < 3 { none } else { some((post.hold - 3) * 15) }
      (from, until) = (post.from * 10, post.from * 10 + 5 + post.length * 15)
      earlier = if patched is some(n) { paths.get(n % 3) } else { none }
      path = earlier else "/stations/{stations[2 - post.station % 3]}/outages"
      body = if earlier is none {
        post_body("", from, until, hold, post.pump_rate / 5 * 150)
      } else if hold is none and post.length < 5 and not moves_start {
        copy no_hold
      } else {
        end = if post.length < 5 { none } else { some(until) }
        new_times(hold, if moves_start { from } else { none }, end)
      }

      (shown, before) = (all_shown(planner), stations.map(id => spilled_at(crew, id)))
      trial = crew.post("{path}/trial", body)
      expect all_shown(planner) == shown

      real = if earlier is none { crew.post(path, body) } else { crew.patch(path, body) }
      if real.status() >= 400 {
        expect trial.status() == real.status() and trial.body == real.body
        continue
      }

      paths.push_unique("/outages/{real.text_at("outage.id")}")
      for field in ["forecast", "notified", "no_operator", "assumed_holds"] {
        expect trial.json_at(field) == real.json_at(field)
      }

      totals = List.filled_by(3, n => (stations[n], before[n], spilled_at(crew, stations[n])))
      expect spills(trial) == totals.filter(it => it.1 + it.2 > 0)
    }
  })
}

test "trials that race with a post see all of it or none, and leave no trace" with scenarios {
  with_server(() => {
    pair = Pair()
    held = post_body("tried", 0, 45, hold: 0)
    simulate(only: [], () => {
      (trials, _) = tasks.all(
        () => tasks.map_index(2, _ => pair.works.post(new_trial, held)),
        () => make_post(pair.works, post_body("made", 0, 45)),
      )
      for trial in trials {
        expect spills(trial).is_empty() or spills(trial) == [("works", 1500, 0)]
      }
    })

    expect revision(pair.mill) == 2 and pair.periods("mill", "holds") == ["30..45"]
    expect pair.mill.get("/outages").int_at("outages.size") == 1
  })
}

// A reply's entries, each as "station from liters".
fn assumed_holds(reply: Reply) -> List<Text> {
  json.parse(reply.json_at("assumed_holds")).root().items().map(it => {
    "{it.at("station").text()} {minute_of(it.at("from"))} {it.at("liters").int()}"
  })
}

const new_post = "/stations/works/outages"

test "a late post says what it assumes that upstream has held" with scenarios {
  with_server(() => {
    pair = Pair()
    (works, body) = (pair.works, post_body("w", -70, 5, rate: 100))
    move_clock(10h)
    expect assumed_holds(works.post(new_trial, body)) == ["mill -25 5000"]

    posted = works.post(new_post, body)
    expect assumed_holds(posted) == ["mill -25 5000"] and pair.is_dry()

    path = "/outages/{posted.text_at("outage.id")}"
    expect assumed_holds(works.patch(path, new_times(end: 10))).is_empty()
    expect assumed_holds(works.delete(path)).is_empty()
  })
}

test "a start that moves back can assume a hold" with scenarios {
  with_server(() => {
    works = Pair().works
    move_clock(10h)
    posted = works.post(new_post, post_body("w", -20, 25))
    expect assumed_holds(posted).is_empty()

    path = "/outages/{posted.text_at("outage.id")}"
    expect assumed_holds(works.post("{path}/trial", new_times(from: -40))) == ["mill -10 2000"]
    expect assumed_holds(works.patch(path, new_times(from: -40))) == ["mill -10 2000"]
  })
}

test "a second late post assumes only what it adds to a hold" with scenarios {
  with_server(() => {
    works = Pair().works
    move_clock(10h)
    expect assumed_holds(works.post(new_post, post_body("slow", -100, 5, rate: 200)))
      == ["mill -10 1000"]
    expect assumed_holds(works.post(new_post, post_body("stop", -5, 5))) == ["mill -5 500"]
  })
}

// A request about a post in the town, whose times are from 19:00 to 23:00.
type Errand = post(OutageSketch) | patch(post: Few, times: OutageSketch) | withdraw(post: Few)

// Returns the reply to its trial, if it has one, and then its own. `crew` operates `stations`.
fn Errand.send(self, crew: TestClient, stations: [Text]) -> List<Reply> {
  own = json.parse(crew.get("/outages").body)
    .at("outages")
    .items()
    .filter(it => stations.has(it.at("station").text()))
    .map(it => "/outages/{it.at("id").text()}")
  match self {
    :post(it) => {
      path = "/stations/{stations[it.station % stations.size]}/outages"
      body =
        post_body("", it.from * 10, it.from * 10 + 15 + it.length * 15, rate: it.pump_rate * 20)
      [crew.post("{path}/trial", body), crew.post(path, body)]
    }
    :patch(_, _) | :withdraw(_) if own.is_empty() => []
    :patch(n, it) => {
      body = new_times(from: it.from * 10, end: it.from * 10 + 15 + it.length * 15)
      [crew.post("{own[n % own.size]}/trial", body), crew.patch(own[n % own.size], body)]
    }
    :withdraw(n) => [crew.delete(own[n % own.size])]
  }
}

fn minute_at(field: json.Node) -> Minute {
  minutes.floor(time.parse(field.text()) else panic("it isn't a time"))
}

// Runs the town plainly, up to `now`, under the posts that are listed.
fn town_diary(client: TestClient, now: Minute) -> Diary {
  listed = json.parse(client.get("/outages").body).at("outages").items().map(it => Outage {
    station: it.at("station").text(),
    from: minute_at(it.at("starts_at")),
    until: minute_at(it.at("ends_at")),
    pump_rate: it.at("pump_liters_per_minute").int(),
  })

  Diary { minute: 0 }.run(samples.town(), listed, now)
}

test "any reply gives all that its change assumes was held" (errands: [Errand; 8], late: Few)
    with scenarios {
  with_server(() => {
    stations: List<Text> = ["works", "mill", "hill"]
    expect add_operator(plan(town), "crew", stations).status() == 201
    crew = log_in("crew")
    (zero, past) = (minutes.floor(evening(0)), 70 + late * 20)
    move_clock(10h + 1m * past)

    for errand in errands {
      earlier = town_diary(crew, zero + past)
      replies = errand.send(crew, stations)
      assumed = town_diary(crew, zero + past).assumed_holds(earlier, zero + past)
      for reply in replies {
        expect assumed_holds(reply)
          == assumed.map(((station, from, liters)) => "{station} {from - zero} {liters}")
      }
    }
  })
}

test "a reply says when a station that's notified has no operator" with scenarios {
  with_server(() => {
    planner = log_in("pat")
    expect planner.put("/network", mill_and_works).status() == 200
    (works, body) = (operator(planner, "works"), post_body("w", 0, 120))
    (trial, posted) = (works.post(new_trial, body), works.post(new_post, body))
    for reply in [trial, posted] {
      expect reply.json_at("notified") == `["mill"]` and reply.json_at("no_operator") == `["mill"]`
    }

    expect inbox_size(operator(planner, "mill")) == 1
    moved = works.patch("/outages/{posted.text_at("outage.id")}", new_times(end: 130))
    expect moved.json_at("notified") == `["mill"]` and moved.json_at("no_operator") == "[]"
  })
}

fn stations_at(reply: Reply, field: Str) -> List<Text> {
  json.decode<List<Text>>(reply.json_at(field))
}

// Before each errand, the planner gives one of two neighbors these stations, or else removes them.
data Staffing { is_first: Bool, has_stations: [Bool; 3]? }

test "any station that's notified is in an operator's inbox, or else the reply says so" (
  rounds: [(Staffing, Errand); 6],
  home: Few,
) with scenarios {
  with_server(() => {
    planner = plan(town)
    stations: List<Text> = ["works", "mill", "hill"]
    crew = operator(planner, stations[home % 3])
    var neighbors = ["ann", "bo"].map(name => {
      (add_operator(planner, name, stations).text_at("id"), log_in(name))
    })

    for (staffing, errand) in rounds {
      which = if staffing.is_first { 0 } else { 1 }
      if neighbors.get(which) is some((id, _)) {
        if staffing.has_stations is some(has) {
          given = [0, 1, 2].filter(n => has[n]).map(n => stations[n])
          body = json.object().put("stations", given).finish()
          expect planner.put("/operators/{id}/stations", body).status() == 200
        } else {
          expect planner.delete("/operators/{id}").status() == 204
          _ = neighbors.remove(which)
        }
      }

      replies = errand.send(crew, [crew.name])
      told = (neighbors.map(it => it.1) + [crew]).flat_map(reader => {
        inbox = json.parse(reader.get("/inbox").body)
        inbox.at("notices").items().map(it => copy it.at("station").text())
      })

      for reply in replies {
        expect stations_at(reply, "no_operator")
          == stations_at(reply, "notified").filter(it => not told.has(it)).sorted()
      }
    }
  })
}

// Everyone works for one utility, so a "customer" is a crew that runs the town's stations. It
// sends one request that works to each route that the next two tests couldn't guess at.
fn set_up_crew(name: Str) -> Customer {
  planner = plan(town)
  id = add_operator(planner, name, ["mill", "works"]).text_at("id")
  expect planner.put("/operators/{id}/stations", `{"stations":["hill","mill","works"]}`).status()
    == 200
  crew = log_in(name)

  post = post_outage(crew, "works", at("10:00"), at("12:00")).text_at("outage.id")
  expect end_at(crew, post, at("12:30")).status() == 200
  times = new_times(hold: -500, from: -530, end: -380)
  expect crew.post("/outages/{post}/trial", times).status() == 200
  expect crew.patch("/outages/{post}", times).status() == 200
  expect crew.post(new_trial, post_body("held", 0, 45, hold: 0)).status() == 200
  expect acknowledge(crew, "hill", revision(crew)).status() == 200
  expect crew.get("/stations/mill/forecast").status() == 200

  Customer { people: [crew], staff: [planner], staff_only: ["PUT /network", "/operators/*"] }
}

test "a stranger is refused everywhere, and an operator on a planner's routes" with scenarios {
  set_time_limit(5m)
  access_test.run(with_server, set_up_crew, [:shared("/*")])
}

test "no sequence of requests breaks a rule" (seed: request_search.Seed) with scenarios {
  request_search.run(with_server, seed, set_up_crew)
}
