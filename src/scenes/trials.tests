// Trying a post or a PATCH before making it.
import json
import tasks
import server/scenarios { TestClient, anonymous, move_clock }
import /src/samples { Few }
import ./errands { Errand }
import ./reading { held_for, is_all_clear, periods, revision }
import ./requests { hold_of, new_times, no_hold, outage, path_of, post, refusal, spills }
import ./setup { Pair, hire, mill_and_works, operator, plan, record, town, with_server }

with scenarios

const new_trial = "/stations/works/outages/trial"

// All that a change to a post could alter.
fn all_shown(planner: TestClient) -> List<Text> {
  forecasts = ["hill", "mill", "works"].map(id => planner.get("/stations/{id}/forecast").body)
  forecasts + [planner.get("/inbox").body, planner.get("/outages").body]
}

fn spilled_at(client: TestClient, station: Str) -> Int {
  forecast = json.parse(client.get("/stations/{station}/forecast").body)
  forecast.at("overflows").items().map(it => it.at("liters").int()).sum()
}

test "a trial shows what a hold would save, and changes nothing" {
  with_server(() => {
    Pair { planner, mill, works } = Pair()
    path = path_of(post(works, outage(600, 645)))
    expect periods(planner, "works", "overflows", ["liters"]) == ["630..645 1500"]
    expect held_for(mill).is_empty()

    (shown, keyed) = (all_shown(planner), works.with_header("idempotency-key", "same"))
    for (hold, left) in [(625, 500), (620, 0)] {
      trial = keyed.post("{path}/trial", new_times(hold: hold))
      expect spills(trial) == [("works", 1500, left)] and trial.json_at("notified") == `["mill"]`
      expect all_shown(planner) == shown and revision(mill) == 2
    }

    expect hold_of(keyed.patch(path, new_times(hold: 620))) == "620"
    expect periods(planner, "mill", "holds") == ["620..645"] and revision(mill) == 3

    expect hold_of(works.patch(path, new_times(until: 620))) == "null"
    expect is_all_clear(mill)
  })
}

test "a new post is tried with and without a hold, which reaches every station upstream" {
  with_server(() => {
    Pair { planner, mill, works } = Pair()
    with_hill = """
      [\{"id": "hill", "capacity_liters": 3000, "pump_liters_per_minute": 150,
        "inflow_liters_per_minute": [50], "pumps_to": "mill"},
      """
    record(planner, mill_and_works.replace("[\n", with_hill))
    hill = operator(planner, "hill")

    expect spills(works.post(new_trial, outage(600, 650))) == [("mill", 0, 50), ("works", 0, 2400)]
    held = outage(600, 650, hold: 600, note: "repair")
    trial = works.post(new_trial, held)
    expect spills(trial).is_empty() and trial.json_at("notified") == `["hill","mill"]`

    _ = post(works, held)
    expect periods(planner, "hill", "holds") == ["600..650"]
    expect periods(planner, "mill", "full") == ["630..650"]
    expect hill.get("/inbox").int_at("notices.0.forecast.storing.0.peak_liters") == 2500
    expect held_for(hill) == ["repair"] and held_for(mill) == ["repair"]
  })
}

test "a trial has the real request's callers and refusals" {
  with_server(() => {
    Pair { planner, mill, works } = Pair()
    body = outage(600, 645, hold: 600)
    path = path_of(post(works, body))
    for (trial, sent) in [("{new_trial}", body), ("{path}/trial", new_times(hold: 605))] {
      expect [anonymous(), planner, mill, works].map(it => it.post(trial, sent).status())
        == [401, 403, 403, 200]
      expect works.post(trial, `{}`).status() == 400
    }

    expect works.post("/stations/nowhere/outages/trial", body).status() == 404
    expect works.post("/outages/trial/trial", no_hold).status() == 404
    expect refusal(works.post(new_trial, outage(600, 645, hold: 645))) == "400 hold_too_late"
    expect refusal(works.post("{path}/trial", new_times(hold: 645))) == "400 hold_too_late"

    move_clock(601m)
    expect refusal(works.post("{path}/trial", no_hold)) == "409 hold_begun"
    expect works.delete(path).status() == 200
    expect refusal(works.post("{path}/trial", no_hold)) == "409 withdrawn"
  })
}

test "trials that race with a post see all of it or none, and leave no trace" {
  with_server(() => {
    Pair { planner, mill, works } = Pair()
    simulate(only: [], () => {
      (trials, _) = tasks.all(
        () => tasks.map_index(2, _ => works.post(new_trial, outage(600, 645, hold: 600))),
        () => post(works, outage(600, 645)),
      )
      for trial in trials {
        expect spills(trial).is_empty() or spills(trial) == [("works", 1500, 0)]
      }
    })

    expect revision(mill) == 2 and periods(planner, "mill", "holds") == ["630..645"]
    expect mill.get("/outages").int_at("outages.size") == 1
  })
}

// Each errand comes after a wait. There are enough for about eight to have a trial.
test "any trial changes nothing, and answers as the real request then does" (
  rounds: [(Few, Errand); 14],
) {
  with_server(() => {
    planner = plan(town)
    stations: List<Text> = ["works", "mill", "hill"]
    crew = hire(planner, "crew", stations)

    for (wait, errand) in rounds {
      request = errand.request(crew, stations) else continue
      move_clock(3m * wait)
      (shown, before) = (all_shown(planner), stations.map(id => spilled_at(crew, id)))
      tried = request.try_out(crew)
      expect all_shown(planner) == shown

      real = request.send(crew)
      trial = tried else continue
      if real.status() >= 400 {
        expect trial.status() == real.status() and trial.body == real.body
        continue
      }

      for field in ["forecast", "notified", "no_operator", "assumed_holds"] {
        expect trial.json_at(field) == real.json_at(field)
      }

      totals = List.filled_by(3, n => (stations[n], before[n], spilled_at(crew, stations[n])))
      expect spills(trial) == totals.filter(it => it.1 + it.2 > 0).sorted()
    }
  })
}
