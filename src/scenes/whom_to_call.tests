// What a reply says of the stations that its poster has to call: `assumed_holds` and `no_operator`.
import json
import server/scenarios { Reply, TestClient, move_clock }
import /src/forecast { Outage }
import /src/network { StationId }
import /src/plain { Diary }
import /src/samples { Few }
import ./errands { Errand }
import ./reading { inbox_size, is_dry }
import ./requests { minute_of, new_times, outage, path_of, post }
import ./setup {
  Pair, add_operator, hire, log_in, mill_and_works, operator, plan, town, with_server,
}

with scenarios

// Each entry's station, first minute and liters.
fn assumed_holds(reply: Reply) -> List<(StationId, Int, Int)> {
  json.parse(reply.json_at("assumed_holds")).root().items().map(it => {
    (copy it.at("station").text(), minute_of(it.at("from")), it.at("liters").int())
  })
}

fn stations_in(reply: Reply, field: Str) -> List<Text> {
  json.decode<List<Text>>(reply.json_at(field))
}

// Returns the reply to the errand's trial, if it has one, and then its own.
fn replies_to(errand: Errand, crew: TestClient, stations: [Text]) -> List<Reply> {
  request = errand.simplified().request(crew, stations) else return []
  [request.try_out(crew), some(request.send(crew))].filter_map(reply => reply)
}

// Runs the town plainly, up to `now`, under the posts that are listed. Its inflows are the same in
// every hour, so a scene's minutes will do for the forecast's.
fn town_diary(client: TestClient, now: Int) -> Diary {
  listed = json.parse(client.get("/outages").body).at("outages").items().map(it => Outage {
    station: it.at("station").text(),
    from: minute_of(it.at("starts_at")),
    until: minute_of(it.at("ends_at")),
    pump_rate: it.at("pump_liters_per_minute").int(),
  })

  Diary { minute: 0 }.run(samples.town(), listed, now)
}

test "a late post says what it assumes that upstream has held" {
  with_server(() => {
    Pair { planner, works, .. } = Pair()
    body = outage(-70, 5, rate: 100)
    expect assumed_holds(works.post("/stations/works/outages/trial", body)) == [("mill", -25, 5000)]

    posted = post(works, body)
    expect assumed_holds(posted) == [("mill", -25, 5000)] and is_dry(planner)
    expect assumed_holds(works.patch(path_of(posted), new_times(until: 10))).is_empty()
    expect assumed_holds(works.delete(path_of(posted))).is_empty()
  })
}

test "a start that moves back can assume a hold" {
  with_server(() => {
    works = Pair().works
    posted = post(works, outage(-20, 25))
    expect assumed_holds(posted).is_empty()

    (path, sooner) = (path_of(posted), new_times(from: -40))
    expect assumed_holds(works.post("{path}/trial", sooner)) == [("mill", -10, 2000)]
    expect assumed_holds(works.patch(path, sooner)) == [("mill", -10, 2000)]
  })
}

test "a second late post assumes only what it adds to a hold" {
  with_server(() => {
    works = Pair().works
    expect assumed_holds(post(works, outage(-100, 5, rate: 200))) == [("mill", -10, 1000)]
    expect assumed_holds(post(works, outage(-5, 5))) == [("mill", -5, 500)]
  })
}

test "a late post can assume that its own station has held" {
  with_server(() => {
    ann = hire(plan(mill_and_works), "ann", ["mill", "works"])
    expect assumed_holds(post(ann, outage(-60, 30), "works")) == [("mill", -30, 6000)]
    expect assumed_holds(post(ann, outage(-100, -70), "mill")) == [("mill", -42, 2400)]
  })
}

test "any reply gives all that its change assumes was held" (errands: [Errand; 8], late: Few) {
  with_server(() => {
    stations: List<Text> = ["works", "mill", "hill"]
    crew = hire(plan(town), "crew", stations)

    // By then, much of each post is in the past.
    now = 70 + late * 20
    move_clock(1m * now)

    for errand in errands {
      earlier = town_diary(crew, now)
      replies = replies_to(errand, crew, stations)
      assumed = town_diary(crew, now).assumed_holds(earlier, now)
      for reply in replies { expect assumed_holds(reply) == assumed }
    }
  })
}

test "a reply says when a station that's notified has no operator" {
  with_server(() => {
    planner = plan(mill_and_works)
    (works, body) = (operator(planner, "works"), outage(600, 720))
    (trial, posted) = (works.post("/stations/works/outages/trial", body), post(works, body))
    for reply in [trial, posted] {
      expect reply.json_at("notified") == `["mill"]` and reply.json_at("no_operator") == `["mill"]`
    }

    expect inbox_size(operator(planner, "mill")) == 1
    moved = works.patch(path_of(posted), new_times(until: 730))
    expect moved.json_at("notified") == `["mill"]` and moved.json_at("no_operator") == "[]"
  })
}

// Before each errand, the planner gives one of two neighbors these stations, or else removes them.
data Staffing { is_first: Bool, has_stations: [Bool; 3]? }

test "any station that's notified is in an operator's inbox, or else the reply says so" (
  rounds: [(Staffing, Errand); 6],
  home: Few,
) {
  with_server(() => {
    planner = plan(town)
    stations: List<Text> = ["works", "mill", "hill"]
    crew = operator(planner, stations[home % 3])
    var neighbors = ["ann", "bo"].map(name => {
      (add_operator(planner, name, stations).text_at("id"), log_in(name))
    })

    for (staffing, errand) in rounds {
      which = if staffing.is_first { 0 } else { 1 }
      if neighbors.get(which) is some((id, _)) {
        if staffing.has_stations is some(has) {
          given = [0, 1, 2].filter(n => has[n]).map(n => stations[n])
          body = json.object().put("stations", given).finish()
          expect planner.put("/operators/{id}/stations", body).status() == 200
        } else {
          expect planner.delete("/operators/{id}").status() == 204
          _ = neighbors.remove(which)
        }
      }

      replies = replies_to(errand, crew, [crew.name])
      told = (neighbors.map(it => it.1) + [crew]).flat_map(reader => {
        inbox = json.parse(reader.get("/inbox").body)
        inbox.at("notices").items().map(it => copy it.at("station").text())
      })

      for reply in replies {
        expect stations_in(reply, "no_operator")
          == stations_in(reply, "notified").filter(it => not told.has(it)).sorted()
      }
    }
  })
}
