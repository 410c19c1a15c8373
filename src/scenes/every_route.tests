// Calls every route as every kind of caller, and with generated requests.
import server/access_test { Customer }
import server/request_search
import server/scenarios
import ./reading { acknowledge, revision }
import ./requests { new_times, outage, path_of, post }
import ./setup { add_operator, log_in, plan, town, with_server }

with scenarios

// Everyone works for one utility, so a "customer" is a crew that runs the town's stations. It
// sends one request that works to each route that the next two tests couldn't guess at.
fn set_up_crew(name: Str) -> Customer {
  planner = plan(town)
  id = add_operator(planner, name, ["mill", "works"]).text_at("id")
  expect planner.put("/operators/{id}/stations", `{"stations":["hill","mill","works"]}`).status()
    == 200
  crew = log_in(name)

  path = path_of(post(crew, outage(60, 180), "works"))
  expect crew.patch(path, new_times(until: 210)).status() == 200
  times = new_times(from: 70, until: 220, hold: 100)
  expect crew.post("{path}/trial", times).status() == 200
  expect crew.patch(path, times).status() == 200
  held = outage(600, 645, hold: 600, note: "held")
  expect crew.post("/stations/works/outages/trial", held).status() == 200
  expect acknowledge(crew, "hill", revision(crew)).status() == 200
  expect crew.get("/stations/mill/forecast").status() == 200

  Customer { people: [crew], staff: [planner], staff_only: ["PUT /network", "/operators/*"] }
}

test "a stranger is refused everywhere, and an operator on a planner's routes" {
  set_time_limit(5m)
  access_test.run(with_server, set_up_crew, [:shared("/*")])
}

test "no sequence of requests breaks a rule" (seed: request_search.Seed) {
  request_search.run(with_server, seed, set_up_crew)
}
