// Adding and removing operators, and their passwords and sessions.
import server/scenarios { anonymous, as_user }
import ./setup { add_operator, hire, log_in, mill_and_works, operator, plan, town, with_server }

with scenarios

test "a planner adds, assigns and removes operators" {
  with_server(() => {
    planner = plan(town)
    expect add_operator(planner, "ann", ["nowhere"]).text_at("error") == "unknown_station"
    id = add_operator(planner, "ann", ["mill"]).text_at("id")
    expect add_operator(planner, "ann", ["hill"]).status() == 409

    ann = log_in("ann")
    expect ann.get("/network").status() == 200
    expect ann.put("/network", town).status() == 403
    expect add_operator(ann, "bo", ["mill"]).status() == 403

    both = `{"stations":["mill","island","mill"]}`
    expect ann.put("/operators/{id}/stations", both).status() == 403
    expect planner.put("/operators/{id}/stations", both).json_at("stations") == `["island","mill"]`

    expect planner.put("/network", town.replace("island", "reef")).status() == 200
    expect planner.get("/operators").json_at("operators.0.stations") == `["mill"]`

    expect planner.delete("/operators/{id}").status() == 204
    expect planner.delete("/operators/{id}").status() == 404
    expect ann.get("/network").status() == 401
  })
}

test "an operator replaces the password that the planner chose" {
  with_server(() => {
    mill = operator(plan(town), "mill")
    expect mill.put("/password", `{"old_password":"a guess","new_password":"only I know"}`).status()
      == 403

    changed = mill.put("/password", `{"old_password":"mill password","new_password":"only I know"}`)
    expect as_user("mill").with_login(changed).get("/network").status() == 200
    expect mill.get("/network").status() == 401
    expect anonymous().post("/login", `{"name":"mill","password":"mill password"}`).status() == 401
  })
}

test "logging out ends that session, and leaves the operator's other one" {
  with_server(() => {
    first = hire(plan(mill_and_works), "ann", ["mill", "works"])
    second = log_in("ann")
    expect first.post("/logout", "").status() == 204
    expect [first, second].map(it => it.get("/inbox").status()) == [401, 200]
  })
}
