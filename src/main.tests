// What a start does about the planner. The other tests of the whole server are in scenes/, by
// subject.
import server/scenarios { TestClient, as_user, becomes_true, power_loss, start }
import ./samples { Few }
import ./scenes/requests { outage, post }
import ./scenes/setup { hire, log_in, operator, plan, town, try_logging_in, with_server }

with scenarios

fn restart_with(name: Str) {
  start(["PLANNER_NAME={name}", "PLANNER_PASSWORD={name} password"])
}

test "a start that adds a planner removes the one before, and no other start does" {
  with_server(() => {
    pat = plan(town)
    ann = hire(pat, "ann", ["mill"])
    for name in ["pat", "", "ann"] {
      restart_with(name)
      expect [pat, ann].map(it => it.put("/network", town).status()) == [200, 403]
    }

    restart_with("pam")
    for _ in 0..2 {
      expect pat.get("/network").status() == 401 and try_logging_in("pat").status() == 401
      expect log_in("pam").put("/network", town).status() == 200
      expect ann.get("/network").status() == 200

      // A name is only used once.
      restart_with("pat")
    }
  })
}

fn can_plan(name: Str) -> Bool {
  login = try_logging_in(name)
  login.status() != 401 and as_user(name).with_login(login).get("/operators").status() == 200
}

data Restart { name: Few, has_short_password: Bool }

test "after any starts there's just one planner, the last that was added" (restarts: [Restart; 5]) {
  with_server(() => {
    var planners: List<TestClient> = [plan(town)]
    works = operator(planners[0], "works")
    _ = post(works, outage(60, 180))
    kept =
      ["/network", "/operators", "/outages", "/inbox"].map(it => (it, planners[0].get(it).body))

    for restart in restarts {
      name = ["pam", "pip", "pat", "works", ""][restart.name % 5]
      if restart.has_short_password {
        start(["PLANNER_NAME={name}", "PLANNER_PASSWORD=short"])
      } else {
        restart_with(name)
        if name != "" and name != "works" and planners.all(it => it.name != name) {
          planners.push(log_in(name))
        }
      }

      for replaced in planners[..planners.size - 1] {
        expect replaced.get("/network").status() == 401
        expect replaced.put("/network", town).status() == 401
      }

      for (path, body) in kept { expect planners[planners.size - 1].get(path).body == body }
      expect works.get("/operators").status() == 403
    }

    last = planners[planners.size - 1]
    expect last.delete("/operators/{try_logging_in(last.name).text_at("id")}").status() == 404
    for name in ["pam", "pip", "pat", "works"] { expect can_plan(name) == (name == last.name) }
  })
}

// The second start adds nobody, so it can't mend what the first left.
fn try_replacing_pat() {
  restart_with("pam")
  restart_with("")
}

fn expect_one_planner(pat: TestClient) {
  // A store that started on a full disk takes some seconds to find that it can save a login.
  expect becomes_true(1m, () => ["pat", "pam"].all(name => try_logging_in(name).status() != 507))
  expect can_plan("pat") != can_plan("pam")

  restart_with("pam")
  power_loss()
  restart_with("")
  expect can_plan("pam") and pat.get("/network").status() == 401
}

test "whatever fails while a planner is replaced, there's still just one" {
  with_server(() => {
    pat = plan(town)
    simulate(try_replacing_pat)
    expect_one_planner(pat)
  })
}

test "after a crash on a full disk while a planner is replaced, there's still just one" {
  with_server(() => {
    pat = plan(town)
    simulate(replay: "disk_full(write, 1), crash(Disk.open, 2)", try_replacing_pat)
    expect_one_planner(pat)
  })
}

// Adds a planner as earlier versions did, which removed nobody.
fn add_earlier_planner() {
  with saved_state.Store = database.open() {
    members.add_admin_from_env("EARLIER_NAME", "EARLIER_PASSWORD", database, planner_role)
  }
}

fn main_after_earlier_version() -> u8 {
  add_earlier_planner() catch _ { panic("the earlier version didn't start") }
  main()
}

test "an earlier version's planners all stay until a new one is added" {
  first = ["PLANNER_NAME=pat", "PLANNER_PASSWORD=pat password"]
  scenarios.run(main_after_earlier_version, settings: first, () => {
    start(["EARLIER_NAME=pip", "EARLIER_PASSWORD=pip password"])
    restart_with("pip")
    expect can_plan("pat") and can_plan("pip")

    restart_with("pam")
    expect ["pat", "pip", "pam"].map(name => can_plan(name)) == [false, false, true]
  })
}
