// The warning for each overflow that's brought forward, and how later changes correct it.
import server/scenarios { kill, move_clock, start }
import ./reading { acknowledge, acknowledge_latest, revision, status, warnings }
import ./requests { at, id_of, new_times, outage, path_of, post }
import ./setup { Pair, mill_and_works, operator, plan, record, town, with_server }

with scenarios

test "a station is told which posts combined to bring its overflow forward" {
  with_server(() => {
    planner = plan(town)
    (hill, mill) = (operator(planner, "hill"), operator(planner, "mill"))
    _ = post(operator(planner, "island"), outage(30, 180))
    first = id_of(post(operator(planner, "works"), outage(60, 180)))
    acknowledge_latest(hill)

    // By itself, this would only hold hill for ten minutes.
    second = id_of(post(mill, outage(65, 105)))
    inbox = hill.get("/inbox")
    expect inbox.text_at("notices.0.status") == "unacknowledged"
    expect inbox.int_at("notices.0.brought_forward.size") == 1

    warning = "notices.0.brought_forward.0"
    expect inbox.text_at("{warning}.was") == at(150)
    expect inbox.text_at("{warning}.overflow_at") == inbox.text_at("notices.0.forecast.overflow_at")
    expect inbox.int_at("{warning}.caused_by.size") == 2
    expect [0, 1].map(n => inbox.text_at("{warning}.caused_by.{n}")) == [first, second]
    expect [0, 1].map(n => inbox.text_at("outages.{n}.station")) == ["mill", "works"]
  })
}

test "an overflow that's brought forward until it joins the one before is warned of" {
  with_server(() => {
    planner = plan(town)
    (hill, works) = (operator(planner, "hill"), operator(planner, "works"))
    for (from, until) in [(60, 155), (155, 180), (540, 660)] {
      _ = post(works, outage(from, until))
    }

    told = acknowledge(hill, "hill", revision(hill))
    expect told.text_at("forecast.overflows.0.until") == at(180)
    expect told.text_at("forecast.overflows.1.from") == at(630)

    _ = post(works, outage(180, 540))
    inbox = hill.get("/inbox")
    expect inbox.text_at("notices.0.status") == "unacknowledged"
    expect inbox.int_at("notices.0.brought_forward.size") == 1

    // It takes all four posts to join them.
    warning = "notices.0.brought_forward.0"
    expect inbox.text_at("{warning}.overflow_at") == at(150)
    expect inbox.text_at("{warning}.was") == at(630)
    expect inbox.int_at("{warning}.caused_by.size") == 4
  })
}

test "a warning doesn't outlast its time, when two overflows are brought forward" {
  with_server(() => {
    planner = plan(town)
    (hill, works) = (operator(planner, "hill"), operator(planner, "works"))
    _ = post(works, outage(60, 180))
    _ = post(works, outage(540, 660))
    expect hill.get("/inbox").text_at("notices.0.brought_forward.0.overflow_at") == at(630)

    record(planner, town.replace("9000", "3000"))
    inbox = hill.get("/inbox")
    expect inbox.text_at("notices.0.forecast.overflows.1.from") == at(610)
    expect inbox.int_at("notices.0.brought_forward.size") == 2
    expect inbox.text_at("notices.0.brought_forward.0.overflow_at") == at(130)
    expect inbox.text_at("notices.0.brought_forward.1.overflow_at") == at(610)
  })
}

test "each overflow that a post brings forward has its own warning" {
  with_server(() => {
    Pair { mill, works, .. } = Pair()
    _ = post(works, outage(480, 500, note: "inspection"))
    _ = post(works, outage(600, 720, note: "repair"))
    _ = post(works, outage(1000, 1120, note: "night work"))
    acknowledge_latest(mill)

    _ = post(works, outage(500, 1000, rate: 300, note: "slow pump"))
    expect status(mill) == "unacknowledged"
    expect warnings(mill) == [
      "revision 5: at 640, was 660, by inspection + slow pump + repair",
      "revision 5: at 1000, was 1060, by slow pump + repair + night work",
    ]
  })
}

test "each overflow that a new network brings forward has its own warning" {
  with_server(() => {
    Pair { planner, mill, works } = Pair()
    _ = post(works, outage(600, 720, note: "repair"))
    _ = post(works, outage(1000, 1120, note: "night work"))
    acknowledge_latest(mill)

    record(planner, mill_and_works.replace("6000", "4000"))
    expect status(mill) == "unacknowledged"
    expect warnings(mill)
      == ["revision 4: at 650, was 660, by repair", "revision 4: at 1050, was 1060, by night work"]
  })
}

test "a warning follows its overflow when one of its causes is withdrawn" {
  with_server(() => {
    Pair { mill, works, .. } = Pair()
    _ = post(works, outage(600, 720, note: "repair"))
    lead_in = path_of(post(works, outage(580, 600, note: "lead-in")))
    acknowledge_latest(mill)
    expect warnings(mill) == ["revision 3: at 640, was 660, by lead-in + repair"]

    expect works.delete(lead_in).status() == 200
    expect warnings(mill) == ["revision 3: at 660, was null, by repair"]
    expect status(mill) == "changed_since_acknowledged"
  })
}

test "a warning follows its overflow through a new network" {
  with_server(() => {
    Pair { planner, mill, works } = Pair()
    _ = post(works, outage(600, 720, note: "repair"))
    _ = post(works, outage(580, 600, note: "lead-in"))
    record(planner, mill_and_works.replace("6000", "8000"))
    expect warnings(mill) == ["revision 3: at 650, was 660, by lead-in + repair"]
  })
}

test "a post whose end moves is named only while it's needed" {
  with_server(() => {
    Pair { mill, works, .. } = Pair()
    repair = path_of(post(works, outage(600, 720, note: "repair")))
    lead_in = path_of(post(works, outage(580, 600, note: "lead-in")))
    expect works.patch(lead_in, new_times(until: 595)).status() == 200
    expect warnings(mill) == ["revision 3: at 650, was 660, by lead-in + repair"]
    expect works.patch(lead_in, new_times(until: 581)).status() == 200
    expect warnings(mill) == ["revision 3: at 660, was null, by repair"]

    kill()
    start([])
    expect warnings(mill) == ["revision 3: at 660, was null, by repair"]

    // Either would do now, so the one that changed isn't needed.
    _ = post(works, outage(600, 720, note: "duplicate"))
    expect warnings(mill) == ["revision 3: at 660, was null, by repair"]
    expect works.patch(repair, new_times(until: 730)).status() == 200
    expect warnings(mill) == ["revision 3: at 660, was null, by duplicate"]
  })
}

test "a warning is corrected where the flows are the same, with no new notice" {
  with_server(() => {
    Pair { mill, works, .. } = Pair()
    repair = path_of(post(works, outage(600, 720, note: "repair")))
    _ = post(works, outage(600, 720, note: "duplicate"))
    acknowledge_latest(mill)

    // This is where it ended already.
    expect works.patch(repair, new_times(until: 720)).status() == 200
    expect warnings(mill) == ["revision 2: at 660, was null, by repair"]

    expect works.delete(repair).json_at("notified") == "[]"
    expect revision(mill) == 2 and status(mill) == "acknowledged"
    expect warnings(mill) == ["revision 2: at 660, was null, by duplicate"]
  })
}

test "a warning leaves the inbox when its overflow leaves the forecast" {
  with_server(() => {
    Pair { mill, works, .. } = Pair()
    _ = post(works, outage(600, 720, note: "repair"))
    _ = post(works, outage(1000, 1120, note: "night work"))

    move_clock(719m)
    expect warnings(mill)
      == ["revision 3: at 1060, was null, by night work", "revision 2: at 660, was null, by repair"]

    move_clock(1m)
    expect warnings(mill) == ["revision 3: at 1060, was null, by night work"]
  })
}
