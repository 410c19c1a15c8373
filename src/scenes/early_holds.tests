// What an early hold does to the flows, and how one is added, moved and removed. moves.tests has
// what a new start does to one.
import server/scenarios { day, kill, move_clock, start }
import ./reading {
  acknowledge, acknowledge_latest, held_for, is_dry, periods, rates, revision, status, warnings,
}
import ./requests {
  at, hold_of, new_times, no_hold, outage, path_of, post, refused_patch, with_no_hold,
}
import ./setup { Pair, hire, mill_and_works, plan, record, with_server }

with scenarios

test "an early hold uses the room upstream, and survives a crash" {
  with_server(() => {
    Pair { planner, mill, works } = Pair()
    _ = post(works, outage(600, 645, hold: 600, note: "repair"))
    kill()
    start([])

    expect mill.get("/outages").text_at("outages.0.hold_upstream_from") == at(600)
    expect is_dry(planner) and held_for(mill) == ["repair"]
    expect periods(planner, "mill", "holds", rates) == ["600..630 0 0"]
    expect periods(planner, "mill", "full") == ["630..645"]
    expect periods(planner, "mill", "paced_releases", rates) == ["630..645 200 200"]
    expect mill.get("/inbox").int_at("notices.0.forecast.storage_lasts_minutes") == 30
    expect works.get("/stations/works/forecast").int_at("storing.0.peak_liters") == 7500
    expect periods(planner, "works", "surges") == ["645..675"]
  })
}

test "a slow pump that holds early takes only what it can pump on" {
  with_server(() => {
    Pair { planner, mill, works } = Pair()
    _ = post(works, outage(600, 660, rate: 250, hold: 600))
    expect periods(planner, "works", "storing").is_empty()
    expect periods(planner, "mill", "holds", rates) == ["600..660 150 150"]
    expect mill.get("/inbox").int_at("notices.0.forecast.storing.0.peak_liters") == 3000
  })
}

test "a hold that makes a neighbor overflow is warned of, as one cause with its post" {
  with_server(() => {
    Pair { planner, mill, works } = Pair()
    _ = post(mill, outage(620, 645, note: "mill's stop"))
    path = path_of(post(works, outage(600, 625, hold: 615, note: "held stop")))
    expect is_dry(planner)
    acknowledge_latest(mill)

    expect hold_of(works.patch(path, new_times(hold: 600))) == "600"
    expect status(mill) == "unacknowledged"
    expect mill.get("/inbox").text_at("notices.0.reason") == "rescheduled"
    expect periods(planner, "mill", "overflows", ["liters"]) == ["630..645 3000"]
    expect warnings(mill) == ["revision 4: at 630, was null, by held stop + mill's stop"]

    expect hold_of(works.patch(path, no_hold)) == "null"
    expect is_dry(planner) and warnings(mill).is_empty() and held_for(mill).is_empty()
  })
}

test "a hold that adds nothing is named until its post ends, and revises nothing" {
  with_server(() => {
    Pair { mill, works, .. } = Pair()
    _ = post(works, outage(600, 645, hold: 600, note: "first"))
    expect acknowledge(mill, "mill", 2).int_at("held_for.size") == 1

    second = post(works, outage(610, 640, hold: 610, note: "second"))
    expect second.json_at("notified") == "[]"
    expect revision(mill) == 2 and status(mill) == "acknowledged"
    expect held_for(mill) == ["first", "second"]

    move_clock(639m)
    expect held_for(mill) == ["first", "second"]
    if each(true, false) {
      move_clock(1m)
    } else {
      expect works.delete(path_of(second)).status() == 200
    }

    expect held_for(mill) == ["first"] and status(mill) == "acknowledged"
  })
}

test "a hold stays in force when a new network leaves its post no slower than usual" {
  with_server(() => {
    planner = plan(mill_and_works)
    ann = hire(planner, "ann", ["mill", "works"])
    _ = post(ann, outage(600, 620), "mill")
    _ = post(ann, outage(600, 720, rate: 350, hold: 600), "works")
    expect periods(ann, "mill", "paced_releases", rates) == ["620..699 250 250"]
    expect periods(ann, "works", "storing").is_empty()

    record(planner, mill_and_works.replace(`minute": 600`, `minute": 350`))
    expect ann.get("/network").int_at("stations.1.pump_liters_per_minute") == 350
    expect periods(ann, "mill", "paced_releases", rates) == ["620..699 250 250"]
    expect periods(ann, "works", "storing").is_empty()
  })
}

test "a hold is rounded down, and has to start within its post" {
  with_server(() => {
    works = Pair().works
    held = outage(600, 645, hold: 607)
    for (body, shown) in [
      (outage(600, 645), "null"),
      (with_no_hold(outage(600, 645)), "null"),
      (outage(600, 645, hold: 570), "600"),
      (held.replace(at(607), "0000-01-01T00:00:00Z"), "600"),
      (held.replace(at(607), at(644, seconds: 59)), "644"),
      (outage(600, 645, hold: 645), "400 hold_too_late"),
      (held.replace(at(607), "9999-12-31T23:59:59Z"), "400 hold_too_late"),
      (outage(-100, 0, hold: -100), "400 hold_too_late"),  // It has just ended.
    ] {
      expect hold_of(works.post("/stations/works/outages", body)) == shown
    }
  })
}

test "a hold is added, kept, moved and dropped" {
  with_server(() => {
    works = Pair().works
    path = path_of(post(works, outage(600, 645)))
    for body in [`{}`, `{"ends_at":null}`, `{"ends_at":null,"hold_upstream_from":null}`] {
      expect works.patch(path, body).status() == 400
    }

    expect hold_of(works.patch(path, no_hold)) == "null"
    for (body, shown) in [
      (new_times(hold: 645), "400 hold_too_late"),
      (new_times(until: 646, hold: 645), "645"),
      (new_times(until: 660), "645"),
      (new_times(until: 630, hold: 640), "400 hold_too_late"),
      (new_times(until: 630, hold: 620), "620"),
      (new_times(until: 620, hold: 620), "null"),
      (new_times(until: 660), "null"),
      (new_times(hold: 570), "600"),
    ] {
      expect hold_of(works.patch(path, body)) == shown
    }
  })
}

test "a hold can't start in the past, or change once its first minute is over" {
  with_server(() => {
    works = Pair().works
    path = path_of(post(works, outage(-10, 60, hold: -10)))
    expect works.get("/outages").text_at("outages.0.hold_upstream_from") == at(0)
    expect hold_of(works.patch(path, no_hold)) == "null"
    expect hold_of(works.patch(path, new_times(hold: -10))) == "0"

    move_clock(each(1m, 2m))
    expect hold_of(works.patch(path, no_hold)) == "409 hold_begun"
    for minute in [-10, 5, 60] {
      expect hold_of(works.patch(path, new_times(hold: minute))) == "409 hold_begun"
    }

    expect hold_of(works.patch(path, new_times(until: 70))) == "0"
    expect hold_of(works.patch(path, new_times(until: 1, hold: 0))) == "0"

    // It still goes with its post, or with the part of its post that it's in.
    match each(0..4) {
      0 => expect works.delete(path).status() == 200
      1 => expect hold_of(works.patch(path, new_times(until: 0))) == "null"
      2 => expect hold_of(works.patch(path, new_times(until: -1, hold: 0))) == "null"
      else => expect hold_of(works.patch(path, with_no_hold(new_times(until: 0)))) == "null"
    }
  })
}

test "a hold that's over doesn't resume, so the work needs a new post" {
  with_server(() => {
    works = Pair().works
    held = path_of(post(works, outage(0, 1, hold: 0)))
    unheld = path_of(post(works, outage(0, 1)))
    move_clock(3m)

    later = new_times(until: each(2, 30))
    expect refused_patch(works, held, later) == "409 hold_over"
    expect works.patch(held, later).text_at("message").contains("make a new post from the old end")
    expect works.patch(unheld, later).status() == 200
    expect hold_of(post(works, outage(1, 30, hold: 1))) == "3"

    // Other refusals come first.
    expect refused_patch(works, held, new_times(until: 30, hold: 5)) == "409 hold_begun"
    expect refused_patch(works, held, new_times(until: 100_000)) == "400 too_far_ahead"
    move_clock(day * 8)
    expect refused_patch(works, held, later) == "409 settled"
  })
}

test "a held post is extended while that leaves no gap, and can be shortened later" {
  with_server(() => {
    works = Pair().works
    path = path_of(post(works, outage(0, 1, hold: 0)))
    move_clock(1m)
    expect hold_of(works.patch(path, new_times(until: 2))) == "0"

    move_clock(2m)
    expect refused_patch(works, path, new_times(until: 3)) == "409 hold_over"
    for until in [2, 1] {
      expect hold_of(works.patch(path, new_times(until: until))) == "0"
    }
  })
}
