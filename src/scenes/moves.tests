// Moving a post's start, and what that does to its early hold.
import json
import tasks
import server/scenarios { Reply, day, kill, move_clock, start }
import /src/minutes { per_day }
import ./reading { acknowledge_latest, is_all_clear, is_dry, periods, revision, status, warnings }
import ./requests {
  at, hold_of, new_times, outage, path_of, post, refused_patch, shown_minute, spills, week,
  with_no_hold,
}
import ./setup { Pair, with_server }

with scenarios

// The times in a PATCH's reply, as in "600..645, hold 620".
fn times_of(reply: Reply) -> Text {
  expect reply.status() == 200
  shown = json.parse(reply.json_at("outage"))
  (from, until) = (shown_minute(shown.at("starts_at")), shown_minute(shown.at("ends_at")))
  "{from}..{until}, hold {hold_of(reply)}"
}

test "work that's put off keeps its post, and gives no all-clear in between" {
  with_server(() => {
    Pair { planner, mill, works } = Pair()
    path = path_of(post(works, outage(600, 645, note: "repair")))
    acknowledge_latest(mill)
    seen = revision(mill)

    moved = works.patch(path, new_times(from: 660, until: 705))
    expect path_of(moved) == path and moved.text_at("outage.note") == "repair"
    expect moved.json_at("notified") == `["mill"]`
    kill()
    start([])

    expect mill.get("/outages").json_at("outages") == "[{moved.json_at("outage")}]"
    expect periods(planner, "works", "overflows", ["liters"]) == ["690..705 1500"]
    expect periods(planner, "mill", "holds") == ["690..705"]
    expect revision(mill) == seen + 1 and status(mill) == "changed_since_acknowledged"
    expect mill.get("/inbox").text_at("notices.0.reason") == "rescheduled"
  })
}

test "a start that moves alone keeps the end, and can be tried first" {
  with_server(() => {
    Pair { planner, mill, works } = Pair()
    path = path_of(post(works, outage(600, 645)))
    for (from, left) in [(610, 500), (590, 2500)] {
      expect spills(works.post("{path}/trial", new_times(from: from))) == [("works", 1500, left)]
    }

    expect times_of(works.patch(path, new_times(from: 615))) == "615..645, hold null"
    expect is_dry(planner) and is_all_clear(mill)
  })
}

test "a start that has passed is corrected" {
  with_server(() => {
    Pair { planner, works, .. } = Pair()
    path = path_of(post(works, outage(-20, 25)))
    expect periods(planner, "works", "overflows", ["liters"]) == ["10..25 1500"]
    expect times_of(works.patch(path, new_times(from: -10))) == "-10..25, hold null"
    expect periods(planner, "works", "overflows", ["liters"]) == ["20..25 500"]
  })
}

test "a sooner start clears an acknowledgment, and a warning follows a later one" {
  with_server(() => {
    Pair { mill, works, .. } = Pair()
    path = path_of(post(works, outage(600, 720, note: "repair")))
    acknowledge_latest(mill)
    expect works.patch(path, new_times(from: 610)).status() == 200
    expect status(mill) == "changed_since_acknowledged"
    expect warnings(mill) == ["revision 2: at 670, was null, by repair"]

    expect works.patch(path, new_times(from: 590)).status() == 200
    expect status(mill) == "unacknowledged"
    expect warnings(mill) == ["revision 4: at 650, was 670, by repair"]

    // Nobody has agreed to an overflow at quite another time, even if it's later.
    acknowledge_latest(mill)
    expect works.patch(path, new_times(from: 800, until: 920)).status() == 200
    expect status(mill) == "unacknowledged"
    expect warnings(mill) == ["revision 5: at 860, was null, by repair"]
  })
}

// The body of a PATCH whose start isn't one of the scene's whole minutes.
fn starting(time: Str) -> Text { json.object().put("starts_at", time).finish() }

test "a start is rounded down and checked as a new post's is" {
  with_server(() => {
    works = Pair().works
    path = path_of(post(works, outage(600, 645)))
    for (body, code) in [
      (new_times(from: 645), "ends_too_soon"),
      (starting("9999-12-31T23:59:59Z"), "ends_too_soon"),
      (new_times(from: 610, until: 610).replace(at(610), at(610, seconds: 30)), "ends_too_soon"),
      (new_times(from: -8 * per_day), "too_long_ago"),
      (starting(at(-week, seconds: -1)), "too_long_ago"),
      (starting("0000-01-01T00:00:00Z"), "too_long_ago"),
      (new_times(from: 60 * per_day, until: 60 * per_day + 1), "too_far_ahead"),
      (copy `{"starts_at":null}`, "bad_request"),
      (copy `{"starts_at":null,"ends_at":"2027-03-01T20:00:00Z"}`, "bad_request"),
    ] {
      expect refused_patch(works, path, body) == "400 {code}"
    }

    same = works.patch(path, starting(at(600, seconds: 30)))
    expect same.text_at("outage.starts_at") == at(600) and same.json_at("notified") == "[]"
    expect times_of(works.patch(path, starting(at(644, seconds: 59)))) == "644..645, hold null"
    expect works.patch(path, new_times(from: -week)).status() == 200
  })
}

test "a start that's over a week ago can be sent again, but not moved" {
  with_server(() => {
    works = Pair().works
    path = path_of(post(works, outage(0, 20_000, rate: 500)))
    move_clock(day * 7)
    expect times_of(works.patch(path, new_times(from: 1))) == "1..20000, hold null"

    move_clock(2m)
    expect refused_patch(works, path, new_times(from: 2)) == "409 settled"
    expect refused_patch(works, path, new_times(from: 0)) == "400 too_long_ago"
    expect times_of(works.patch(path, new_times(from: 1, until: 15_000))) == "1..15000, hold null"
  })
}

test "a hold that's left out moves with the start, but not into the past" {
  with_server(() => {
    Pair { planner, works, .. } = Pair()
    path = path_of(post(works, outage(600, 645, hold: 620)))
    expect times_of(works.patch(path, new_times(from: 660, until: 705))) == "660..705, hold 680"
    expect periods(planner, "mill", "holds") == ["680..705"] and is_dry(planner)
    expect times_of(works.patch(path, new_times(from: 540, until: 585))) == "540..585, hold 560"
    expect times_of(works.patch(path, new_times(from: 570))) == "570..585, hold null"

    move_clock(600m)
    for (body, shown) in [
      (new_times(from: 610, until: 660, hold: 620), "610..660, hold 620"),
      (new_times(from: 570), "570..660, hold 600"),
      (new_times(from: 605), "605..660, hold 635"),
      (new_times(from: 540, until: 600), "540..600, hold null"),
    ] {
      expect times_of(works.patch(path, body)) == shown
    }
  })
}

test "a hold that's sent with a start is checked against the new times" {
  with_server(() => {
    Pair { planner, works, .. } = Pair()
    held = outage(600, 645, hold: 620)
    moved = works.patch(path_of(post(works, held)), new_times(from: 630, until: 675, hold: 620))
    expect times_of(moved) == "630..675, hold 630"
    expect periods(planner, "mill", "holds") == ["630..660"]
    expect works.get("/stations/works/forecast").int_at("storing.0.peak_liters") == 7500

    for (body, shown) in [
      (new_times(from: 610, hold: 620), "610..645, hold 620"),
      (new_times(from: 640, hold: 620), "640..645, hold 640"),
      (new_times(from: 570, until: 615, hold: 620), "570..615, hold null"),
      (new_times(from: 570, hold: 550), "570..645, hold 570"),
      (new_times(from: 660, until: 705, hold: 670), "660..705, hold 670"),
      (with_no_hold(new_times(from: 610)), "610..645, hold null"),
    ] {
      expect times_of(works.patch(path_of(post(works, held)), body)) == shown
    }

    expect refused_patch(works, path_of(post(works, held)), new_times(from: 630, hold: 650))
      == "400 hold_too_late"
  })
}

test "a hold that has begun stays, and the start can't move past it" {
  with_server(() => {
    works = Pair().works
    path = path_of(post(works, outage(-10, 60, hold: 0)))
    move_clock(2m)
    expect refused_patch(works, path, new_times(from: 1)) == "409 hold_begun"
    expect refused_patch(works, path, new_times(from: 1, hold: 0)) == "409 hold_begun"
    for from in [-5, 0, -20] {
      expect times_of(works.patch(path, new_times(from: from))) == "{from}..60, hold 0"
    }

    move_clock(60m)
    expect refused_patch(works, path, new_times(from: 70, until: 90)) == "409 hold_begun"
    expect refused_patch(works, path, new_times(from: -5, until: 90)) == "409 hold_over"
    expect times_of(works.patch(path, new_times(from: -5))) == "-5..60, hold 0"
  })
}

test "a new start that races with a new end never passes it" {
  with_server(() => {
    works = Pair().works
    path = path_of(post(works, outage(600, 645, hold: 605)))
    bodies = [new_times(from: 630), new_times(until: 620)]
    statuses =
      simulate(only: [], () => tasks.map_index(2, n => works.patch(path, bodies[n]).status()))
    expect statuses.sorted() == [200, 400]

    saved = works.get("/outages")
    won = if statuses[0] == 200 { [630, 635, 645] } else { [600, 605, 620] }
    expect ["starts_at", "hold_upstream_from", "ends_at"].map(it => saved.text_at("outages.0.{it}"))
      == won.map(minute => at(minute))
  })
}
