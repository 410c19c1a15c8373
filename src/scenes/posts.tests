// Which posts are accepted, and that each is saved once.
import json
import tasks
import server/scenarios { day, move_clock, power_loss, start }
import /src/minutes { per_day }
import ./reading { inbox_size, periods, revision }
import ./requests { at, new_times, no_hold, outage, path_of, post, refusal, week }
import ./setup { hire, mill_and_works, operator, plan, town, with_server }

with scenarios

test "a post is for the caller's own station, at a reduced rate and a time in range" {
  with_server(() => {
    planner = plan(town)
    mill = operator(planner, "mill")
    expect mill.post("/stations/hill/outages", outage(60, 120)).status() == 403
    expect planner.post("/stations/mill/outages", outage(60, 120)).status() == 403
    expect mill.post("/stations/nowhere/outages", outage(60, 120)).status() == 404
    expect refusal(mill.post("/stations/mill/outages", outage(60, 120, rate: 400)))
      == "400 not_reduced"

    for (from, until, code) in [
      (at(60, seconds: 30), at(60, seconds: 30), "ends_too_soon"),
      (at(-week - 1), at(60), "too_long_ago"),
      (copy "0000-01-01T00:00:00Z", at(60), "too_long_ago"),
      (at(60), at(60 * per_day + 1), "too_far_ahead"),
      (at(60), copy "9999-12-31T23:59:59Z", "too_far_ahead"),
    ] {
      body =
        json.object().put("starts_at", from).put("ends_at", until).put("pump_liters_per_minute", 0)
      expect refusal(mill.post("/stations/mill/outages", body.finish())) == "400 {code}"
    }

    expect mill.get("/outages").int_at("outages.size") == 0
    posted = post(mill, `{"ends_at":"2027-03-01T11:10:01.000+01:00","pump_liters_per_minute":399}`)
    expect posted.text_at("outage.starts_at") == "2027-03-01T09:00:00Z"
    expect posted.text_at("outage.ends_at") == "2027-03-01T10:11:00Z"
  })
}

test "a note has at most 1,000 bytes, however few characters that is" {
  with_server(() => {
    ann = hire(plan(mill_and_works), "ann", ["mill", "works"])
    note = "é".repeat(500)
    expect post(ann, outage(600, 645, note: note), "works").text_at("outage.note") == note
    expect ann.post("/stations/works/outages", outage(600, 645, note: "{note}a")).status() == 400

    listed = ann.get("/outages")
    expect listed.int_at("outages.size") == 1 and listed.text_at("outages.0.note") == note
  })
}

test "what happened over a week ago can't be changed" {
  with_server(() => {
    mill = operator(plan(town), "mill")
    short = path_of(post(mill, outage(60, 70)))
    long = path_of(post(mill, outage(60, 18 * per_day, rate: 300)))

    move_clock(day * 8)
    lately = new_times(until: 8 * per_day - 540)
    expect refusal(mill.patch(short, lately)) == "409 settled"
    expect refusal(mill.patch(long, new_times(until: 120))) == "409 settled"
    expect refusal(mill.patch(short, no_hold)) == "409 settled"
    expect refusal(mill.delete(long)) == "409 settled"
    expect mill.patch(long, lately).status() == 200
  })
}

test "a station may have 200 posts, which leaves room for the others'" {
  with_server(() => {
    planner = plan(town)
    (mill, works) = (operator(planner, "mill"), operator(planner, "works"))
    (at_mill, short) = ("/stations/mill/outages", outage(600, 605))
    first = path_of(post(mill, short))
    for _ in 1..199 { _ = post(mill, short) }

    // Three race for the last place.
    expect tasks.map_index(3, _ => mill.post(at_mill, short).status()).sorted() == [201, 409, 409]

    inbox = planner.get("/inbox").body
    refused = mill.post(at_mill, outage(600, 780))
    expect refusal(refused) == "409 too_many_posts"
    expect refused.text_at("message") == "mill has reached its limit of 200 open posts"
    expect mill.post("{at_mill}/trial", short).body == refused.body
    expect planner.get("/inbox").body == inbox
    expect mill.get("/outages").int_at("outages.size") == 200
    _ = post(works, outage(600, 720))

    expect mill.patch(first, new_times(until: 610)).status() == 200
    expect mill.delete(first).status() == 200
    _ = post(mill, short)

    // A post counts for a week after it ends.
    for (wait, answer) in [(day * 7, 409), (day, 201)] {
      move_clock(wait)
      expect mill.post(at_mill, outage(9 * per_day, 9 * per_day + 5)).status() == answer
    }
  })
}

test "posts that arrive together are all counted" {
  with_server(() => {
    planner = plan(town)
    (hill, works) = (operator(planner, "hill"), operator(planner, "works"))

    // Hill only overflows if works is stopped for all three periods.
    times = [60, 95, 130, 165]
    simulate(only: [], () => {
      _ = tasks.map_index(3, n => post(works, outage(times[n], times[n + 1])))
    })

    inbox = hill.get("/inbox")
    expect inbox.text_at("notices.0.forecast.overflow_at") == at(150)
    expect inbox.int_at("notices.0.brought_forward.0.caused_by.size") == 3
  })
}

test "whatever fails, a post is saved with its notices, and a retry doesn't save it twice" {
  with_server(() => {
    planner = plan(town)
    works = operator(planner, "works").with_header("idempotency-key", "first")
    reply = simulate(() => works.post("/stations/works/outages", outage(60, 180)))

    saved = planner.get("/outages").int_at("outages.size")
    if reply.end is :status(201) { expect saved == 1 }
    expect inbox_size(planner) == 2 * saved

    _ = post(works, outage(60, 180))
    power_loss()
    start([])
    expect planner.get("/outages").int_at("outages.size") == 1 and inbox_size(planner) == 2
  })
}

test "a PATCH that's repeated with its key gets its first reply, and doesn't undo a later one" {
  with_server(() => {
    ann = hire(plan(mill_and_works), "ann", ["mill", "works"])
    keyed = ann.with_header("idempotency-key", "first")
    path = path_of(post(ann, outage(600, 645), "works"))
    first = keyed.patch(path, new_times(until: 650))
    expect first.status() == 200 and ann.patch(path, new_times(until: 655)).status() == 200
    seen = revision(ann)

    repeated = keyed.patch(path, new_times(until: 650))
    expect repeated.status() == 200 and repeated.body == first.body
    expect periods(ann, "mill", "holds") == ["630..655"]
    expect ann.get("/inbox").text_at("notices.0.station") == "mill" and revision(ann) == seen
  })
}
