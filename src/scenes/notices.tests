// Which stations a post notifies, and how long their notices last.
import server/scenarios { move_clock }
import ./reading { acknowledge_latest, inbox_size, is_all_clear, status }
import ./requests { at, id_of, new_times, outage, path_of, post, refusal }
import ./setup { Pair, operator, plan, record, town, with_server }

with scenarios

test "a post notifies the other stations that it affects, and no others" {
  with_server(() => {
    planner = plan(town)
    (hill, mill) = (operator(planner, "hill"), operator(planner, "mill"))
    (works, island) = (operator(planner, "works"), operator(planner, "island"))

    // Works fills after half an hour, but mill can store the rest, so hill pumps as usual.
    posted = post(works, outage(60, 105))
    expect posted.json_at("notified") == `["mill"]`
    expect [hill, mill, works, island, planner].map(inbox_size) == [0, 1, 0, 0, 1]

    inbox = mill.get("/inbox")
    expect inbox.text_at("notices.0.outage_id") == id_of(posted)
    expect inbox.text_at("notices.0.forecast.holds.0.from") == at(90)
    expect inbox.text_at("notices.0.forecast.holds.0.until") == at(105)
    expect inbox.json_at("notices.0.forecast.full_at") == "null"

    // Neither a post elsewhere nor the same network again is news to mill.
    expect post(island, outage(60, 180)).json_at("notified") == "[]"
    record(planner, town)
    expect mill.get("/inbox").body == inbox.body

    move_clock(180m)
    expect inbox_size(mill) == 0
  })
}

test "the stations downstream are told when the surge arrives" {
  with_server(() => {
    planner = plan(town)
    (hill, works) = (operator(planner, "hill"), operator(planner, "works"))
    expect post(hill, outage(60, 80)).json_at("notified") == `["mill","works"]`

    inbox = works.get("/inbox")
    expect inbox.text_at("notices.0.forecast.surge_at") == at(80)
    expect inbox.int_at("notices.0.forecast.surges.0.max_liters_per_minute") == 300
    expect inbox.json_at("notices.0.forecast.hold_at") == "null"
  })
}

test "a stop in the past that a neighbor's forecast doesn't show notifies nobody" {
  with_server(() => {
    Pair { mill, works, .. } = Pair()
    _ = post(works, outage(-100, 100, rate: 250))

    posted = post(mill, outage(-60, -55))
    expect posted.json_at("notified") == "[]"
    moved = mill.patch(path_of(posted), new_times(from: -58))
    expect moved.json_at("notified") == "[]" and inbox_size(works) == 0
  })
}

test "an outage that ends early leaves its backlog, and one that runs late warns again" {
  with_server(() => {
    planner = plan(town)
    (mill, works) = (operator(planner, "mill"), operator(planner, "works"))
    posted = post(works, outage(60, 180))
    path = path_of(posted)
    acknowledge_latest(mill)
    expect mill.patch(path, new_times(until: 105)).status() == 403
    expect refusal(works.patch(path, new_times(until: 60))) == "400 ends_too_soon"

    move_clock(105m)
    expect works.patch(path, new_times(until: 105)).json_at("notified") == `["hill","mill"]`
    inbox = mill.get("/inbox")
    expect inbox.text_at("notices.0.reason") == "rescheduled"
    expect inbox.text_at("notices.0.status") == "changed_since_acknowledged"
    expect inbox.int_at("notices.0.forecast.storing.0.peak_liters") == 3000
    expect inbox.int_at("notices.0.brought_forward.size") == 0

    expect works.patch(path, new_times(until: 135)).status() == 200
    expect status(mill) == "unacknowledged"
    expect mill.get("/inbox").text_at("notices.0.brought_forward.0.caused_by.0") == id_of(posted)
  })
}

test "a withdrawn post gives an all-clear, until its trouble would have ended" {
  with_server(() => {
    planner = plan(town)
    (mill, works) = (operator(planner, "mill"), operator(planner, "works"))
    path = path_of(post(works, outage(60, 105)))
    expect mill.delete(path).status() == 403
    expect works.delete(path).json_at("notified") == `["mill"]`
    expect refusal(works.delete(path)) == "409 withdrawn"
    expect works.get("/outages").int_at("outages.size") == 0

    expect mill.get("/inbox").text_at("notices.0.reason") == "withdrawn" and is_all_clear(mill)
    move_clock(180m)
    expect inbox_size(mill) == 0
  })
}

test "later changes don't cut an all-clear short" {
  with_server(() => {
    planner = plan(town)
    (mill, works) = (operator(planner, "mill"), operator(planner, "works"))
    path = path_of(post(works, outage(660, 705)))
    acknowledge_latest(mill)
    expect works.delete(path).status() == 200

    // Each of these is long over by minute 600, when the next crew has yet to hear that its hold is
    // off.
    _ = if each(true, false) { post(mill, outage(60, 65)) } else { post(works, outage(60, 105)) }
    move_clock(600m)
    expect inbox_size(mill) == 1 and is_all_clear(mill)
  })
}
