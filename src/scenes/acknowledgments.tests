// Who acknowledges a notice, and what clears an acknowledgment or leaves it.
import tasks
import server/scenarios
import ./reading { acknowledge, acknowledge_latest, periods, revision, status }
import ./requests { at, outage, post, refusal }
import ./setup {
  Pair, add_operator, hire, log_in, mill_and_works, operator, plan, record, town, with_server,
}

with scenarios

test "an acknowledgment stands until the overflow is brought forward" {
  with_server(() => {
    planner = plan(town)
    (hill, works) = (operator(planner, "hill"), operator(planner, "works"))
    expect acknowledge(hill, "hill", 1).status() == 404

    _ = post(works, outage(60, 180))
    seen = revision(hill)
    expect status(hill) == "unacknowledged"
    expect acknowledge(works, "hill", seen).status() == 403
    expect acknowledge(hill, "hill", seen).text_at("acknowledgment.by") == "hill"
    expect status(hill) == "acknowledged"

    // The overflow lasts longer, but starts when it did.
    _ = post(works, outage(180, 210))
    expect status(hill) == "changed_since_acknowledged"
    expect refusal(acknowledge(hill, "hill", seen)) == "409 outdated"
    expect acknowledge(hill, "hill", revision(hill)).text_at("status") == "acknowledged"

    _ = post(works, outage(50, 60))
    inbox = hill.get("/inbox")
    expect inbox.text_at("notices.0.forecast.overflow_at") == at(140)
    expect inbox.json_at("notices.0.acknowledgment") == "null" and status(hill) == "unacknowledged"
  })
}

test "an acknowledgment that races with a post never covers the sooner overflow" {
  with_server(() => {
    planner = plan(town)
    (hill, works) = (operator(planner, "hill"), operator(planner, "works"))
    _ = post(works, outage(60, 180))
    seen = revision(hill)

    simulate(only: [], () => {
      _ = tasks.all(() => acknowledge(hill, "hill", seen), () => post(works, outage(50, 60)))
    })

    expect status(hill) == "unacknowledged"
  })
}

test "a new network that leaves a forecast reading the same leaves its notice acknowledged" {
  with_server(() => {
    Pair { planner, mill, works } = Pair()
    _ = post(works, outage(600, 645))
    acknowledge_latest(mill)
    seen = revision(mill)

    record(planner, mill_and_works.replace("400", "401"))
    expect periods(planner, "mill", "holds") == ["630..645"]
    expect periods(planner, "mill", "storing") == ["630..660"]
    expect revision(mill) == seen and status(mill) == "acknowledged"
  })
}

test "the first to acknowledge stays on record, even once they're removed" {
  with_server(() => {
    planner = plan(mill_and_works)
    ann = hire(planner, "ann", ["mill", "works"])
    bo_id = add_operator(planner, "bo", ["mill"]).text_at("id")
    bo = log_in("bo")
    _ = post(ann, outage(600, 645), "works")

    seen = revision(bo)
    for client in [bo, ann] {
      reply = acknowledge(client, "mill", seen)
      expect reply.status() == 200 and reply.text_at("acknowledgment.by") == "bo"
    }

    expect planner.delete("/operators/{bo_id}").status() == 204
    expect status(ann) == "acknowledged"
    expect ann.get("/inbox").text_at("notices.0.acknowledgment.by") == "bo"
  })
}
