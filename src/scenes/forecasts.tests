// What a station's forecast shows.
import json
import server/scenarios { day, move_clock }
import ./reading { periods, rates }
import ./requests { at, new_times, outage, path_of, post }
import ./setup { Pair, mill_and_works, operator, plan, record, town, with_server }

with scenarios

test "a post gives each station its own forecast, which counts down" {
  with_server(() => {
    works = operator(plan(town), "works")
    expect post(works, outage(60, 180)).text_at("forecast.full_at") == at(90)
    expect works.get("/outages").text_at("outages.0.posted_by") == "works"

    mill = works.get("/stations/mill/forecast")
    expect mill.text_at("hold_at") == at(90) and mill.text_at("full_at") == at(120)
    expect mill.int_at("storage_lasts_minutes") == 30 and mill.int_at("minutes_until_full") == 120
    expect mill.int_at("overflows.0.liters") == 6000 and mill.text_at("surge_at") == at(180)

    move_clock(90m)
    expect works.get("/stations/mill/forecast").int_at("minutes_until_full") == 30
    move_clock(day)
    expect works.get("/stations/mill/forecast").json_at("full_at") == "null"
    expect works.get("/stations/nowhere/forecast").status() == 404
  })
}

test "a hold goes on through an hour that has no inflow" {
  with_server(() => {
    Pair { planner, works, .. } = Pair()

    // Mill only has an inflow from 09:00 to 10:00, which tomorrow is minutes 1440 to 1500.
    inflow = json.encode(List.filled_by(24, hour => if hour == 9 { 200 } else { 0 }))
    record(planner, mill_and_works.replace("[200]", inflow))

    path = path_of(post(works, outage(1440, 1560)))
    expect periods(planner, "mill", "holds") == ["1470..1560"]
    expect periods(planner, "mill", "paced_releases").is_empty()

    expect works.patch(path, new_times(until: 1500)).status() == 200
    _ = post(works, outage(1500, 1560, rate: 150))
    expect periods(planner, "mill", "holds") == ["1470..1500"]
    expect periods(planner, "mill", "paced_releases", rates) == ["1500..1560 50 50"]
  })
}
