import ./forecast { Outage }
import ./samples { stop, town }
import ./state { Post }

const day = minutes.per_day

fn planned(net: Network) -> State {
  var state = State {}
  for node in net.nodes { state.stations.insert(node.id, node.station) }

  state
}

fn post(edit state: State, id: Str, outage: Outage, now: Minute) {
  state.posts.put(id, Post { outage, note: "", posted_by: "" })
  _ = refresh(edit state, :posted(id), now)
}

test "what was stored long ago is still there, once its post is settled" {
  var state = planned(town())
  post(edit state, "stop", stop("island", 0, 60), 0)
  post(edit state, "slow", Outage { ..stop("island", 60, 30 * day), pump_rate: 10 }, 0)
  first = state.timeline("island")
  expect first.full[0].from == 50 and first.full[0].until == 30 * day

  for now in [7 * day, 7 * day + 55, 20 * day] {
    expect refresh(edit state, :network_changed, now).is_empty()
    expect state.timeline("island") == first.ahead_of(now)
  }

  post(edit state, "again", stop("island", 21 * day, 22 * day), 20 * day)
  expect state.timeline("island").overflows[0].from == 21 * day
}

test "posts still count after a clock that was far ahead is put right" {
  var state = planned(town())
  post(edit state, "before", stop("island", 100, 200), 0)
  _ = refresh(edit state, :network_changed, 400 * day)
  post(edit state, "after", stop("hill", 100, 200), 10)
  expect state.timeline("island").overflows_at(150) and state.timeline("hill").overflows_at(130)
}
