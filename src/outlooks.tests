import ./forecast { Outage }
import ./samples { Few, OutageSketch, StationSketch, network_of, outages_of, stop, town }
import ./state { Post }

const day = minutes.per_day

fn planned(net: Network) -> State {
  var state = State {}
  for node in net.nodes { state.stations.insert(node.id, node.station) }

  state
}

fn refresh(edit state: State, reason: Reason, now: Minute) -> List<StationId> {
  outcome = prepare(state, reason, now).run()
  apply(edit state, outcome)
}

fn post(edit state: State, id: Str, outage: Outage, now: Minute) {
  state.posts.put(id, Post { outage, note: "", posted_by: "" })
  _ = refresh(edit state, :posted(id), now)
}

test "what was stored long ago is still there, once its post is settled" {
  var state = planned(town())
  post(edit state, "stop", stop("island", 0, 60), 0)
  post(edit state, "slow", Outage { ..stop("island", 60, 30 * day), pump_rate: 10 }, 0)
  first = state.timeline("island")
  expect first.full[0].from == 50 and first.full[0].until == 30 * day

  for now in [7 * day, 7 * day + 55, 20 * day] {
    expect refresh(edit state, :network_changed, now).is_empty()
    expect state.timeline("island") == first.ahead_of(now)
  }

  post(edit state, "again", stop("island", 21 * day, 22 * day), 20 * day)
  expect state.timeline("island").overflows[0].from == 21 * day
}

test "posts still count after a clock that was far ahead is put right" {
  var state = planned(town())
  post(edit state, "before", stop("island", 100, 200), 0)
  _ = refresh(edit state, :network_changed, 400 * day)
  post(edit state, "after", stop("hill", 100, 200), 10)
  expect state.timeline("island").overflows_at(150) and state.timeline("hill").overflows_at(130)
}

test "a station that withdraws its own post is told of the neighbor's that it had masked" {
  var state = planned(town())
  post(edit state, "own", stop("hill", 0, 300), 0)
  post(edit state, "neighbor's", stop("mill", 0, 100), 0)
  expect state.live_notice("hill", 0) is none

  expect state.posts.update("own", own => { own.is_withdrawn = true })
  expect refresh(edit state, :withdrawn("own"), 0).has("hill")
  expect state.live_notice("hill", 0) is not none and state.timeline("hill").holds[0].from == 30
}

// The worst that can happen: an operator relies on a notice, or on having none, and is wrong.
test "after any posts, each inbox agrees with a forecast made from scratch" (
  stations: [StationSketch; 5],
  sketches: List<OutageSketch>,
  pause: Few,
) {
  (net, outages) = (network_of(stations), outages_of(sketches))
  var state = planned(net), told = from_scratch(net, [])
  for count in 1..=outages.size {
    (now, id) = (count * pause, "{count}")
    state.posts.put(id, Post { outage: outages[count - 1], note: "", posted_by: "" })
    notified = refresh(edit state, :posted(id), now)
    truth = from_scratch(net, outages[..count])

    for station, _ in truth.stations {
      (before, after) =
        (told.timeline(station).ahead_of(now), truth.timeline(station).ahead_of(now))
      alone = from_scratch(net, outages[..count].filter(outage => outage.station == station))
      expect state.timeline(station) == after
      if before == after { expect not notified.has(station) }
      if before != after and station != outages[count - 1].station { expect notified.has(station) }

      var notice = state.live_notice(station, now) else {
        expect after.is_normal() or after == alone.timeline(station).ahead_of(now)
        continue
      }

      if after.overflows.first() is some(next)
          and before.overflows.all(spell => next.from < spell.from) {
        expect notice.acknowledgment is none and notice.warnings[0].causes.post_ids.has(id)
      }

      notice.acknowledge(notice.revision.number, "ann", now)
      state.notices.put(station, notice)
    }

    told = truth
  }
}

fn from_scratch(net: Network, outages: [Outage]) -> Snapshot {
  Snapshot { minute: 0 }.run(net, outages, 60 * day)
}
