import ./forecast { Snapshot }
import ./plain { Diary }
import ./samples { OutageSketch, StationSketch, network_of, outages_of }
import ./state { Post }

test "a station is held for the unended posts downstream whose holds share a minute with its waits" (
  stations: [StationSketch; 5],
  sketches: [OutageSketch; 6],
  now: u8,
) {
  (net, outages) = (network_of(stations), outages_of(sketches))
  var state = State {}
  for node in net.nodes { state.stations.insert(node.id, node.station) }
  for n, outage in outages {
    state.posts.insert("{n}", Post { outage, note: "", posted_by: "" })
  }

  found = Snapshot { minute: 0 }.run(net, outages, 400)
  diary = Diary { minute: 0 }.run(net, outages, 400)
  for node in net.nodes {
    listed = plain.periods(diary.at(node.id), now)
    waits = listed.holds + listed.paced_releases
    held = waits.flat_map(it => List.filled_by(it.until - it.from, n => it.from + n))

    var expected = List<(Minute, Text)>()
    for n, outage in outages {
      from = outage.hold_from else continue
      if outage.until > now
          and plain.is_upstream(net, node.id, outage.station)
          and held.any(minute => from <= minute < outage.until) {
        expected.push((from, "{n}"))
      }
    }

    ahead = found.timeline(node.id).ahead_of(now)
    expect held_for(state, early_holds(state, now), node.id, ahead)
      == expected.sorted().map(it => it.1)
  }
}
