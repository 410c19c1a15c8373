import ./plain { Diary }
import ./samples { Few, OutageSketch, StationSketch, network_of, outages_of, stop, town }
import ./timeline { Spell }

fn in_town(outages: [Outage]) -> Snapshot { Snapshot { minute: 0 }.run(town(), outages, 1000) }
fn spans(spells: [Spell]) -> List<(Int, Int)> { spells.map(spell => (spell.from, spell.until)) }

test "a stopped station fills, then holds back each station upstream in turn" {
  day = in_town([stop("works", 100, 220)])

  // Works takes 300 liters a minute into 9,000, mill 200 into 6,000, and hill 100 into 3,000.
  for (id, starts_filling, full) in [("works", 100, 130), ("mill", 130, 160), ("hill", 160, 190)] {
    found = day.timeline(id)
    expect found.storing[0].from == starts_filling and found.full[0].from == full
    expect spans(found.overflows) == [(full, 220)]
    expect found.overflows[0].total == (220 - full) * 100
  }

  expect day.timeline("mill").holds
    == [Spell { from: 130, until: 220, least: 0, most: 0, total: 0 }]
  expect spans(day.timeline("hill").holds) == [(160, 220)]
  expect day.timeline("works").holds.is_empty()
  expect day.timeline("island").is_normal()
}

test "a short stop upstream reaches the stations downstream as a lull and then a surge" {
  day = in_town([stop("hill", 100, 120)])
  for (id, peak) in [("mill", 200), ("works", 300)] {
    found = day.timeline(id)
    expect spans(found.lulls) == [(100, 120)] and spans(found.surges) == [(120, 140)]
    expect found.surges[0].most == peak and found.storing.is_empty()
  }
}

test "a stop that the station's own basin absorbs doesn't reach upstream" {
  day = in_town([stop("works", 100, 130)])
  expect day.timeline("works").storing[0].most == 9000
  expect day.timeline("mill").is_normal() and day.timeline("hill").is_normal()
}

test "a release is paced by a full basin downstream" {
  day = in_town([stop("mill", 0, 30), Outage { ..stop("works", 0, 200), pump_rate: 350 }])

  // From minute 30 works gains 150 a minute, so mill is empty by 60 and works never fills.
  expect day.timeline("mill").paced_releases.is_empty()

  tight = in_town([stop("works", 0, 60), Outage { ..stop("works", 0, 200), pump_rate: 350 }])
  expect spans(tight.timeline("mill").holds) == [(30, 60)]
  expect tight.timeline("mill").paced_releases[0].from == 60
  expect tight.timeline("mill").paced_releases[0].most == 250
}

test "an early hold fills the basins from upstream, and a second one adds nothing" {
  held = Outage { ..stop("works", 100, 150), hold_from: 110 }
  day = in_town([held])
  expect spans(day.timeline("hill").holds) == [(110, 140)]
  expect spans(day.timeline("hill").paced_releases) == [(140, 150)]
  expect spans(day.timeline("mill").holds) == [(110, 150)]
  expect day.stations.all((_, it) => it.timeline.overflows.is_empty())
  expect in_town([held, Outage { ..stop("works", 120, 130), hold_from: 120 }]).stations
    == day.stations
}

test "a station that's held while there's room is under an early hold, and doesn't overflow" (
  stations: [StationSketch; 5],
  sketches: List<OutageSketch>,
) {
  (net, outages) = (network_of(stations), outages_of(sketches))
  var day = Snapshot { minute: 0 }
  for minute in 0..320 {
    day = day.run(net, outages, minute + 1)
    for node in net.nodes {
      found = day.timeline(node.id).ahead_of(minute)
      if found.holds.is_empty() and found.paced_releases.is_empty() { continue }
      next = net.nodes[node.downstream else panic("an outlet was held")]
      if day.stations.get(next.id)?.stored == next.station.capacity { continue }

      expect found.overflows.is_empty()
      holding = outages.filter(it => it.hold_from is some(from) and from <= minute < it.until)
      expect holding.any(it => plain.is_upstream(net, node.id, it.station))
    }
  }
}

// However the stations hold, this much has to leave this one or spill by `until`, since neither it
// nor the basins upstream can store it.
fn unstorable(net: Network, node: network.Node, from: Minute, until: Minute) -> Int {
  own = List
    .filled_by(until - from, n => node.station.inflow[(from + n) / 60 % 24])
    .sum(it => Int(it))
  feeders = net.nodes.filter(it => it.station.pumps_to == node.id)
  max(own + feeders.sum(it => unstorable(net, it, from, until)) - node.station.capacity, 0)
}

test "a full stop that holds from its start spills only what no way of holding could save" (
  stations: [StationSketch; 5],
  from: u8,
  length: u8,
) {
  (net, until) = (network_of(stations), 1 + Int(from) + length)
  for node in net.nodes {
    held = Outage { ..stop(node.id, from, until), hold_from: from }
    end = Snapshot { minute: 0 }.run(net, [held], 9000).stations.values()
    expect end.all(it => it.stored == 0)
    expect end.flat_map(it => it.timeline.overflows).sum(it => it.total)
      == unstorable(net, node, from, until)
  }
}

test "an outage at a station that's gone changes nothing" {
  expect in_town([stop("gone", 0, 500)]).stations == in_town([]).stations
}

test "running in two parts is the same as running at once" (
  stations: [StationSketch; 5],
  sketches: List<OutageSketch>,
  pause: u8,
) {
  (net, outages, start) = (network_of(stations), outages_of(sketches), Snapshot { minute: 0 })
  in_parts = start.run(net, outages, pause).run(net, outages.reversed(), 400)
  expect in_parts.stations == start.run(net, outages, 400).stations
}

test "each period and its amounts are those of a plain minute-by-minute run" (
  stations: [StationSketch; 5],
  sketches: List<OutageSketch>,
) {
  (net, outages) = (network_of(stations), outages_of(sketches))
  found = Snapshot { minute: 0 }.run(net, outages, 400)
  diary = Diary { minute: 0 }.run(net, outages, 400)

  for node in net.nodes {
    readings = diary.at(node.id)
    expect found.timeline(node.id) == plain.periods(readings, 0)
    expect found.stations.get(node.id)?.stored == diary.levels.get(node.id)
    expect found.timeline(node.id).is_normal() == readings.all(it => it.flow == it.usual)
    for reading in readings.filter(it => it.is_overflow()) {
      expect found.timeline(node.id).overflows_at(reading.minute)
      expect outages.any(outage => outage.from <= reading.minute < outage.until)
    }
  }
}

test "one more outage changes just the stations that have a different minute ahead" (
  stations: [StationSketch; 5],
  sketches: List<OutageSketch>,
  last: OutageSketch,
  now: u8,
) {
  (net, outages, extra) = (network_of(stations), outages_of(sketches), outages_of([last])[0])
  ids = net.nodes.map(node => node.id)
  one = Diary { minute: 0 }.run(net, outages, 400)
  other = Diary { minute: 0 }.run(net, outages + [extra], 400)

  changed =
    Snapshot { minute: 0 }.changed_by(Change { was: none, new: extra }, net, outages, ids, now, 400)
  expect changed == Set.of(ids.filter(id => one.since(id, now) != other.since(id, now)))
}

test "a new start, end or hold changes just the stations that have a different minute ahead" (
  stations: [StationSketch; 5],
  sketches: List<OutageSketch>,
  last: OutageSketch,
  from: Few?,
  length: Few?,
  hold: Few,
  now: u8,
) {
  (net, outages, was) = (network_of(stations), outages_of(sketches), outages_of([last])[0])
  moved = OutageSketch { ..last, from: from else last.from, length: length else last.length, hold }
  new = outages_of([moved])[0]
  ids = net.nodes.map(node => node.id)
  one = Diary { minute: 0 }.run(net, outages + [was], 400)
  other = Diary { minute: 0 }.run(net, outages + [new], 400)

  change = Change { was, new }
  fork =
    Snapshot { minute: 0 }.run(net, outages + [new], change.start() else panic("it has a post"))
  changed = fork.changed_by(change, net, outages, ids, now, 400)
  expect changed == Set.of(ids.filter(id => one.since(id, now) != other.since(id, now)))
}

test "a new start is a change, even if the basin is as full by the post's end" {
  (was, new) = (stop("island", 100, 200), stop("island", each(90, 110), 200))
  change = Change { was, new }
  fork = Snapshot { minute: 0 }.run(town(), [new], change.start() else panic("it has a post"))
  expect fork.changed_by(change, town(), [], ["island"], 0, 400).has("island")
}
