import ./samples { OutageSketch, StationSketch, network_of, outages_of, stop, town }
import ./timeline { Spell }

fn in_town(outages: [Outage]) -> Snapshot { Snapshot { minute: 0 }.run(town(), outages, 1000) }
fn spans(spells: [Spell]) -> List<(Int, Int)> { spells.map(spell => (spell.from, spell.until)) }

test "a stopped station fills, then holds back each station upstream in turn" {
  day = in_town([stop("works", 100, 220)])

  // Works takes 300 liters a minute into 9,000, mill 200 into 6,000, and hill 100 into 3,000.
  for (id, starts_filling, full) in [("works", 100, 130), ("mill", 130, 160), ("hill", 160, 190)] {
    found = day.timeline(id)
    expect found.storing[0].from == starts_filling and found.full[0].from == full
    expect spans(found.overflows) == [(full, 220)]
    expect found.overflows[0].total == (220 - full) * 100
  }

  expect day.timeline("mill").holds
    == [Spell { from: 130, until: 220, least: 0, most: 0, total: 0 }]
  expect spans(day.timeline("hill").holds) == [(160, 220)]
  expect day.timeline("works").holds.is_empty()
  expect day.timeline("island").is_normal()
}

test "a short stop upstream reaches the stations downstream as a lull and then a surge" {
  day = in_town([stop("hill", 100, 120)])
  for (id, peak) in [("mill", 200), ("works", 300)] {
    found = day.timeline(id)
    expect spans(found.lulls) == [(100, 120)] and spans(found.surges) == [(120, 140)]
    expect found.surges[0].most == peak and found.storing.is_empty()
  }
}

test "a stop that the station's own basin absorbs doesn't reach upstream" {
  day = in_town([stop("works", 100, 130)])
  expect day.timeline("works").storing[0].most == 9000
  expect day.timeline("mill").is_normal() and day.timeline("hill").is_normal()
}

test "a release is paced by a full basin downstream" {
  day = in_town([stop("mill", 0, 30), Outage { ..stop("works", 0, 200), pump_rate: 350 }])

  // From minute 30 works gains 150 a minute, so mill is empty by 60 and works never fills.
  expect day.timeline("mill").paced_releases.is_empty()

  tight = in_town([stop("works", 0, 60), Outage { ..stop("works", 0, 200), pump_rate: 350 }])
  expect spans(tight.timeline("mill").holds) == [(30, 60)]
  expect tight.timeline("mill").paced_releases[0].from == 60
  expect tight.timeline("mill").paced_releases[0].most == 250
}

test "an outage at a station that's gone changes nothing" {
  expect in_town([stop("gone", 0, 500)]).stations == in_town([]).stations
}

test "running in two parts is the same as running at once" (
  stations: [StationSketch; 5],
  sketches: List<OutageSketch>,
  pause: u8,
) {
  (net, outages, start) = (network_of(stations), outages_of(sketches), Snapshot { minute: 0 })
  in_parts = start.run(net, outages, pause).run(net, outages.reversed(), 400)
  expect in_parts.stations == start.run(net, outages, 400).stations
}

// The plain way: work out the conditions afresh in every minute, and skip none.
fn plain_step(net: Network, outages: [Outage], minute: Int, stored: [Size]) -> List<flow.Flow> {
  flow.step(List.filled_by(stored.size, at => {
    node = net.nodes[at]
    rates = outages
      .filter(outage => outage.station == node.id and outage.from <= minute < outage.until)
      .map(outage => outage.pump_rate)
    Basin {
      capacity: node.station.capacity,
      stored: stored[at],
      inflow: node.station.inflow[minute / 60 % 24],
      pump_limit: min(rates.min() else node.station.pump_rate, node.station.pump_rate),
      downstream: node.downstream,
    }
  }))
}

test "a timeline is normal just when the flows don't change, and has every liter that overflows" (
  stations: [StationSketch; 5],
  sketches: List<OutageSketch>,
) {
  (net, outages) = (network_of(stations), outages_of(sketches))
  found = Snapshot { minute: 0 }.run(net, outages, 400)

  var stored = List<Size>.filled(5, 0), is_changed = [false; 5], overflowed = [0; 5]
  for minute in 0..400 {
    usual = plain_step(net, [], minute, [0; 5])
    for at, actual in plain_step(net, outages, minute, stored) {
      stored[at] = actual.stored
      overflowed[at] += actual.overflowed
      if actual != usual[at] { is_changed[at] = true }
      if actual.overflowed > 0 {
        expect found.timeline(net.nodes[at].id).overflows_at(minute)
        expect outages.any(outage => outage.from <= minute < outage.until)
      }
    }
  }

  for at, node in net.nodes {
    expect found.stations.get(node.id)?.stored == stored[at]
    expect found.timeline(node.id).is_normal() == not is_changed[at]
    expect found.timeline(node.id).overflows.sum(spell => spell.total) == overflowed[at]
  }
}
