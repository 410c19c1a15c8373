fn basin(stored: Size, inflow: Rate, pump_limit: Rate, downstream: Size?) -> Basin {
  Basin { capacity: 100, stored, inflow, pump_limit, downstream }
}

test "a station is held only once the next basin fills" {
  for (stored, pumped) in [(80, 10), (85, 10), (90, 5), (95, 0)] {
    flows = step([basin(0, 10, 50, 1), basin(stored, 5, 0, none)])
    expect flows[0].pumped == pumped and flows[0].is_held == (pumped < 10)
    expect flows[1].overflowed == 0
  }
}

test "a full basin's own sewers overflow" {
  flows = step([basin(0, 10, 50, 1), basin(100, 5, 2, none)])
  expect flows[1] == Flow { received: 0, pumped: 2, stored: 100, overflowed: 3, is_held: false }
}

test "two stations share room in proportion" {
  flows = step([basin(0, 10, 50, 2), basin(0, 30, 50, 2), basin(100, 0, 20, none)])
  expect flows.map(flow => flow.pumped) == [5, 15, 20]
}

test "a station that would overflow goes first" {
  flows = step([basin(100, 10, 50, 2), basin(0, 30, 50, 2), basin(100, 0, 10, none)])
  expect flows.map(flow => flow.pumped) == [10, 0, 10]
}

test "stations that would all overflow share the loss" {
  flows = step([basin(100, 10, 50, 2), basin(100, 30, 50, 2), basin(100, 0, 20, none)])
  expect flows.map(flow => flow.overflowed) == [5, 15, 0]
}

fn keeping_room(basins: [Basin]) -> List<Basin> {
  basins.map(it => Basin { ..it, keeps_room: true })
}

test "a basin that keeps its room takes what it can pump on, or else what would overflow" {
  for (upstream, stored, pumped) in [(0, 0, 7), (0, 4, 3), (0, 50, 0), (96, 4, 6), (100, 50, 10)] {
    flows = step(keeping_room([basin(upstream, 10, 50, 1), basin(stored, 5, 12, none)]))
    expect flows[0].pumped == pumped and flows[0].is_held and flows[0].overflowed == 0
  }
}

test "a station that passes on all that it's sent isn't held" {
  flows = step(keeping_room([basin(0, 10, 50, 1), basin(0, 10, 50, 2), basin(0, 5, 18, none)]))
  expect flows.map(flow => (flow.pumped, flow.is_held)) == [(3, true), (13, false), (18, false)]
}

test "the largest numbers fit" {
  huge = Basin {
    capacity: network.max_capacity,
    stored: network.max_capacity,
    inflow: network.max_rate / 2,
    pump_limit: network.max_rate,
    downstream: 2,
  }

  flows = step([huge, huge, Basin { ..huge, downstream: none }])
  expect flows.map(flow => flow.pumped) == [2_500_000, 2_500_000, 10_000_000]
}

// Small numbers, so that basins are often full or empty.
type Few = Int where 0 <= it <= 9
data Sketch { capacity: Few, room: Few, inflow: Few, pump_limit: Few, skip: Few, hold: Few }

fn basins_of(sketches: [Sketch]) -> List<Basin> {
  List.filled_by(sketches.size, at => {
    sketch = sketches[at]
    next = at + 1 + sketch.skip % 3
    Basin {
      capacity: sketch.capacity + 1,
      stored: max(sketch.capacity + 1 - sketch.room, 0),
      inflow: sketch.inflow,
      pump_limit: sketch.pump_limit * 2,
      downstream: if next < sketches.size { next } else { none },
      keeps_room: sketch.hold >= 6,
    }
  })
}

test "what enters the network leaves it, is stored or overflows" (sketches: List<Sketch>) {
  basins = basins_of(sketches)
  var unaccounted = basins.sum(each => each.stored + each.inflow)
  for at, flow in step(basins) {
    unaccounted -= flow.stored + flow.overflowed
    if basins[at].downstream is none { unaccounted -= flow.pumped }
  }

  expect unaccounted == 0
}

test "nobody is sent what they have no room for, or held for nothing" (sketches: List<Sketch>) {
  basins = basins_of(sketches)
  flows = step(basins)
  for at, flow in flows {
    if flow.overflowed > 0 { expect flow.received == 0 }
    if flow.stored > 0 and flow.pumped < basins[at].pump_limit { expect flow.is_held }
    if flow.is_held {
      next = basins[at].downstream else panic("an outlet was held")
      expect flows[next].stored == basins[next].capacity
        or (basins[next].keeps_room and flow.overflowed == 0)
    }
  }
}

test "a held station doesn't overflow for a neighbor that has room" (sketches: List<Sketch>) {
  basins = basins_of(sketches)
  flows = step(basins)
  for at, flow in flows {
    if flow.overflowed == 0 or flow.pumped == basins[at].pump_limit { continue }
    for other, neighbor in flows {
      if basins[other].downstream == basins[at].downstream and neighbor.pumped > 0 {
        expect neighbor.stored == basins[other].capacity
      }
    }
  }
}

// What a station's feeders would send if it took everything, and they each kept `kept` liters back.
fn sent_to(basins: [Basin], target: Int, kept: fn(Basin) -> Int) -> Int {
  var received = List.filled(basins.size, 0)
  for at, it in basins {
    beyond = it.stored + it.inflow + received[at] - kept(it)
    received[it.downstream else continue] += beyond.clamp(0, it.pump_limit)
  }

  received[target]
}

test "a basin that keeps its room takes just what an early hold allows" (sketches: List<Sketch>) {
  basins = basins_of(sketches)
  for at, flow in step(basins) {
    if not basins[at].keeps_room { continue }
    passed_on = flow.pumped - basins[at].inflow - basins[at].stored
    (wanted, urgent) = (sent_to(basins, at, _ => 0), sent_to(basins, at, it => it.capacity))
    expect flow.received
      == [max(passed_on, urgent), max(basins[at].capacity + passed_on, 0), wanted].min()
  }
}
