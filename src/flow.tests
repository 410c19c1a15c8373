fn basin(stored: Size, inflow: Rate, pump_limit: Rate, downstream: Size?) -> Basin {
  Basin { capacity: 100, stored, inflow, pump_limit, downstream }
}

test "a station is held only once the next basin fills" {
  for (stored, pumped) in [(80, 10), (85, 10), (90, 5), (95, 0)] {
    flows = step([basin(0, 10, 50, 1), basin(stored, 5, 0, none)])
    expect flows[0].pumped == pumped and flows[0].is_held == (pumped < 10)
    expect flows[1].overflowed == 0
  }
}

test "a full basin's own sewers overflow" {
  flows = step([basin(0, 10, 50, 1), basin(100, 5, 2, none)])
  expect flows[1] == Flow { received: 0, pumped: 2, stored: 100, overflowed: 3, is_held: false }
}

test "two stations share room in proportion" {
  flows = step([basin(0, 10, 50, 2), basin(0, 30, 50, 2), basin(100, 0, 20, none)])
  expect flows.map(flow => flow.pumped) == [5, 15, 20]
}

test "a station that would overflow goes first" {
  flows = step([basin(100, 10, 50, 2), basin(0, 30, 50, 2), basin(100, 0, 10, none)])
  expect flows.map(flow => flow.pumped) == [10, 0, 10]
}

test "stations that would all overflow share the loss" {
  flows = step([basin(100, 10, 50, 2), basin(100, 30, 50, 2), basin(100, 0, 20, none)])
  expect flows.map(flow => flow.overflowed) == [5, 15, 0]
}

test "the largest numbers fit" {
  huge = Basin {
    capacity: network.max_capacity,
    stored: network.max_capacity,
    inflow: network.max_rate / 2,
    pump_limit: network.max_rate,
    downstream: 2,
  }

  flows = step([huge, huge, Basin { ..huge, downstream: none }])
  expect flows.map(flow => flow.pumped) == [2_500_000, 2_500_000, 10_000_000]
}

// Small numbers, so that basins are often full or empty.
type Few = Int where 0 <= it <= 9
data Sketch { capacity: Few, room: Few, inflow: Few, pump_limit: Few, skip: Few }

fn basins_of(sketches: [Sketch]) -> List<Basin> {
  List.filled_by(sketches.size, at => {
    sketch = sketches[at]
    next = at + 1 + sketch.skip % 3
    Basin {
      capacity: sketch.capacity + 1,
      stored: max(sketch.capacity + 1 - sketch.room, 0),
      inflow: sketch.inflow,
      pump_limit: sketch.pump_limit * 2,
      downstream: if next < sketches.size { next } else { none },
    }
  })
}

test "what enters the network leaves it, is stored or overflows" (sketches: List<Sketch>) {
  basins = basins_of(sketches)
  var unaccounted = basins.sum(each => each.stored + each.inflow)
  for at, flow in step(basins) {
    unaccounted -= flow.stored + flow.overflowed
    if basins[at].downstream is none { unaccounted -= flow.pumped }
  }

  expect unaccounted == 0
}

test "nobody is sent what they have no room for, or held for nothing" (sketches: List<Sketch>) {
  basins = basins_of(sketches)
  flows = step(basins)
  for at, flow in flows {
    if flow.overflowed > 0 { expect flow.received == 0 }
    if flow.stored > 0 and flow.pumped < basins[at].pump_limit { expect flow.is_held }
    if flow.is_held {
      next = basins[at].downstream else panic("an outlet was held")
      expect flows[next].stored == basins[next].capacity
    }
  }
}

test "a held station doesn't overflow for a neighbor that has room" (sketches: List<Sketch>) {
  basins = basins_of(sketches)
  flows = step(basins)
  for at, flow in flows {
    if flow.overflowed == 0 or flow.pumped == basins[at].pump_limit { continue }
    for other, neighbor in flows {
      if basins[other].downstream == basins[at].downstream and neighbor.pumped > 0 {
        expect neighbor.stored == basins[other].capacity
      }
    }
  }
}
