fn station(id: StationId, inflow: Rate, pumps_to: StationId?) -> (StationId, Station) {
  (id, Station { capacity: 1000, pump_rate: 100, inflow: [inflow], pumps_to })
}

test "stations are put upstream first, and their flows add up" {
  nodes = Network([
    station("mill", 20, "works"),
    station("works", 30, none),
    station("quay", 5, "works"),
    station("hill", 10, "mill"),
  ]).nodes
  expect nodes.map(node => node.id) == ["hill", "mill", "quay", "works"]
  expect nodes.map(node => node.downstream) == [some(1), some(3), some(3), none]
  expect nodes.map(node => node.normal_flow[23]) == [10, 30, 5, 65]
}

test "an id is used once, and a link has to lead somewhere" {
  expect Network([station("a", 1, none), station("a", 1, none)]) fails InvalidNetwork {
    flaw: :duplicate_id,
    at: 1,
  }

  expect Network([station("a", 1, "b")]) fails InvalidNetwork { flaw: :unknown_downstream, at: 0 }
}

test "sewage can't go in a circle" {
  expect Network([station("a", 1, "a")]) fails InvalidNetwork { flaw: :in_a_loop, at: 0 }
  expect Network([station("a", 1, "b"), station("b", 1, "b")]) fails InvalidNetwork {
    flaw: :in_a_loop,
    at: 1,
  }
}

test "a pump has to be faster than its busiest hour" {
  var hill = station("hill", 0, "works")
  hill.1.inflow = List.filled_by(24, hour => if hour == 7 { 60 } else { 1 })
  expect Network([station("works", 39, none), hill]).nodes[1].normal_flow[7] == 99
  expect Network([station("works", 40, none), hill]) fails InvalidNetwork {
    flaw: :pump_too_slow,
    at: 0,
  }
}

test "a network has a limited size" {
  stations = List.filled_by(max_stations + 1, n => station("s{n}", 1, none))
  expect Network(stations[..max_stations]).nodes.size == max_stations
  expect Network(stations) fails InvalidNetwork { flaw: :too_many_stations, .. }
}
