// The stations, and which pumps into which.

pub const max_stations = 200
pub const max_rate = 10_000_000         // liters a minute
pub const max_capacity = 1_000_000_000  // liters
pub const hours_per_day = 24

const id_characters = ascii_set("abcdefghijklmnopqrstuvwxyz0123456789-_")

pub type StationId = Text
  where 1 <= it.size <= 40 and it.bytes.all(byte => id_characters.has(byte)),
    "must be 1 to 40 of a-z, 0-9, - and _"

// Liters a minute. A step lasts a minute, so it's also the liters in one step.
pub type Rate = Int where 0 <= it <= max_rate
pub type Capacity = Int where 1 <= it <= max_capacity

pub type DailyInflow = List<Rate>
  where it.size == 1 or it.size == hours_per_day, "must have one rate, or one for each of 24 hours"

// A station as the planner records it.
pub data Station {
  capacity: Capacity,
  pump_rate: Rate,
  inflow: DailyInflow,   // from its own sewers, and not from other stations
  pumps_to: StationId?,  // none if its sewage leaves the network
}

// A station, with what follows from its place in the network.
pub data Node {
  id: StationId,
  station: Station,
  downstream: Size?,        // the position of the station that it pumps to
  normal_flow: List<Rate>,  // what it pumps in each hour of a day without outages
}

// Each station comes before the one that it pumps to.
pub type Network { pub readonly nodes: List<Node> }

pub type Flaw = too_many_stations | duplicate_id | unknown_downstream | in_a_loop | pump_too_slow
pub data InvalidNetwork { flaw: Flaw, at: Size }  // `at` is a position in the list that was given.

pub fn Station.inflow_in(self, hour: Int) -> Rate {
  if @inflow.size == 1 { @inflow[0] } else { @inflow[hour] }
}

// The order in which the stations are given makes no difference.
pub fn Network.new(stations: [(StationId, Station)]) -> Network {
  if stations.size > max_stations {
    fail InvalidNetwork { flaw: :too_many_stations, at: max_stations }
  }

  links = find_links(stations)
  depths = List.filled_by(stations.size, at => depth(links, at))
  order = List.filled_by(stations.size, at => at).sorted_by(at => (-depths[at], stations[at].0[..]))

  var nodes = List<Node>()
  var received = List.filled(stations.size, List.filled(hours_per_day, 0))
  for at in order {
    (id, station) = stations[at]
    var normal_flow = List<Rate>()
    for hour in 0..hours_per_day {
      flow = station.inflow_in(hour) + received[at][hour]

      // A pump with nothing to spare could never empty its basin after an outage.
      if flow >= station.pump_rate { fail InvalidNetwork { flaw: :pump_too_slow, at } }
      normal_flow.push(flow)
      if links[at] is some(next) { received[next][hour] += flow }
    }

    downstream = if links[at] is some(next) { order.find(next) } else { none }
    nodes.push(Node { id, station, downstream, normal_flow })
  }

  Network { nodes }
}

pub fn Network.position(self, id: StationId) -> Int? { @nodes.find_where(node => node.id == id) }

// Returns the position of the last station that this one's sewage passes through.
pub fn Network.outlet(self, id: StationId) -> Int? {
  var at = try @position(id)
  while @nodes[at].downstream is some(next) { at = next }

  at
}

// Returns the stations whose sewage leaves by the same outlet as this one's.
pub fn Network.connected_to(self, id: StationId) -> List<(StationId, Station)> {
  outlet = @outlet(id)
  @nodes.filter(node => @outlet(node.id) == outlet).map(node => (node.id, node.station))
}

// Returns, for each station, the position of the one that it pumps to.
fn find_links(stations: [(StationId, Station)]) -> List<Size?> {
  var positions = Map<Text, Size>()
  for at, (id, _) in stations {
    if positions.has(id) { fail InvalidNetwork { flaw: :duplicate_id, at } }
    positions[id] = at
  }

  var links = List<Size?>()
  for at, (_, station) in stations {
    if station.pumps_to is some(id) {
      next = positions.get(id) else fail InvalidNetwork { flaw: :unknown_downstream, at }
      links.push(next)
    } else {
      links.push(none)
    }
  }

  links
}

// Returns how many more stations a station's sewage passes through.
fn depth(links: [Size?], start: Size) -> Int {
  var at = start
  for passed in 0..links.size { at = links[at] else return passed }

  fail InvalidNetwork { flaw: :in_a_loop, at }
}
