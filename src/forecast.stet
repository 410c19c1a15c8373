// Steps the flows forward under a set of outages.
import ./flow { Basin, Flow }
import ./minutes { Minute }
import ./network { Network, Rate, StationId }
import ./timeline { Timeline }

// A period of reduced pumping, which doesn't include `until`.
pub data Outage {
  station: StationId,
  from: Minute,
  until: Minute,
  pump_rate: Rate,
  // An early hold starts within the period. From then until its end, the station and all those
  // upstream of it keep their room.
  hold_from: Minute? = none,
}

pub spec fn Outage.holds_at(self, minute: Minute) -> Bool {
  @hold_from is some(start) and max(@from, start) <= minute < @until
}

pub spec fn Outage.covers(self, minute: Minute) -> Bool { @from <= minute < @until }

pub spec fn Outage.covers_its_hold(self) -> Bool {
  if @hold_from is some(start) { @covers(start) }
}

// A station's basin at some minute, and what has happened there so far.
pub data Progress { stored: Size = 0, timeline: Timeline = Timeline {} }

// The network as a minute begins. A station that isn't listed has been running normally.
pub data Snapshot {
  minute: Minute,
  stations: Map<StationId, Progress> = Map(),
  work: Int = 0,  // about how many times a station or an outage was looked at to get here
}

pub fn Snapshot.timeline(self, station: StationId) -> Timeline {
  @stations.get(station)?.timeline else Timeline {}
}

// Returns the network as it is at `until`. Running in two parts gives the same stations as running
// at once. An outage at a station that has left the network has no effect.
pub fn Snapshot.run(take self, network: Network, outages: [Outage], until: Minute) -> Snapshot {
  nodes = network.nodes
  placed = place(network, outages)

  var run = Run.new(network, self)
  while run.minute < until {
    next_edge = run.set_conditions(network, placed, until)
    if run.is_at_rest(network) {
      run.minute = next_edge
    } else {
      run.step_until(network, min(next_edge, minutes.next_hour(run.minute)))
    }
  }

  var stations = Map<StationId, Progress>()
  for at, node in nodes {
    timeline = replace(edit run.timelines[at], Timeline {})
    stations[node.id] = Progress { stored: run.basins[at].stored, timeline }
  }

  Snapshot { minute: run.minute, stations, work: run.work }
}

// One post's outage, as it was and as it is. A new post had none, and a withdrawn one has none.
pub data Change { was: Outage?, new: Outage? }

pub fn Change.station(self) -> StationId? { (@was else @new)?.station }

// Returns a minute before which the change makes no difference, or none if there's no post.
pub fn Change.start(self) -> Minute? {
  claim if @was is some(was) and @new is some(new) {
    result is some(start) and every minute: Minute {
      if minute < start {
        was.covers(minute) == new.covers(minute) and was.holds_at(minute) == new.holds_at(minute)
      }
    }
  }

  (some(was), some(new)) = (@was, @new) else return (@was else @new)?.from
  if was.from != new.from { return min(was.from, new.from) }

  end = min(was.until, new.until)
  if was.hold_from == new.hold_from { return end }
  min(end, min(was.hold_from else end, new.hold_from else end))
}

// Returns those of `suspects` whose flows the change alters in some minute of `from..until`, given
// the other outages.
pub fn Snapshot.changed_by(
  self,
  change: Change,
  network: Network,
  others: [Outage],
  suspects: [StationId],
  from: Minute,
  until: Minute,
) -> Set<StationId> {
  // An outage can't reach a station whose sewage leaves by another outlet.
  outlet = network.outlet(change.station() else return Set())
  watched =
    suspects.filter(id => network.outlet(id) == outlet).filter_map(id => network.position(id))

  var same = copy watched
  @run_both_ways(change, network, others, until, (_, end, before, after) => {
    if end > from { same.retain(at => before[at] == after[at]) }
    not same.is_empty()
  })

  Set.of(watched.filter(at => not same.has(at)).map(at => network.nodes[at].id))
}

// A change counts on the station having been held to `liters` less than was forecast, in minutes
// that are already over. `from` is the first of those.
pub data AssumedHold { station: StationId, from: Minute, liters: Int }

// Returns them by id, given the other outages.
pub fn Snapshot.holds_assumed_by(
  self,
  change: Change,
  network: Network,
  others: [Outage],
  now: Minute,
) -> List<AssumedHold> {
  var found = Map<Int, AssumedHold>()
  @run_both_ways(change, network, others, now, (from, until, before, after) => {
    for at, node in network.nodes {
      if after[at].is_held and after[at].pumped < before[at].pumped {
        edit hold =
          found.get_or_insert_by(at, () => AssumedHold { station: node.id, from, liters: 0 })
        hold.liters += (before[at].pumped - after[at].pumped) * (until - from)
      }
    }

    true
  })

  found.values().sorted_by(hold => hold.station[..])
}

// Runs without and with the change side by side, up to `until`, for as long as they may differ.
// `compare` is given the start and end of each run of like minutes, and such a minute's flows
// before and after the change. It returns whether to go on.
fn Snapshot.run_both_ways(
  self,
  change: Change,
  network: Network,
  others: [Outage],
  until: Minute,
  compare: fn(Minute, Minute, [Flow], [Flow]) -> Bool,
) {
  if @minute >= until { return }
  change_ends = [change.was, change.new].filter_map(it => it?.until).max() else return
  var before = place(network, others), after = place(network, others)
  if change.was is some(outage) { before += place(network, [outage]) }
  if change.new is some(outage) { after += place(network, [outage]) }

  var one = Run.new(network, self), other = Run.new(network, self)
  while one.minute < until {
    next_edge =
      min(one.set_conditions(network, before, until), other.set_conditions(network, after, until))
    if one.minute >= change_ends and one.basins == other.basins { return }

    if one.is_at_rest(network) and other.is_at_rest(network) {
      one.minute = next_edge
    } else {
      end = min(next_edge, minutes.next_hour(one.minute))
      if not one.step_beside(edit other, end, compare) { return }
    }

    other.minute = one.minute
  }
}

// Pairs each outage with its station's position.
fn place(network: Network, outages: [Outage]) -> List<(Int, Outage)> {
  nodes = network.nodes
  positions = Map.of_pairs(List.filled_by(nodes.size, at => (nodes[at].id, at)))
  outages.filter_map(outage => (try positions.get(outage.station), outage))
}

// The lists are in the order of the network's nodes.
type Run { minute: Minute, basins: List<Basin>, timelines: List<Timeline>, work: Int }

fn Run.new(network: Network, take start: Snapshot) -> Run {
  basins = network.nodes.map(node => Basin {
    capacity: node.station.capacity,
    stored: start.stations.get(node.id)?.stored else 0,
    inflow: 0,
    pump_limit: 0,
    downstream: node.downstream,
  })

  // These are moved and not copied, since a search for causes resumes a run many times.
  timelines = network.nodes.map(node => {
    progress = start.stations.swap_remove(node.id) else Progress {}
    take progress.timeline
  })

  Run { minute: start.minute, basins, timelines, work: start.work }
}

// Sets each basin's inflow and pump limit for this minute, and whether it keeps its room. Where
// outages overlap, the lowest rate applies. Returns the next minute at which one or its early hold
// starts or ends, or `until` if that's sooner.
fn Run.set_conditions(
  edit self,
  network: Network,
  outages: [(Int, Outage)],
  until: Minute,
) -> Minute {
  require @basins.size == network.nodes.size
  claim @basins.size == network.nodes.size
  claim result <= until and (result > @minute or until <= @minute)
  claim every at in 0..network.nodes.size {
    @basins[at].stored == (old @basins)[at].stored
      and @basins[at].pump_limit <= network.nodes[at].station.pump_rate
  }

  // Until then, no pump may do more than its outages allow.
  claim every (at, outage) in outages {
    every minute in @minute..result {
      if outage.from <= minute < outage.until {
        @basins.get(at) is some(basin) and basin.pump_limit <= outage.pump_rate
      }
    }
  }

  // Nor is one slowed unless an outage covers all of that time.
  claim every at in 0..network.nodes.size {
    @basins[at].pump_limit == network.nodes[at].station.pump_rate
      or any (position, outage) in outages {
        position == at
          and outage.pump_rate == @basins[at].pump_limit
          and outage.from <= @minute
          and result <= outage.until
      }
  }

  // No early hold starts or ends in that time. A basin keeps its room just if one is in force at
  // its station, or the next basin keeps its own.
  claim every (_, outage) in outages {
    every minute in @minute..result { outage.holds_at(minute) == outage.holds_at(@minute) }
  }

  claim every at in 0..@basins.size { follows_holds(@basins, at, outages, @minute) }

  hour = minutes.hour_of_day(@minute)
  for at, node in network.nodes {
    @basins[at].inflow = node.station.inflow_in(hour)
    @basins[at].pump_limit = node.station.pump_rate
    @basins[at].keeps_room = false
  }

  var next_edge = until
  for (at, outage) in outages {
    if @minute < outage.from {
      next_edge = min(next_edge, outage.from)
    } else if @minute < outage.until {
      next_edge = min(next_edge, outage.until)
      @basins[at].pump_limit = min(@basins[at].pump_limit, outage.pump_rate)

      hold_from = outage.hold_from else continue
      if @minute < hold_from {
        next_edge = min(next_edge, hold_from)
      } else {
        @basins[at].keeps_room = true
      }
    }
  }

  for at in reverse 0..@basins.size {
    invariant every n in 0..at { @basins[n].keeps_room == has_hold(n, outages, @minute) }

    // A hold spreads upstream in one pass, since the basin that each one pumps to is already done.
    invariant every n in at..@basins.size { follows_holds(@basins, n, outages, @minute) }

    next = @basins[at].downstream else continue
    if @basins[next].keeps_room { @basins[at].keeps_room = true }
  }

  @work += @basins.size + outages.size
  next_edge
}

spec fn has_hold(at: Int, outages: [(Int, Outage)], minute: Minute) -> Bool {
  any (position, outage) in outages { position == at and outage.holds_at(minute) }
}

// This says nothing of a basin that's out of order, which `flow.step` refuses.
spec fn follows_holds(basins: [Basin], at: Int, outages: [(Int, Outage)], minute: Minute) -> Bool {
  is_own = has_hold(at, outages, minute)
  next = basins[at].downstream else return basins[at].keeps_room == is_own
  if at < next < basins.size { basins[at].keeps_room == (is_own or basins[next].keeps_room) }
}

// Every pump is faster than its busiest hour, so from here the flows are normal until an outage.
fn Run.is_at_rest(self, network: Network) -> Bool {
  every at in 0..@basins.size {
    @basins[at].stored == 0 and @basins[at].pump_limit == network.nodes[at].station.pump_rate
  }
}

// If no level has moved, each later step would be the same as this one.
fn Run.is_steady(self, flows: [Flow]) -> Bool {
  every at in 0..flows.size { flows[at].stored == @basins[at].stored }
}

// The conditions have to hold until `until`.
fn Run.step_until(edit self, network: Network, until: Minute) {
  hour = minutes.hour_of_day(@minute)
  while @minute < until {
    flows = flow.step(@basins)
    end = if @is_steady(flows) { until } else { @minute + 1 }
    for at, node in network.nodes {
      @timelines[at].record(@minute, end, @basins[at], flows[at], node.normal_flow[hour])
      @basins[at].stored = flows[at].stored
    }

    @minute = end
    @work += flows.size
  }
}

// Steps two runs without recording them, and returns false as soon as `compare` does. The
// conditions have to hold until `until`.
fn Run.step_beside(
  edit self,
  edit other: Run,
  until: Minute,
  compare: fn(Minute, Minute, [Flow], [Flow]) -> Bool,
) -> Bool {
  while @minute < until {
    (flows, other_flows) = (flow.step(@basins), flow.step(other.basins))
    end = if @is_steady(flows) and other.is_steady(other_flows) { until } else { @minute + 1 }
    if not compare(@minute, end, flows, other_flows) { return false }

    @minute = end
    for at in 0..flows.size {
      @basins[at].stored = flows[at].stored
      other.basins[at].stored = other_flows[at].stored
    }
  }

  true
}
