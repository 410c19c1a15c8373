// One step of the flows. It lasts a minute.
//
// `allowances` decides how much each station may pump, and `move` does the pumping. The liters add
// up whatever the allowances are, so a change to who gives way can't lose any.
import ./network { Capacity, Rate }

// A station as a step finds it. Each one in a list comes before the one that it pumps to.
pub data Basin {
  capacity: Capacity,
  stored: Size,
  inflow: Rate,
  pump_limit: Rate,
  downstream: Size?,
}

// What a step did at one station, in liters.
pub data Flow {
  received: Int,  // from the stations upstream
  pumped: Int,
  stored: Int,  // at the end of the step
  overflowed: Int,
  is_held: Bool,  // It would have pumped more, if the next basin had room.
}

pub fn step(basins: [Basin]) -> List<Flow> {
  require runs_downstream(basins)
  claim result.size == basins.size
  claim every at in 0..basins.size { is_balanced(basins[at], result[at]) }
  claim every at in 0..basins.size { is_within_limits(basins[at], result[at]) }
  claim every at in 0..basins.size { result[at].received == pumped_to(at, basins, result) }

  move(basins, allowances(basins))
}

fn runs_downstream(basins: [Basin]) -> Bool {
  every at in 0..basins.size {
    basins[at].downstream is none
      or (basins[at].downstream is some(next) and at < next < basins.size)
  }
}

spec fn is_balanced(basin: Basin, flow: Flow) -> Bool {
  basin.inflow + flow.received == flow.pumped + (flow.stored - basin.stored) + flow.overflowed
}

spec fn is_within_limits(basin: Basin, flow: Flow) -> Bool {
  0 <= flow.pumped <= basin.pump_limit
    and 0 <= flow.stored <= basin.capacity
    and flow.overflowed >= 0
    and (flow.overflowed == 0 or flow.stored == basin.capacity)
}

// What the first stations, one for each of `flows`, pump to the one at `target`.
spec fn pumped_to(target: Int, basins: [Basin], flows: [Flow]) -> Int {
  last = flows.last() else return 0
  at = flows.size - 1
  is_feeder = basins.get(at) is some(basin) and basin.downstream is some(next) and next == target
  pumped_to(target, basins, flows[..at]) + if is_feeder { last.pumped } else { 0 }
}

data Allowance { liters: Size, is_held: Bool }

fn move(basins: [Basin], allowed: [Allowance]) -> List<Flow> {
  proved require runs_downstream(basins)
  claim result.size == basins.size
  claim every at in 0..basins.size { is_balanced(basins[at], result[at]) }
  claim every at in 0..basins.size { is_within_limits(basins[at], result[at]) }
  claim every at in 0..basins.size { result[at].received == pumped_to(at, basins, result) }

  var flows = List<Flow>(), received = List<Size>.filled(basins.size, 0)
  flows.reserve(basins.size)
  for at, basin in basins {
    present = basin.stored + basin.inflow + received[at]
    pumped = min(min(allowed[at].liters, basin.pump_limit), present)
    stored = min(present - pumped, basin.capacity)
    overflowed = present - pumped - stored
    flows.push(Flow {
      received: received[at],
      pumped,
      stored,
      overflowed,
      is_held: allowed[at].is_held,
    })

    if basin.downstream is some(next) { received[next] += pumped }
  }

  flows
}

// What a station, or several together, would pump if the next basin had room. `urgent` is the part
// that has to go so that nothing overflows there or further upstream.
data Demand { wanted: Int = 0, urgent: Int = 0 }

// A basin's room for sewage from upstream, and the demand that still has to share it.
data Intake { room: Int = 0, waiting: Demand = Demand {} }

// Demand adds up going downstream, and then room is handed out going upstream. A station's own
// sewers can't be held, so they come before anything that's pumped to it.
fn allowances(basins: [Basin]) -> List<Allowance> {
  var demands = List.filled(basins.size, Demand {}), intakes = List.filled(basins.size, Intake {})
  for at, basin in basins {
    own = basin.stored + basin.inflow
    wanted = min(own + intakes[at].waiting.wanted, basin.pump_limit)
    urgent = (own + intakes[at].waiting.urgent - basin.capacity).clamp(0, wanted)
    demands[at] = Demand { wanted, urgent }
    if basin.downstream is some(next) {
      intakes[next].waiting.wanted += wanted
      intakes[next].waiting.urgent += urgent
    }
  }

  var allowed = List.filled(basins.size, Allowance { liters: 0, is_held: false })
  for at, basin in reverse basins {
    demand = demands[at]
    liters = if basin.downstream is some(next) {
      intakes[next].admit(demand)
    } else {
      demand.wanted
    }

    allowed[at] = Allowance { liters, is_held: liters < demand.wanted }
    intakes[at].room = max(basin.capacity + liters - basin.stored - basin.inflow, 0)
  }

  allowed
}

// Returns one station's share of the room. Urgent liters go first, and each kind is shared in
// proportion. A share is taken from what's left, so rounding wastes no room.
fn Intake.admit(edit self, demand: Demand) -> Int {
  share = if @room >= @waiting.wanted {
    demand.wanted
  } else if @room >= @waiting.urgent {
    spare = @room - @waiting.urgent
    demand.urgent + (demand.wanted - demand.urgent) * spare / (@waiting.wanted - @waiting.urgent)
  } else {
    demand.urgent * @room / @waiting.urgent
  }

  @room -= share
  @waiting.wanted -= demand.wanted
  @waiting.urgent -= demand.urgent
  share
}
