// One step of the flows. It lasts a minute.
//
// `allowances` decides how much each station may pump, and `move` does the pumping. The liters add
// up whatever the allowances are, so a change to who gives way can't lose any.
import ./network { Capacity, Rate }

part flow_proof

// A station as a step finds it. Each one in a list comes before the one that it pumps to.
pub data Basin {
  capacity: Capacity,
  stored: Size,
  inflow: Rate,
  pump_limit: Rate,
  downstream: Size?,
  keeps_room: Bool = false,  // An early hold is in force, here or further downstream.
}

// What a step did at one station, in liters.
pub data Flow {
  received: Int,  // from the stations upstream
  pumped: Int,
  stored: Int,  // at the end of the step
  overflowed: Int,
  is_held: Bool,  // It has sewage left that it would have pumped, if the next basin had taken it.
}

pub fn step(basins: [Basin]) -> List<Flow> {
  require runs_downstream(basins)
  claim result.size == basins.size
  claim every at in 0..basins.size { is_balanced(basins[at], result[at]) }
  claim every at in 0..basins.size { is_within_limits(basins[at], result[at]) }
  claim every at in 0..basins.size { result[at].received == pumped_to(at, basins, result) }

  // Nobody is sent what they have no room for, so only a station's own sewers overflow.
  claim every at in 0..basins.size { result[at].overflowed == 0 or result[at].received == 0 }

  // Nobody is held while there's room, unless the next basin keeps it and they don't overflow.
  claim every at in 0..basins.size { result[at].is_held == holds_back(basins[at], result[at]) }
  claim every at in 0..basins.size {
    if holds_back(basins[at], result[at]) {
      basins[at].downstream is some(next)
        and (result[next].stored == basins[next].capacity
          or (basins[next].keeps_room and result[at].overflowed == 0))
    }
  }

  // A basin that keeps its room ends the step empty, or takes sewage only from those that end it
  // full.
  claim every at in 0..basins.size {
    if basins[at].downstream is some(next) and basins[next].keeps_room {
      result[next].stored == 0 or result[at].pumped == 0 or result[at].stored == basins[at].capacity
    }
  }

  move(basins, allowances(basins))
}

fn runs_downstream(basins: [Basin]) -> Bool {
  every at in 0..basins.size {
    basins[at].downstream is none
      or (basins[at].downstream is some(next) and at < next < basins.size)
  }
}

spec fn is_balanced(basin: Basin, flow: Flow) -> Bool {
  basin.inflow + flow.received == flow.pumped + (flow.stored - basin.stored) + flow.overflowed
}

spec fn is_within_limits(basin: Basin, flow: Flow) -> Bool {
  0 <= flow.pumped <= basin.pump_limit
    and 0 <= flow.stored <= basin.capacity
    and flow.overflowed >= 0
    and (flow.overflowed == 0 or flow.stored == basin.capacity)
}

// It has sewage left, which its pump could have moved.
spec fn holds_back(basin: Basin, flow: Flow) -> Bool {
  flow.stored > 0 and flow.pumped < basin.pump_limit
}

// What the first stations, one for each of `flows`, pump to the one at `target`.
spec fn pumped_to(target: Int, basins: [Basin], flows: [Flow]) -> Int {
  last = flows.last() else return 0
  at = flows.size - 1
  is_feeder = basins.get(at) is some(basin) and basin.downstream is some(next) and next == target
  pumped_to(target, basins, flows[..at]) + if is_feeder { last.pumped } else { 0 }
}

fn move(basins: [Basin], allowed: [Size]) -> List<Flow> {
  proved require runs_downstream(basins)
  claim result.size == basins.size
  claim every at in 0..basins.size { is_balanced(basins[at], result[at]) }
  claim every at in 0..basins.size { is_within_limits(basins[at], result[at]) }
  claim every at in 0..basins.size { result[at].received == pumped_to(at, basins, result) }
  claim every at in 0..basins.size { result[at].is_held == holds_back(basins[at], result[at]) }

  claim if fit_the_room(basins, allowed) {
    every at in 0..basins.size { follows(basins, allowed, at, result[at]) }
  }

  var flows = List<Flow>(), received = List<Size>.filled(basins.size, 0)
  flows.reserve(basins.size)
  for at, basin in basins {
    invariant flows.size == at and received.size == basins.size
    invariant if fit_the_room(basins, allowed) {
      every target in 0..basins.size {
        received[target] == allowed_to(target, basins, allowed, 0, at)
      }
    }

    present = basin.stored + basin.inflow + received[at]
    pumped = min(min(allowed[at], basin.pump_limit), present)
    stored = min(present - pumped, basin.capacity)
    overflowed = present - pumped - stored
    flows.push(Flow {
      received: received[at],
      pumped,
      stored,
      overflowed,
      is_held: pumped < min(present, basin.pump_limit),
    })

    if basin.downstream is some(next) { received[next] += pumped }
  }

  flows
}

// What a station, or several together, would pump if the next basin had room. `urgent` is the part
// that has to go so that nothing overflows there or further upstream.
data Demand { wanted: Int = 0, urgent: Int = 0 }

// A basin's room for sewage from upstream, and the demand that still has to share it.
data Intake { room: Int = 0, waiting: Demand = Demand {} }

// Demand adds up going downstream, and then room is handed out going upstream. A station's own
// sewers can't be held, so they come before anything that's pumped to it.
fn allowances(basins: [Basin]) -> List<Size> {
  proved require runs_downstream(basins)
  claim fit_the_room(basins, result)

  var demands = List.filled(basins.size, Demand {}), intakes = List.filled(basins.size, Intake {})
  for at, basin in basins {
    invariant demands.size == basins.size and intakes.size == basins.size
    invariant every target in 0..basins.size {
      is_waiting(intakes[target].waiting, target, basins, demands, at)
    }

    invariant every done in 0..at { is_demand(basins, demands, done) }

    spec earlier = demands
    own = basin.stored + basin.inflow
    wanted = min(own + intakes[at].waiting.wanted, basin.pump_limit)
    urgent = (own + intakes[at].waiting.urgent - basin.capacity).clamp(0, wanted)
    demands[at] = Demand { wanted, urgent }
    proof later_demands_are_ignored(basins, earlier, demands, at)
    if basin.downstream is some(next) {
      intakes[next].waiting.wanted += wanted
      intakes[next].waiting.urgent += urgent
    }
  }

  var allowed = List<Size>.filled(basins.size, 0)
  for at, basin in reverse basins {
    invariant allowed.size == basins.size and intakes.size == basins.size
    invariant every target in 0..basins.size {
      is_waiting(intakes[target].waiting, target, basins, demands, at)
    }

    invariant every done in at..basins.size { is_share(basins, demands, allowed, done) }
    invariant every done in at..basins.size {
      intakes[done].room >= 0
        and intakes[done].to_come() + allowed_to(done, basins, allowed, at, basins.size)
          == min(offer(basins, demands, allowed, done), wanted_of(done, basins, demands, done))
    }

    invariant every done in at..basins.size {
      intakes[done].goes_as_far(
        offer(basins, demands, allowed, done),
        wanted_of(done, basins, demands, done),
        urgent_of(done, basins, demands, done),
      )
    }

    spec earlier = allowed
    proof demands_add_up(basins, demands, at)
    demand = demands[at]
    liters = if basin.downstream is some(next) {
      intakes[next].admit(demand)
    } else {
      demand.wanted
    }

    allowed[at] = liters
    spare_pumping = liters - basin.stored - basin.inflow
    var offered = max(basin.capacity + spare_pumping, 0)
    if basin.keeps_room {
      offered = min(offered, max(spare_pumping, intakes[at].waiting.urgent))
    }

    intakes[at].room = offered
    proof one_more_is_allowed(basins, earlier, allowed, at)
    prove allowed_to(at, basins, allowed, at, basins.size) == 0
  }

  allowed
}

// Returns one station's share of the room. Urgent liters go first, and each kind is shared in
// proportion. A share is taken from what's left, so rounding wastes no room.
fn Intake.admit(edit self, demand: Demand) -> Int {
  proved require @room >= 0 and 0 <= demand.urgent <= demand.wanted
  proved require 0 <= @waiting.urgent - demand.urgent <= @waiting.wanted - demand.wanted
  claim 0 <= result <= demand.wanted and @room == old @room - result and @room >= 0
  claim @waiting.wanted == old @waiting.wanted - demand.wanted
  claim @waiting.urgent == old @waiting.urgent - demand.urgent

  // Either there's room for everyone, or the stations that are still waiting can use all the rest.
  claim if old @room >= old @waiting.wanted {
    result == demand.wanted
  } else {
    @room <= @waiting.wanted
  }

  // The same goes for the urgent liters.
  claim if old @room >= old @waiting.urgent { result >= demand.urgent and @room >= @waiting.urgent }
  claim if old @room <= old @waiting.urgent { result <= demand.urgent and @room <= @waiting.urgent }

  share = if @room >= @waiting.wanted {
    demand.wanted
  } else if @room >= @waiting.urgent {
    spare = @room - @waiting.urgent
    demand.urgent + (demand.wanted - demand.urgent) * spare / (@waiting.wanted - @waiting.urgent)
  } else {
    demand.urgent * @room / @waiting.urgent
  }

  @room -= share
  @waiting.wanted -= demand.wanted
  @waiting.urgent -= demand.urgent
  share
}
