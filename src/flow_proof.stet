// Why a step sends nobody what they have no room for, and holds nobody for nothing.
//
// Together, a basin's feeders are allowed all that they want or all that it offers, whichever is
// less. So each station has the sewage to use its allowance. One that's held fills the next basin,
// unless that offers less than its room, and such an offer still covers every urgent liter.
part of flow

spec fn feeds(basin: Basin, target: Int) -> Bool {
  basin.downstream is some(next) and next == target
}

// How much a basin can take from upstream, if it pumps what it's allowed to.
spec fn room(basin: Basin, allowance: Int) -> Int {
  max(basin.capacity + allowance - basin.stored - basin.inflow, 0)
}

// How much of that it lets its feeders have.
spec fn offer(basins: [Basin], demands: [Demand], allowed: [Size], at: Int) -> Int {
  basin = basins[at]
  if not basin.keeps_room { return room(basin, allowed[at]) }
  spare_pumping = allowed[at] - basin.stored - basin.inflow
  min(room(basin, allowed[at]), max(spare_pumping, urgent_of(at, basins, demands, at)))
}

// What the stations in `from..until` may pump to the one at `target`.
spec fn allowed_to(target: Int, basins: [Basin], allowed: [Size], from: Int, until: Int) -> Int {
  claim result >= 0
  decreases until

  if until <= from or until <= 0 or until > min(basins.size, allowed.size) { return 0 }
  last = until - 1
  allowed_to(target, basins, allowed, from, last)
    + if feeds(basins[last], target) { allowed[last] } else { 0 }
}

// What the first `count` stations would pump to the one at `target`.
spec fn wanted_of(target: Int, basins: [Basin], demands: [Demand], count: Int) -> Int {
  if count <= 0 or count > min(basins.size, demands.size) { return 0 }
  last = count - 1
  wanted_of(target, basins, demands, last)
    + if feeds(basins[last], target) { demands[last].wanted } else { 0 }
}

spec fn urgent_of(target: Int, basins: [Basin], demands: [Demand], count: Int) -> Int {
  if count <= 0 or count > min(basins.size, demands.size) { return 0 }
  last = count - 1
  urgent_of(target, basins, demands, last)
    + if feeds(basins[last], target) { demands[last].urgent } else { 0 }
}

spec fn is_waiting(
  waiting: Demand,
  target: Int,
  basins: [Basin],
  demands: [Demand],
  count: Int,
) -> Bool {
  waiting.wanted == wanted_of(target, basins, demands, count)
    and waiting.urgent == urgent_of(target, basins, demands, count)
}

spec fn is_demand(basins: [Basin], demands: [Demand], at: Int) -> Bool {
  (basin, demand) = (basins[at], demands[at])
  excess = basin.stored + basin.inflow + urgent_of(at, basins, demands, at) - basin.capacity
  0 <= demand.urgent <= demand.wanted
    and demand.wanted
      == min(basin.stored + basin.inflow + wanted_of(at, basins, demands, at), basin.pump_limit)
    and demand.urgent == min(max(excess, 0), demand.wanted)
}

// A station is allowed all that it wants, or its urgent liters, if the offer covers everyone's.
spec fn is_share(basins: [Basin], demands: [Demand], allowed: [Size], at: Int) -> Bool {
  (liters, demand) = (allowed[at], demands[at])
  next = basins[at].downstream else return liters == demand.wanted
  offered = offer(basins, demands, allowed, next)
  liters <= demand.wanted
    and (offered < wanted_of(next, basins, demands, next) or liters == demand.wanted)
    and (offered < urgent_of(next, basins, demands, next) or liters >= demand.urgent)
    and (offered > urgent_of(next, basins, demands, next) or liters <= demand.urgent)
}

// What's left goes as far, for those still waiting, as the whole offer did for all of the feeders.
spec fn Intake.goes_as_far(self, offered: Int, wanted: Int, urgent: Int) -> Bool {
  (offered < wanted or @room >= @waiting.wanted)
    and (offered < urgent or @room >= @waiting.urgent)
    and (offered > urgent or @room <= @waiting.urgent)
}

// What the stations that are still waiting will be given.
spec fn Intake.to_come(self) -> Int { min(@room, @waiting.wanted) }

// What's left at a station, if it and its feeders pump what they're allowed to.
spec fn left_at(basins: [Basin], allowed: [Size], at: Int) -> Int {
  basins[at].stored
    + basins[at].inflow
    + allowed_to(at, basins, allowed, 0, basins.size)
    - allowed[at]
}

spec fn fit_the_room(basins: [Basin], allowed: [Size]) -> Bool {
  allowed.size == basins.size and every at in 0..basins.size {
    allowed[at] <= basins[at].pump_limit
      and left_at(basins, allowed, at) >= 0
      and allowed_to(at, basins, allowed, 0, basins.size) <= room(basins[at], allowed[at])
      and is_held_for_a_reason(basins, allowed, at)
      and spares_kept_room(basins, allowed, at)
  }
}

spec fn is_held_for_a_reason(basins: [Basin], allowed: [Size], at: Int) -> Bool {
  left = left_at(basins, allowed, at)
  if left <= 0 or allowed[at] >= basins[at].pump_limit { return true }
  basins[at].downstream is some(next)
    and next < basins.size
    and (left_at(basins, allowed, next) >= basins[next].capacity
      or (basins[next].keeps_room and left <= basins[at].capacity))
}

spec fn spares_kept_room(basins: [Basin], allowed: [Size], at: Int) -> Bool {
  next = basins[at].downstream else return true
  next < basins.size
    and if basins[next].keeps_room {
      left_at(basins, allowed, next) == 0
        or allowed[at] == 0
        or left_at(basins, allowed, at) >= basins[at].capacity
    }
}

// The station and its feeders pumped just what they were allowed to.
spec fn follows(basins: [Basin], allowed: [Size], at: Int, flow: Flow) -> Bool {
  flow.pumped == allowed[at] and flow.received == allowed_to(at, basins, allowed, 0, basins.size)
}

proof fn later_demands_are_ignored(basins: [Basin], a: [Demand], b: [Demand], at: Int) {
  require a.size == b.size, 0 <= at <= a.size, every done in 0..at { a[done] == b[done] }
  claim every target: Int {
    every count in 0..=at {
      wanted_of(target, basins, a, count) == wanted_of(target, basins, b, count)
        and urgent_of(target, basins, a, count) == urgent_of(target, basins, b, count)
    }
  }
}

proof fn demands_add_up(basins: [Basin], demands: [Demand], count: Int) {
  require every demand in demands { 0 <= demand.urgent <= demand.wanted }
  claim every target: Int {
    0 <= urgent_of(target, basins, demands, count) <= wanted_of(target, basins, demands, count)
  }
}

proof fn one_more_is_allowed(basins: [Basin], a: [Size], b: [Size], at: Int) {
  require a.size == basins.size, b.size == basins.size, 0 <= at < basins.size
  require every later in at + 1..basins.size { a[later] == b[later] }
  claim every target: Int {
    every until in at + 1..=basins.size {
      allowed_to(target, basins, b, at, until)
        == allowed_to(target, basins, a, at + 1, until)
          + if feeds(basins[at], target) { b[at] } else { 0 }
    }
  }
}
