// A slow, plain forecast for tests to compare with. It keeps every minute by itself, and works out
// its conditions afresh. It shares only the order of the stations and `flow.step`, which is proved,
// with the real one. Keep it that way, or one slip would be in both.
import ./flow { Basin, Flow }
import ./forecast { Outage }
import ./minutes { Minute }
import ./network { Network, StationId }
import ./timeline { Spell, Timeline }

// One minute at one station. `usual` is the same minute on a day without outages.
pub data Reading { minute: Minute, capacity: Int, began_with: Int, flow: Flow, usual: Flow }

// What has happened before `minute`. A reading is left out if it's as usual.
pub data Diary {
  minute: Minute,
  levels: Map<StationId, Size> = Map(),
  readings: Map<StationId, List<Reading>> = Map(),
}

pub fn Diary.at(self, station: StationId) -> List<Reading> { @readings.get(station) else [] }

pub fn Diary.since(self, station: StationId, now: Minute) -> List<(Minute, Flow)> {
  @at(station)
    .filter(it => it.minute >= now and it.flow != it.usual)
    .map(it => (it.minute, it.flow))
}

// By id, each station that's held to less before `now` than it pumped in `earlier`, with the first
// such minute and the liters in all of them.
pub fn Diary.assumed_holds(self, earlier: Diary, now: Minute) -> List<(StationId, Minute, Int)> {
  @readings.keys().sorted().filter_map(station => {
    pumped = Map.of(earlier.at(station), it => (it.minute, it.flow.pumped))
    cuts = @at(station)
      .filter(it => it.minute < now and it.flow.is_held)
      .map(it => (it.minute, (pumped.get(it.minute) else it.usual.pumped) - it.flow.pumped))
      .filter(((_, liters)) => liters > 0)
    (from, _) = try cuts.first()
    some((station, from, cuts.sum(((_, liters)) => liters)))
  })
}

pub fn Diary.run(self, net: Network, outages: [Outage], until: Minute) -> Diary {
  empty = List<Size>.filled(net.nodes.size, 0)
  usual_hours = List.filled_by(24, hour => step(net, [], hour * 60, empty))
  expect usual_hours.all(flows => flows.all(flow => flow.stored == 0))

  var levels = net.nodes.map(node => @levels.get(node.id) else 0)
  var readings = net.nodes.map(node => @at(node.id))
  var minute = @minute
  while minute < until {
    // With nothing stored, each minute before the next outage is one of `usual_hours`.
    if levels == empty {
      next = outages.filter(it => it.until > minute).map(it => it.from).min() else until
      minute = max(minute, next)
      if minute >= until { break }
    }

    for at, flow in step(net, outages, minute, levels) {
      usual = usual_hours[minute / 60 % 24][at]
      if flow != usual or levels[at] > 0 {
        capacity = net.nodes[at].station.capacity
        readings[at].push(Reading { minute, capacity, began_with: levels[at], flow, usual })
      }

      levels[at] = flow.stored
    }

    minute += 1
  }

  var diary = Diary { minute: until }
  for at, node in net.nodes {
    diary.levels[node.id] = levels[at]
    diary.readings[node.id] = readings[at]
  }

  diary
}

fn step(net: Network, outages: [Outage], minute: Minute, levels: [Size]) -> List<Flow> {
  holding = outages.filter(it => it.hold_from is some(from) and from <= minute < it.until)
  flow.step(List.filled_by(levels.size, at => {
    (id, station) = (net.nodes[at].id, net.nodes[at].station)
    var pump_limit = station.pump_rate
    for outage in outages {
      if outage.from <= minute < outage.until and outage.station == id {
        pump_limit = min(pump_limit, outage.pump_rate)
      }
    }

    Basin {
      capacity: station.capacity,
      stored: levels[at],
      inflow: station.inflow[minute / 60 % station.inflow.size],
      pump_limit,
      downstream: net.nodes.find_where(node => station.pumps_to == node.id),
      keeps_room: holding.any(it => it.station == id or is_upstream(net, id, it.station)),
    }
  }))
}

pub fn is_upstream(net: Network, station: StationId, of: StationId) -> Bool {
  next = net.nodes.first_where(node => node.id == station)?.station.pumps_to else return false
  next == of or is_upstream(net, next, of)
}

pub fn Reading.is_hold(self) -> Bool {
  @flow.is_held and (@flow.pumped < @usual.pumped or @flow.pumped == 0)
}

pub fn Reading.is_surge(self) -> Bool { @flow.received > @usual.received }
pub fn Reading.is_overflow(self) -> Bool { @flow.overflowed > 0 }

pub fn Reading.is_full(self) -> Bool {
  @is_overflow() or (@began_with == @capacity and @flow.stored == @capacity)
}

// The periods that aren't over by `now`, as README.md describes them.
pub fn periods(readings: [Reading], now: Minute) -> Timeline {
  held = readings.filter(it => it.flow.is_held)
  lulls = readings.filter(it => it.flow.received < it.usual.received)
  Timeline {
    holds: spells(held.filter(it => it.is_hold()), now, it => it.pumped),
    paced_releases: spells(held.filter(it => not it.is_hold()), now, it => it.pumped),
    storing: fillings(readings).flat_map(filling => spells(filling, now, it => it.stored)),
    full: spells(readings.filter(it => it.is_full()), now, it => it.stored),
    overflows: spells(readings.filter(it => it.is_overflow()), now, it => it.overflowed),
    surges: spells(readings.filter(it => it.is_surge()), now, it => it.received),
    lulls: spells(lulls, now, it => it.received),
  }
}

// The minutes from each time that the basin was empty, until it's empty again.
fn fillings(readings: [Reading]) -> List<List<Reading>> {
  var found: List<List<Reading>> = [[]]
  for reading in readings.filter(it => it.began_with > 0 or it.flow.stored > 0) {
    if reading.began_with == 0 { found.push([]) }
    found[found.size - 1].push(reading)
  }

  found
}

fn spells(readings: [Reading], now: Minute, amount: fn(Flow) -> Int) -> List<Spell> {
  var found = List<Spell>(), first = 0
  for at, reading in readings {
    if readings.get(at + 1) is some(next) and next.minute == reading.minute + 1 { continue }
    amounts = readings[first..at + 1].map(it => amount(it.flow))
    found.push(Spell {
      from: readings[first].minute,
      until: reading.minute + 1,
      least: amounts.min() else panic("a spell has a minute"),
      most: amounts.max() else panic("a spell has a minute"),
      total: amounts.sum(),
    })

    first = at + 1
  }

  found.filter(spell => spell.until > now)
}
