// Networks and outages that several modules' tests share.
import ./forecast { Outage }
import ./minutes { Minute }
import ./network { Network, Station, StationId }

// Hill pumps to mill, and mill to works. Island is by itself.
pub fn town() -> Network {
  Network([
    ("hill", Station { capacity: 3000, pump_rate: 200, inflow: [100], pumps_to: "mill" }),
    ("mill", Station { capacity: 6000, pump_rate: 400, inflow: [100], pumps_to: "works" }),
    ("works", Station { capacity: 9000, pump_rate: 600, inflow: [100], pumps_to: none }),
    ("island", Station { capacity: 500, pump_rate: 50, inflow: [10], pumps_to: none }),
  ])
}

pub fn stop(station: StationId, from: Minute, until: Minute) -> Outage {
  Outage { station, from, until, pump_rate: 0 }
}

pub type Few = Int where 0 <= it <= 9
pub data StationSketch { capacity: Few, even_hours: Few, odd_hours: Few, spare: Few, skip: Few }
pub data OutageSketch { station: Few, from: Few, length: Few, pump_rate: Few, hold: Few }

// Half of the choices are no early hold, and the others start it within `from..until`.
pub fn hold_within(from: Minute, until: Minute, choice: Few) -> Minute? {
  if choice < 5 { none } else { from + (until - from) * (choice - 5) / 5 }
}

// Makes a network that works, with branches and more than one outlet.
pub fn network_of(sketches: [StationSketch; 5]) -> Network {
  var stations = List<(StationId, Station)>(), busiest = [0; 8]
  for at, sketch in sketches {
    next = at + 1 + sketch.skip % 3
    busiest[at] += max(sketch.even_hours, sketch.odd_hours)
    busiest[next] += busiest[at]
    station = Station {
      capacity: 1 + sketch.capacity * 23,
      pump_rate: busiest[at] + 1 + sketch.spare,
      inflow: List.filled_by(24, hour => if hour % 2 == 0 {
        sketch.even_hours
      } else {
        sketch.odd_hours
      }),
      pumps_to: if next < sketches.size { "s{next}" } else { none },
    }

    stations.push(("s{at}", station))
  }

  Network(stations)
}

// These all end by minute 300.
pub fn outages_of(sketches: [OutageSketch]) -> List<Outage> {
  sketches.first_items(6).map(sketch => {
    from = sketch.from * 17
    until = from + 1 + sketch.length * 13
    Outage {
      station: "s{4 - sketch.station % 5}",
      from,
      until,
      pump_rate: sketch.pump_rate,
      hold_from: hold_within(from, until, sketch.hold),
    }
  })
}
