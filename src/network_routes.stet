// The routes by which a planner records the network.
import error
import json { Json }
import server/http { Request, Response, SignedIn, Staff }
import server/verbs { Verbs }
import ./minutes { Minute }
import ./network { Capacity, DailyInflow, Flaw, InvalidNetwork, Network, Rate, Station, StationId }
import ./outlooks
import ./state { database, Operator, State }

pub fn add_routes(edit router: http.Router<Text>) {
  router.read("GET /network", show)
  router.with(
    http.Options { ..outlooks.slow, max_body: 1 << 20 },
    group => group.write("PUT /network", record),
  )
}

data StationJson is Json {
  id: StationId,
  capacity_liters: Capacity,
  pump_liters_per_minute: Rate,
  inflow_liters_per_minute: DailyInflow,
  pumps_to: StationId?,
}

data NetworkJson is Json { stations: List<StationJson> }

fn StationJson.to_row(self) -> (StationId, Station) {
  station = Station {
    capacity: @capacity_liters,
    pump_rate: @pump_liters_per_minute,
    inflow: @inflow_liters_per_minute,
    pumps_to: @pumps_to,
  }

  (@id, station)
}

fn network_json(state: State) -> NetworkJson {
  stations = state.stations.all().to_list().map(((id, station)) => StationJson {
    id,
    capacity_liters: station.capacity,
    pump_liters_per_minute: station.pump_rate,
    inflow_liters_per_minute: station.inflow,
    pumps_to: station.pumps_to,
  })

  NetworkJson { stations }
}

fn show(_: SignedIn<Text>, request: Request) -> NetworkJson {
  database.read(request, state => network_json(state))
}

fn record(planner: Staff<Text>, request: Request, new: NetworkJson) -> Response {
  stations = new.stations.map(station => station.to_row())
  _ = Network(stations) catch e { fail refusal(e) }

  outlooks.publish(
    request,
    planner,
    planner.id,
    :network_changed,
    (state, _, now) => replace_stations(edit state, stations, now),
    (state, _, _) => http.json_of(200, network_json(state)),
  )
}

fn replace_stations(edit state: State, stations: [(StationId, Station)], now: Minute) {
  state.stations.clear()
  for (id, station) in stations { state.stations.insert(id, station) }

  for (_, post) in state.posts_ending_after(now) {
    if not state.stations.has(post.outage.station) {
      fail error.conflict("a station can't be removed until its outages end", code: "has_outages")
    }
  }

  // Otherwise, a later station with the same id would be theirs.
  for (id, operator) in state.operators.all().to_list() {
    kept = operator.stations.filter(station => state.stations.has(station))
    if kept != operator.stations {
      state.operators.put(id, Operator { ..operator, stations: kept })
    }
  }
}

fn refusal(invalid: InvalidNetwork) -> error.Error {
  at = invalid.at
  error.bad_request(
    match invalid.flaw {
      :too_many_stations => "a network has at most {network.max_stations} stations"
      :duplicate_id => "stations[{at}] has the same id as an earlier one"
      :unknown_downstream => "stations[{at}] pumps to a station that isn't listed"
      :in_a_loop => "the sewage from stations[{at}] comes back to it"
      :pump_too_slow => "stations[{at}] has to pump faster than its busiest hour's flow"
    },
    code: "{invalid.flaw}",
  )
}
