// The reply to a change to a post, and to its trial.
import format { Flat }
import json { Json }
import time { Timestamp }
import server/http { Response }
import ./minutes { Minute }
import ./network { StationId }
import ./outlooks { Impact }
import ./state { Post, State }
import ./views { ForecastJson, PostJson }

// What both replies have. `forecast` is for the station that has the outage.
data ImpactJson {
  forecast: ForecastJson,
  notified: List<StationId>,
  no_operator: List<StationId>,
  assumed_holds: List<AssumedHoldJson>,
}

data AssumedHoldJson { station: StationId, from: Timestamp, liters: Int }
data SpillJson { station: StationId, liters_before: Int, liters_after: Int }

data SavedJson is Json { outage: PostJson, impact: Flat<ImpactJson> }
data TrialJson is Json { impact: Flat<ImpactJson>, spills: List<SpillJson> }

pub fn saved(status: http.Success, after: State, id: Str, impact: Impact, now: Minute) -> Response {
  post = changed_post(after, id)
  http.json_of(status, SavedJson {
    outage: views.post_json(id, post),
    impact: Flat(impact_json(after, post, impact, now)),
  })
}

pub fn trial(before: State, after: State, id: Str, impact: Impact, now: Minute) -> Response {
  totals = after.stations.all().keys().map(station => SpillJson {
    station,
    liters_before: before.timeline(station).liters_spilled(now),
    liters_after: after.timeline(station).liters_spilled(now),
  })

  http.json_of(200, TrialJson {
    impact: Flat(impact_json(after, changed_post(after, id), impact, now)),
    spills: totals.filter(it => it.liters_before > 0 or it.liters_after > 0),
  })
}

fn changed_post(after: State, id: Str) -> Post {
  after.posts.get(id) else panic("the change has just put the post there")
}

fn impact_json(after: State, post: Post, impact: Impact, now: Minute) -> ImpactJson {
  ImpactJson {
    forecast: views.forecast_json(after.timeline(post.outage.station), now),
    notified: impact.notified,
    no_operator: after.without_operator(impact.notified),
    assumed_holds: impact.assumed_holds.map(hold => AssumedHoldJson {
      station: hold.station,
      from: minutes.timestamp(hold.from),
      liters: hold.liters,
    }),
  }
}
