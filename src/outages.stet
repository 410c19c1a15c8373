// The routes for posting outages, and for the forecasts that follow from them.
import error
import json { Json }
import time { Timestamp }
import uuid
import server/http { Request, Response, SignedIn }
import server/verbs { Verbs }
import ./access
import ./forecast { Outage }
import ./minutes { Minute }
import ./network { Rate, StationId }
import ./outlooks
import ./replay
import ./state { database, Note, Post, State }
import ./views { ForecastJson, PostJson }

const max_open_posts = 1000
const max_open_posts_per_station = 200

pub fn add_routes(edit router: http.Router<Text>) {
  router.read("GET /outages", list)
  router.read("GET /stations/:id/forecast", show_forecast)
  router.with(outlooks.slow, group => {
    group.write("POST /stations/:id/outages", create)
    group.write("PATCH /outages/:id", reschedule)
    group.write("DELETE /outages/:id", withdraw)
  })
}

data PostsJson is Json { outages: List<PostJson> }

fn list(_: SignedIn<Text>, request: Request) -> PostsJson {
  now = minutes.floor(Clock.now())
  database.read(request, state => {
    open = state.posts_ending_after(replay.earliest(now)).sorted_by(((_, post)) => post.outage.from)
    PostsJson { outages: open.map(((id, post)) => views.post_json(id, post)) }
  })
}

fn show_forecast(_: SignedIn<Text>, request: Request, id: StationId) -> ForecastJson {
  now = minutes.floor(Clock.now())
  database.read(request, state => {
    views.forecast_json(error.found(state.outlooks.get(id)).timeline, now)
  })
}

data NewPost is Json {
  starts_at: Timestamp?,
  ends_at: Timestamp,
  pump_liters_per_minute: Rate,
  note: Note = "",
}

// `forecast` is for the station that has the outage.
data PostedJson is Json { outage: PostJson, forecast: ForecastJson, notified: List<StationId> }

fn create(caller: SignedIn<Text>, request: Request, id: StationId, new: NewPost) -> Response {
  post_id = "{uuid.v4(Random.bytes(16))}"
  outlooks.publish(
    request,
    caller,
    caller.id,
    :posted(post_id),
    (state, member_id, now) => {
      operator = access.operator_of(state, member_id, id)
      outage = new_outage(state, id, new, now)
      check_room(state, id, now)
      state.posts.insert(post_id, Post { outage, note: new.note, posted_by: operator.name })
    },
    (state, notified, now) => http.json_of(201, posted_json(state, post_id, notified, now)),
  )
}

fn check_room(state: State, station: StationId, now: Minute) {
  open = state.posts_ending_after(replay.earliest(now))
  if open.count(((_, post)) => post.outage.station == station) >= max_open_posts_per_station {
    fail error.with_sentence(
      error.conflict("the station has too many posts", code: "too_many_posts"),
      `{station} has reached its limit of {limit} open posts`,
      [("station", station), ("limit", "{max_open_posts_per_station}")],
    )
  }

  if open.size >= max_open_posts {
    fail error.conflict("{max_open_posts} posts are open already", code: "too_many_posts")
  }
}

data NewEnd is Json { ends_at: Timestamp }

// For work that finishes early or runs late.
fn reschedule(caller: SignedIn<Text>, request: Request, id: Str, new: NewEnd) -> Response {
  outlooks.publish(
    request,
    caller,
    caller.id,
    :rescheduled(id),
    (state, member_id, now) => {
      var post = own_post(state, member_id, id)
      until = checked_end(new.ends_at, minutes.timestamp(post.outage.from).moment(), now)
      if min(post.outage.until, until) <= replay.earliest(now) { fail settled() }

      post.outage.until = until
      state.posts.put(id, post)
    },
    (state, notified, now) => http.json_of(200, posted_json(state, id, notified, now)),
  )
}

// For an outage that never happens. The forecast forgets anything that it would have stored.
fn withdraw(caller: SignedIn<Text>, request: Request, id: Str) -> Response {
  outlooks.publish(
    request,
    caller,
    caller.id,
    :withdrawn(id),
    (state, member_id, now) => {
      post = own_post(state, member_id, id)
      if post.outage.from < replay.earliest(now) { fail settled() }
      state.posts.put(id, Post { ..post, is_withdrawn: true })
    },
    (state, notified, now) => http.json_of(200, posted_json(state, id, notified, now)),
  )
}

fn own_post(state: State, member_id: Str, id: Str) -> Post {
  post = error.found(state.posts.get(id))
  _ = access.operator_of(state, member_id, post.outage.station)
  if post.is_withdrawn {
    fail error.conflict("that post was withdrawn", code: "withdrawn")
  }

  post
}

fn settled() -> error.Error {
  error.conflict("what happened over {replay.days_back} days ago can't be changed", code: "settled")
}

fn posted_json(state: State, id: Str, notified: List<StationId>, now: Minute) -> PostedJson {
  post = state.posts.get(id) else panic("the post has just been saved")
  PostedJson {
    outage: views.post_json(id, post),
    forecast: views.forecast_json(state.timeline(post.outage.station), now),
    notified,
  }
}

// Part of a minute counts as all of it.
fn new_outage(state: State, station: StationId, new: NewPost, now: Minute) -> Outage {
  start = (new.starts_at else minutes.timestamp(now)).moment()
  from = minutes.floor(start)
  error.check(
    from >= replay.earliest(now),
    "starts_at can't be more than {replay.days_back} days ago",
    code: "too_long_ago",
  )
  error.check(
    new.pump_liters_per_minute < error.found(state.stations.get(station)).pump_rate,
    "pump_liters_per_minute has to be less than the station's usual rate",
    code: "not_reduced",
  )

  until = checked_end(new.ends_at, start, now)
  Outage { station, from, until, pump_rate: new.pump_liters_per_minute }
}

fn checked_end(ends_at: Timestamp, start: Moment, now: Minute) -> Minute {
  error.check(ends_at.moment() > start, "ends_at has to be after the start", code: "ends_too_soon")
  until = minutes.ceil(ends_at.moment())
  error.check(
    until <= replay.latest(now),
    "ends_at can't be more than {replay.days_ahead} days from now",
    code: "too_far_ahead",
  )
  until
}
