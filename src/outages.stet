// The routes for posting outages, and for the forecasts that follow from them.
import error
import json { Json }
import time { Timestamp }
import uuid
import server/http { Request, Response, SignedIn }
import server/verbs { Verbs }
import ./access
import ./forecast { Outage }
import ./minutes { Minute }
import ./network { Rate, StationId }
import ./outlooks { Impact }
import ./replay
import ./state { database, Note, Post, State }
import ./views { ForecastJson, PostJson }

const max_open_posts = 1000
const max_open_posts_per_station = 200

pub fn add_routes(edit router: http.Router<Text>) {
  router.read("GET /outages", list)
  router.read("GET /stations/:id/forecast", show_forecast)
  router.with(outlooks.slow, group => {
    group.write("POST /stations/:id/outages", create)
    group.write("PATCH /outages/:id", reschedule)
    group.write("DELETE /outages/:id", withdraw)
    group.read("POST /stations/:id/outages/trial", try_creating)
    group.read("POST /outages/:id/trial", try_rescheduling)
  })
}

data PostsJson is Json { outages: List<PostJson> }

fn list(_: SignedIn<Text>, request: Request) -> PostsJson {
  now = minutes.floor(Clock.now())
  database.read(request, state => {
    open = state.posts_ending_after(replay.earliest(now)).sorted_by(((_, post)) => post.outage.from)
    PostsJson { outages: open.map(((id, post)) => views.post_json(id, post)) }
  })
}

fn show_forecast(_: SignedIn<Text>, request: Request, id: StationId) -> ForecastJson {
  now = minutes.floor(Clock.now())
  database.read(request, state => {
    views.forecast_json(error.found(state.outlooks.get(id)).timeline, now)
  })
}

data NewPost is Json {
  starts_at: Timestamp?,
  ends_at: Timestamp,
  hold_upstream_from: Timestamp?,
  pump_liters_per_minute: Rate,
  note: Note = "",
}

data AssumedHoldJson { station: StationId, from: Timestamp, liters: Int }

// `forecast` is for the station that has the outage.
data PostedJson is Json {
  outage: PostJson,
  forecast: ForecastJson,
  notified: List<StationId>,
  no_operator: List<StationId>,
  assumed_holds: List<AssumedHoldJson>,
}

fn create(caller: SignedIn<Text>, request: Request, id: StationId, new: NewPost) -> Response {
  post_id = "{uuid.v4(Random.bytes(16))}"
  outlooks.publish(
    request,
    caller,
    caller.id,
    :posted(post_id),
    (state, member_id, now) => add_post(edit state, member_id, post_id, id, new, now),
    (state, impact, now) => http.json_of(201, posted_json(state, post_id, impact, now)),
  )
}

fn add_post(
  edit state: State,
  member_id: Str,
  id: Str,
  station: StationId,
  new: NewPost,
  now: Minute,
) {
  operator = access.operator_of(state, member_id, station)
  outage = new_outage(state, station, new, now)
  check_room(state, station, now)
  state.posts.insert(id, Post { outage, note: new.note, posted_by: operator.name })
}

fn check_room(state: State, station: StationId, now: Minute) {
  open = state.posts_ending_after(replay.earliest(now))
  if open.count(((_, post)) => post.outage.station == station) >= max_open_posts_per_station {
    fail error.with_sentence(
      error.conflict("the station has too many posts", code: "too_many_posts"),
      `{station} has reached its limit of {limit} open posts`,
      [("station", station), ("limit", "{max_open_posts_per_station}")],
    )
  }

  if open.size >= max_open_posts {
    fail error.conflict("{max_open_posts} posts are open already", code: "too_many_posts")
  }
}

// A field that's left out stays as it is, but a hold may move with the start. Null removes a hold.
data NewTimes { starts_at: Timestamp?, ends_at: Timestamp?, hold_upstream_from: Timestamp?? }
  where starts_at is not none or ends_at is not none or hold_upstream_from is not none,
    "must have starts_at, ends_at or hold_upstream_from"

NewTimes is Json { null_is_none = false }

// For work that starts or ends at another time, and to add, move or remove an early hold.
fn reschedule(caller: SignedIn<Text>, request: Request, id: Str, new: NewTimes) -> Response {
  outlooks.publish(
    request,
    caller,
    caller.id,
    :rescheduled(id),
    (state, member_id, now) => move_post(edit state, member_id, id, new, now),
    (state, impact, now) => http.json_of(200, posted_json(state, id, impact, now)),
  )
}

fn move_post(edit state: State, member_id: Str, id: Str, new: NewTimes, now: Minute) {
  var post = own_post(state, member_id, id)
  post.outage = rescheduled(post.outage, new, now)
  state.posts.put(id, post)
}

// No saved post has this id, since theirs are UUIDs.
const trial_id = "trial"

fn try_creating(caller: SignedIn<Text>, request: Request, id: StationId, new: NewPost) -> Response {
  outlooks.try_out(
    request,
    caller.id,
    :posted(trial_id),
    (state, member_id, now) => add_post(edit state, member_id, trial_id, id, new, now),
    (before, after, impact, now) => trial_response(before, after, trial_id, impact, now),
  )
}

fn try_rescheduling(caller: SignedIn<Text>, request: Request, id: Str, new: NewTimes) -> Response {
  outlooks.try_out(
    request,
    caller.id,
    :rescheduled(id),
    (state, member_id, now) => move_post(edit state, member_id, id, new, now),
    (before, after, impact, now) => trial_response(before, after, id, impact, now),
  )
}

data SpillJson { station: StationId, liters_before: Int, liters_after: Int }

data TrialJson is Json {
  forecast: ForecastJson,
  notified: List<StationId>,
  no_operator: List<StationId>,
  assumed_holds: List<AssumedHoldJson>,
  spills: List<SpillJson>,
}

fn trial_response(before: State, after: State, id: Str, impact: Impact, now: Minute) -> Response {
  totals = after.stations.all().keys().map(station => SpillJson {
    station,
    liters_before: before.timeline(station).liters_spilled(now),
    liters_after: after.timeline(station).liters_spilled(now),
  })

  PostedJson { outage: _, forecast, notified, no_operator, assumed_holds } =
    posted_json(after, id, impact, now)
  spills = totals.filter(it => it.liters_before > 0 or it.liters_after > 0)
  http.json_of(200, TrialJson { forecast, notified, no_operator, assumed_holds, spills })
}

// For an outage that never happens. The forecast forgets anything that it would have stored.
fn withdraw(caller: SignedIn<Text>, request: Request, id: Str) -> Response {
  outlooks.publish(
    request,
    caller,
    caller.id,
    :withdrawn(id),
    (state, member_id, now) => {
      post = own_post(state, member_id, id)
      if post.outage.from < replay.earliest(now) { fail settled() }
      state.posts.put(id, Post { ..post, is_withdrawn: true })
    },
    (state, impact, now) => http.json_of(200, posted_json(state, id, impact, now)),
  )
}

fn own_post(state: State, member_id: Str, id: Str) -> Post {
  post = error.found(state.posts.get(id))
  _ = access.operator_of(state, member_id, post.outage.station)
  if post.is_withdrawn {
    fail error.conflict("that post was withdrawn", code: "withdrawn")
  }

  post
}

fn settled() -> error.Error {
  error.conflict("what happened over {replay.days_back} days ago can't be changed", code: "settled")
}

fn posted_json(state: State, id: Str, impact: Impact, now: Minute) -> PostedJson {
  post = state.posts.get(id) else panic("the post has just been saved")
  PostedJson {
    outage: views.post_json(id, post),
    forecast: views.forecast_json(state.timeline(post.outage.station), now),
    notified: impact.notified,
    no_operator: state.without_operator(impact.notified),
    assumed_holds: impact.assumed_holds.map(hold => AssumedHoldJson {
      station: hold.station,
      from: minutes.timestamp(hold.from),
      liters: hold.liters,
    }),
  }
}

// Part of a minute counts as all of it.
fn new_outage(state: State, station: StationId, new: NewPost, now: Minute) -> Outage {
  claim if succeeds { result.covers_its_hold() }

  start = (new.starts_at else minutes.timestamp(now)).moment()
  from = checked_start(start, now)
  error.check(
    new.pump_liters_per_minute < error.found(state.stations.get(station)).pump_rate,
    "pump_liters_per_minute has to be less than the station's usual rate",
    code: "not_reduced",
  )

  until = checked_end(new.ends_at, start, now)
  outage = Outage { station, from, until, pump_rate: new.pump_liters_per_minute }
  with_hold(outage, minute_of(new.hold_upstream_from), now)
}

fn rescheduled(outage: Outage, new: NewTimes, now: Minute) -> Outage {
  claim if succeeds {
    result.station == outage.station and result.pump_rate == outage.pump_rate
  }

  claim if succeeds and new.starts_at is none { result.from == outage.from }
  claim if succeeds and new.ends_at is none { result.until == outage.until }
  claim if succeeds and outage.covers_its_hold() { result.covers_its_hold() }

  // The harm: a minute that's over is never added to a hold, and leaves one only if it's cut off
  // the post's end.
  claim if succeeds and outage.covers_its_hold() {
    every minute: Minute {
      if minute < now {
        result.holds_at(minute) == (outage.holds_at(minute) and minute < result.until)
      }
    }
  }

  // What's settled isn't run again, so a change there would never reach the forecast.
  claim if succeeds {
    every minute: Minute {
      if minute < replay.earliest(now) { result.covers(minute) == outage.covers(minute) }
    }
  }

  // A hold that hasn't begun, and is left out, moves with the start.
  claim if succeeds
      and new.hold_upstream_from is none
      and outage.hold_from is some(hold)
      and hold >= now {
    shifted = max(result.from + (hold - outage.from), now)
    result.hold_from == if shifted < result.until { some(shifted) } else { none }
  }

  // Any time in the minute that's shown leaves the start as it is, however long ago that was.
  (start, from) = if new.starts_at is some(time) and minute_of(time) != outage.from {
    (time.moment(), checked_start(time.moment(), now))
  } else {
    (minutes.timestamp(outage.from).moment(), outage.from)
  }

  until = if new.ends_at is some(end) { checked_end(end, start, now) } else { outage.until }
  error.check(from < until, "starts_at has to be before the end", code: "ends_too_soon")
  if min(outage.until, until) <= replay.earliest(now) { fail settled() }
  if from != outage.from and outage.from < replay.earliest(now) { fail settled() }

  started = with_start(outage, from, new.hold_upstream_from is not none, now)
  asked = if new.hold_upstream_from is some(time) { minute_of(time) } else { started.hold_from }
  moved = with_hold(Outage { ..started, until }, asked, now)

  // The forecast would assume that upstream held in the gap, which can hide an overflow.
  if outage.hold_from is not none and outage.until < now and until > outage.until {
    fail error.conflict(
      "a hold that's over can't resume, so make a new post from the old end",
      code: "hold_over",
    )
  }

  moved
}

fn minute_of(time: Timestamp?) -> Minute? { time.map(it => minutes.floor(it.moment())) }

// This can leave the hold at or after the post's end, for `with_hold` to drop.
fn with_start(outage: Outage, from: Minute, is_hold_sent: Bool, now: Minute) -> Outage {
  hold = outage.hold_from else return Outage { ..outage, from }
  if hold < now {
    if from > hold {
      fail error.conflict("the start can't move past a hold that has begun", code: "hold_begun")
    }

    return Outage { ..outage, from }
  }

  hold_from = if is_hold_sent { max(hold, from) } else { max(hold + from - outage.from, now) }
  Outage { ..outage, from, hold_from }
}

// `outage` has its new start and end, and its hold is where `with_start` left it.
fn with_hold(outage: Outage, asked: Minute?, now: Minute) -> Outage {
  claim if succeeds { result == Outage { ..outage, hold_from: result.hold_from } }

  // A hold starts before its post ends, and a new one no sooner than the post or the time asked
  // for.
  claim if succeeds and result.hold_from is some(from) {
    from < outage.until
      and asked is some(wanted)
      and (from == max(wanted, max(outage.from, now))
        or (from == wanted and outage.hold_from == from))
  }

  // The harm: it never alters whether a minute that's over was held.
  claim if succeeds {
    every minute in outage.from..min(now, outage.until) {
      result.holds_at(minute) == outage.holds_at(minute)
    }
  }

  // An end at or before the hold's start drops the hold, even one that has begun.
  kept = if outage.hold_from is some(from) and from < outage.until { from } else { none }
  if asked == outage.hold_from or asked == kept { return Outage { ..outage, hold_from: kept } }

  if outage.hold_from is some(from) and from < now {
    fail error.conflict("a hold that has begun can't be moved or removed", code: "hold_begun")
  }

  wanted = asked else return Outage { ..outage, hold_from: none }
  hold_from = max(wanted, max(outage.from, now))
  error.check(
    hold_from < outage.until,
    "the hold has to start before the post ends",
    code: "hold_too_late",
  )
  Outage { ..outage, hold_from }
}

fn checked_start(start: Moment, now: Minute) -> Minute {
  from = minutes.floor(start)
  error.check(
    from >= replay.earliest(now),
    "starts_at can't be more than {replay.days_back} days ago",
    code: "too_long_ago",
  )
  from
}

fn checked_end(ends_at: Timestamp, start: Moment, now: Minute) -> Minute {
  error.check(ends_at.moment() > start, "ends_at has to be after the start", code: "ends_too_soon")
  until = minutes.ceil(ends_at.moment())
  error.check(
    until <= replay.latest(now),
    "ends_at can't be more than {replay.days_ahead} days from now",
    code: "too_far_ahead",
  )
  until
}
