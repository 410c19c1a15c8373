// The routes for posting outages, and for the forecasts that follow from them.
import error
import json { Json }
import uuid
import server/http { Request, Response, SignedIn }
import server/verbs { Verbs }
import ./minutes
import ./network { StationId }
import ./outlooks
import ./posts
import ./replay
import ./replies
import ./state { database }
import ./times { NewPost, NewTimes }
import ./views { ForecastJson, PostJson }

pub fn add_routes(edit router: http.Router<Text>) {
  router.read("GET /outages", list)
  router.read("GET /stations/:id/forecast", show_forecast)
  router.with(outlooks.slow, group => {
    group.write("POST /stations/:id/outages", create)
    group.write("PATCH /outages/:id", reschedule)
    group.write("DELETE /outages/:id", withdraw)
    group.read("POST /stations/:id/outages/trial", try_creating)
    group.read("POST /outages/:id/trial", try_rescheduling)
  })
}

data PostsJson is Json { outages: List<PostJson> }

fn list(_: SignedIn<Text>, request: Request) -> PostsJson {
  now = minutes.floor(Clock.now())
  database.read(request, state => {
    open = state.posts_ending_after(replay.earliest(now)).sorted_by(((_, post)) => post.outage.from)
    PostsJson { outages: open.map(((id, post)) => views.post_json(id, post)) }
  })
}

fn show_forecast(_: SignedIn<Text>, request: Request, id: StationId) -> ForecastJson {
  now = minutes.floor(Clock.now())
  database.read(request, state => {
    views.forecast_json(error.found(state.outlooks.get(id)).timeline, now)
  })
}

fn create(caller: SignedIn<Text>, request: Request, id: StationId, new: NewPost) -> Response {
  post_id = "{uuid.v4(Random.bytes(16))}"
  outlooks.publish(
    request,
    caller,
    caller.id,
    :posted(post_id),
    (state, member_id, now) => posts.add(edit state, member_id, post_id, id, new, now),
    (state, impact, now) => replies.saved(201, state, post_id, impact, now),
  )
}

// For work that starts or ends at another time, and to add, move or remove an early hold.
fn reschedule(caller: SignedIn<Text>, request: Request, id: Str, new: NewTimes) -> Response {
  outlooks.publish(
    request,
    caller,
    caller.id,
    :rescheduled(id),
    (state, member_id, now) => posts.reschedule(edit state, member_id, id, new, now),
    (state, impact, now) => replies.saved(200, state, id, impact, now),
  )
}

fn withdraw(caller: SignedIn<Text>, request: Request, id: Str) -> Response {
  outlooks.publish(
    request,
    caller,
    caller.id,
    :withdrawn(id),
    (state, member_id, now) => posts.withdraw(edit state, member_id, id, now),
    (state, impact, now) => replies.saved(200, state, id, impact, now),
  )
}

// No saved post has this id, since theirs are UUIDs.
const trial_id = "trial"

fn try_creating(caller: SignedIn<Text>, request: Request, id: StationId, new: NewPost) -> Response {
  outlooks.try_out(
    request,
    caller.id,
    :posted(trial_id),
    (state, member_id, now) => posts.add(edit state, member_id, trial_id, id, new, now),
    (before, after, impact, now) => replies.trial(before, after, trial_id, impact, now),
  )
}

fn try_rescheduling(caller: SignedIn<Text>, request: Request, id: Str, new: NewTimes) -> Response {
  outlooks.try_out(
    request,
    caller.id,
    :rescheduled(id),
    (state, member_id, now) => posts.reschedule(edit state, member_id, id, new, now),
    (before, after, impact, now) => replies.trial(before, after, id, impact, now),
  )
}
