// The edits that an operator may make to the posts, and the limits on how many there are.
import error
import ./access
import ./minutes { Minute }
import ./network { StationId }
import ./replay
import ./state { Post, State }
import ./times { NewPost, NewTimes }

const max_open_posts = 1000
const max_open_posts_per_station = 200

pub fn add(
  edit state: State,
  member_id: Str,
  id: Str,
  station: StationId,
  new: NewPost,
  now: Minute,
) {
  operator = access.operator_of(state, member_id, station)
  usual_rate = error.found(state.stations.get(station)).pump_rate
  outage = times.new_outage(station, usual_rate, new, now)
  check_room(state, station, now)
  state.posts.insert(id, Post { outage, note: new.note, posted_by: operator.name })
}

pub fn reschedule(edit state: State, member_id: Str, id: Str, new: NewTimes, now: Minute) {
  var post = own_post(state, member_id, id)
  post.outage = times.rescheduled(post.outage, new, now)
  state.posts.put(id, post)
}

// For an outage that never happens. The forecast forgets anything that it would have stored.
pub fn withdraw(edit state: State, member_id: Str, id: Str, now: Minute) {
  post = own_post(state, member_id, id)
  times.check_withdrawal(post.outage, now)
  state.posts.put(id, Post { ..post, is_withdrawn: true })
}

fn own_post(state: State, member_id: Str, id: Str) -> Post {
  post = error.found(state.posts.get(id))
  _ = access.operator_of(state, member_id, post.outage.station)
  if post.is_withdrawn {
    fail error.conflict("that post was withdrawn", code: "withdrawn")
  }

  post
}

fn check_room(state: State, station: StationId, now: Minute) {
  open = state.posts_ending_after(replay.earliest(now))
  if open.count(((_, post)) => post.outage.station == station) >= max_open_posts_per_station {
    fail error.with_sentence(
      error.conflict("the station has too many posts", code: "too_many_posts"),
      `{station} has reached its limit of {limit} open posts`,
      [("station", station), ("limit", "{max_open_posts_per_station}")],
    )
  }

  if open.size >= max_open_posts {
    fail error.conflict("{max_open_posts} posts are open already", code: "too_many_posts")
  }
}
