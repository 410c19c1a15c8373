// Keeps each station's saved outlook and notice in step with the network and the posts.
import error
import server/http { Request, Response }
import server/saved_state { Author }
import server/slots
import ./forecast { AssumedHold, Change, Outage, Progress, Snapshot }
import ./minutes { Minute }
import ./network { Network, StationId }
import ./notices { Notice, Reason, Revision }
import ./replay { Outcome, Replay, Window }
import ./state { database, Outlook, State }

// For the routes that call `publish` or `try_out`. They take turns, so only one at a time needs the
// memory.
pub const slow = http.Options { cpu: 30s, time_limit: 60s, memory: 8 << 30 }

// What a change asks of the stations. Those `notified` got a notice, or had theirs revised.
pub data Impact { notified: List<StationId>, assumed_holds: List<AssumedHold> }

// Makes an edit to the network or a post, and saves it along with the notices that follow from it.
// `make_edit` is given the caller's id and the time.
//
// A large forecast takes longer than a change to the store may. So the edit is made twice: on a
// copy, from which the forecast is worked out, and then for real. These calls take turns, so that
// no other post comes in between.
pub fn publish(
  request: Request,
  author: any Author,
  member_id: Str,
  reason: Reason,
  make_edit: pure fn(edit State, Str, Minute) fails error.Error,
  respond: pure fn(State, Impact, Minute) -> Response fails error.Error,
) -> Response {
  in_turn(now => {
    rehearsed = rehearse(request, member_id, reason, now, make_edit)
    database.write(request, author, (state, tx) => {
      next_revision = state.last_revision + 1
      impact = carry_out(edit state, tx.user_id, now, make_edit, rehearsed)

      // The rehearsal has to have started from this state. Failing here undoes the edit.
      if state.last_revision != next_revision { fail busy() }
      respond(state, impact, now)
    })
  })
}

// Does what `publish` does, but to a copy that's then dropped. `respond` is given the saved state,
// and then that copy.
pub fn try_out(
  request: Request,
  member_id: Str,
  reason: Reason,
  make_edit: pure fn(edit State, Str, Minute) fails error.Error,
  respond: pure fn(State, State, Impact, Minute) -> Response fails error.Error,
) -> Response {
  in_turn(now => {
    rehearsed = rehearse(request, member_id, reason, now, make_edit)
    database.read(request, state => {
      var draft = copy state

      // allow(lost-edit): a trial saves nothing.
      impact = carry_out(edit draft, member_id, now, make_edit, rehearsed)
      respond(state, draft, impact, now)
    })
  })
}

// `act` is given the minute in which its turn came.
fn in_turn(act: fn(Minute) -> Response fails error.Error) -> Response {
  response = slots.run_when_free("forecast", () => 1, 30s, () => act(minutes.floor(Clock.now())))
  response else fail busy()
}

// Works out what an edit would do, or returns none if it's refused.
fn rehearse(
  request: Request,
  member_id: Str,
  reason: Reason,
  now: Minute,
  make_edit: pure fn(edit State, Str, Minute) fails error.Error,
) -> Frozen<Outcome?> {
  prepared: Replay? = database.read(request, state => {
    var draft = copy state

    // A refusal is left to the caller, since a repeated request has to get its first response.
    // allow(lost-edit): this is the rehearsal.
    make_edit(edit draft, member_id, now) catch _ { return none }
    some(prepare(state, draft, reason, now, Window {}))
  })

  request.compute(() => Frozen.of(prepared.map(it => it.run())))
}

// Makes the edit, and applies what its rehearsal found.
fn carry_out(
  edit state: State,
  member_id: Str,
  now: Minute,
  make_edit: pure fn(edit State, Str, Minute) fails error.Error,
  rehearsed: Frozen<Outcome?>,
) -> Impact {
  make_edit(edit state, member_id, now)

  // If only the rehearsal was refused, the operators have changed since, and a retry can work.
  outcome = rehearsed.value else fail busy()
  Impact { notified: apply(edit state, outcome), assumed_holds: outcome.assumed_holds }
}

fn busy() -> error.Error { error.new(503, code: "busy") }

// `edited` is `saved` with the edit, so its outlooks are still those from before it.
fn prepare(saved: State, edited: State, reason: Reason, now: Minute, window: Window) -> Replay {
  start = last_settled(saved, now, window)
  Replay {
    revision: Revision { number: saved.last_revision + 1, at: now, reason },
    change: Change { was: outage_of(saved, reason), new: outage_of(edited, reason) },
    window,
    old_network: network_in(saved),
    network: network_in(edited),
    posts: edited.posts_ending_after(start.minute).map(((id, post)) => (id, post.outage)),
    start,
    before: Map.of(saved.outlooks.all().to_list(), ((id, outlook)) => (id, outlook.timeline)),
    warnings: Map.of(
      saved.stations.all().keys(),
      id => (id, saved.live_notice(id, now)?.warnings else []),
    ),
  }
}

fn network_in(state: State) -> Network {
  Network(state.stations.all().to_list()) catch _ { panic("the saved network is invalid") }
}

fn outage_of(state: State, reason: Reason) -> Outage? {
  post = try state.posts.get(try reason.post_id())
  if post.is_withdrawn { none } else { post.outage }
}

// Where a replay starts: the levels and periods that the last one settled.
fn last_settled(state: State, now: Minute, window: Window) -> Snapshot {
  // The clock was far ahead, and has been put right. What was settled then hasn't happened yet.
  if state.settled_until > now { return Snapshot { minute: now - window.back } }

  stations = Map.of(state.outlooks.all().to_list(), ((id, it)) => (id, repaired(it.settled)))
  Snapshot { minute: state.settled_until, stations }
}

// Earlier versions recorded a minute in which a held station may pump nothing as a paced release,
// where it's now a hold. A replay corrects the minutes that it runs again, but not those that are
// settled, so they're repaired as they're read. This leaves what this version saves as it is.
fn repaired(settled: Progress) -> Progress {
  Progress { stored: settled.stored, timeline: settled.timeline.without_empty_releases() }
}

// The notices are revised here, and not in the replay, since one may have been acknowledged since.
fn apply(edit state: State, outcome: Outcome) -> List<StationId> {
  // It acknowledges nothing.
  claim every id: StationId {
    if state.notices.row(id) is some(notice) { invents_nothing(old state, id, notice) }
  }

  revision = outcome.revision
  state.last_revision = revision.number

  var kept = List<(StationId, Notice)>()
  for id, shift in outcome.shifts {
    invariant every (station, notice) in kept { invents_nothing(old state, station, notice) }

    if notices.revise(state.live_notice(id, revision.at), shift, revision) is some(notice) {
      kept.push((id, notice))
    }
  }

  state.notices.clear()
  for (id, notice) in kept { state.notices.insert(id, notice) }

  save_outlooks(edit state, outcome)
  kept.filter(((_, notice)) => notice.revision == revision).map(((id, _)) => id).sorted()
}

spec fn invents_nothing(earlier: State, station: StationId, notice: Notice) -> Bool {
  notice.acknowledgment is none
    or notice.acknowledgment == earlier.notices.row(station)?.acknowledgment
}

fn save_outlooks(edit state: State, outcome: Outcome) {
  state.settled_until = outcome.settled.minute
  state.outlooks.clear()
  for id, progress in outcome.settled.stations {
    shift = outcome.shifts.get(id) else panic("each station has a shift")

    // A spell that lasts right up to that minute may go on.
    settled = Progress { ..progress, timeline: progress.timeline.ahead_of(state.settled_until - 1) }
    state.outlooks.insert(id, Outlook { settled, timeline: shift.after })
  }
}
