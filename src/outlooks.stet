// Keeps each station's saved outlook and notice in step with the network and the posts.
import server/http
import ./causes { Search }
import ./forecast { Outage, Progress, Snapshot }
import ./minutes { Minute }
import ./network { Network, StationId }
import ./notices { Notice, Reason, Revision, Shift }
import ./state { Outlook, State }
import ./timeline { Timeline }

// How far back a post may reach. What happened before that is settled, and isn't run again.
pub const days_back = 7

// How far ahead a post may reach.
pub const days_ahead = 60

// How much further the forecast goes, to show the basins emptying.
const days_to_drain = 7

// Other writers wait while a change looks for causes, so this limits it to a fraction of a second.
const max_search_work = 4_000_000

// For the routes that call `refresh`.
pub const slow = http.Options { cpu: 1s }

pub fn earliest(now: Minute) -> Minute { now - days_back * minutes.per_day }
pub fn latest(now: Minute) -> Minute { now + days_ahead * minutes.per_day }

// Call this in each change that edits the network or a post, after the edit. Returns the stations
// that got a notice, or had theirs revised.
pub fn refresh(edit state: State, reason: Reason, now: Minute) -> List<StationId> {
  replay = Replay(state, now)
  notified = revise_notices(edit state, replay, reason)
  save_outlooks(edit state, replay)
  notified
}

// The forecast under the network and the posts as they are now.
data Replay {
  now: Minute,
  network: Network,
  posts: List<(Text, Outage)>,  // those that aren't over by `settled`
  settled: Snapshot,
  end: Snapshot,
}

fn Replay.new(state: State, now: Minute) -> Replay {
  net = Network(state.stations.all().to_list()) catch _ { panic("the saved network is invalid") }
  saved = last_settled(state, now)
  posts = state.posts_ending_after(saved.minute).map(((id, post)) => (id, post.outage))
  outages = posts.map(((_, outage)) => outage)
  settled = saved.run(net, outages, earliest(now))
  end = settled.run(net, outages, latest(now) + days_to_drain * minutes.per_day)
  unsettled = posts.filter(((_, outage)) => outage.until > settled.minute)
  Replay { now, network: net, posts: unsettled, settled, end }
}

fn Replay.ahead(self, station: StationId) -> Timeline { @end.timeline(station).ahead_of(@now) }

// Whether the station's forecast would be the same without its neighbors' posts.
fn Replay.is_own_doing(self, station: StationId) -> Bool {
  own = @posts.map(((_, outage)) => outage).filter(outage => outage.station == station)
  own.size == @posts.size
    or @settled.run(@network, own, @end.minute).timeline(station).ahead_of(@now) == @ahead(station)
}

// The saved outlooks have to be those from before the change.
fn revise_notices(edit state: State, replay: Replay, reason: Reason) -> List<StationId> {
  now = replay.now
  state.last_revision += 1
  revision = Revision { number: state.last_revision, at: now, reason }
  posting_station = if reason.post_id() is some(id) {
    state.posts.get(id)?.outage.station
  } else {
    none
  }

  var search = Search(replay.network, replay.settled, replay.posts, max_search_work)
  var kept = List<(StationId, Notice)>()
  for id in state.stations.all().keys() {
    shift = Shift {
      before: state.timeline(id).ahead_of(now),
      after: replay.ahead(id),
      is_own_doing: posting_station == id and replay.is_own_doing(id),
    }

    revised = notices.revise(state.live_notice(id, now), shift, revision, minute => {
      search.causes(id, minute, reason.post_id())
    })

    if revised is some(notice) { kept.push((id, notice)) }
  }

  state.notices.clear()
  for (id, notice) in kept { state.notices.insert(id, notice) }

  kept.filter(((_, notice)) => notice.revision == revision).map(((id, _)) => id)
}

fn save_outlooks(edit state: State, replay: Replay) {
  settled = replay.settled
  state.settled_until = settled.minute
  state.outlooks.clear()
  for id, progress in settled.stations {
    // A spell that lasts right up to that minute may go on.
    timeline = progress.timeline.ahead_of(settled.minute - 1)
    outlook = Outlook { settled: Progress { ..progress, timeline }, timeline: replay.ahead(id) }

    state.outlooks.insert(id, outlook)
  }
}

fn last_settled(state: State, now: Minute) -> Snapshot {
  // The clock was far ahead, and has been put right. What was settled then hasn't happened yet.
  if state.settled_until > now { return Snapshot { minute: earliest(now) } }

  stations = Map.of(state.outlooks.all().to_list(), ((id, outlook)) => (id, outlook.settled))
  Snapshot { minute: state.settled_until, stations }
}
