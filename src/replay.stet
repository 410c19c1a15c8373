// The slow part of a change: what it does to each station's forecast, and why. It works on plain
// values, so that it can run on a helper thread.
import ./causes { Search }
import ./forecast { Outage, Snapshot }
import ./minutes { Minute }
import ./network { Network, StationId }
import ./notices { Revision, Shift }
import ./timeline { Timeline }

// How far back a post may reach. What happened before that is settled, and isn't run again.
pub const days_back = 7

// How far ahead a post may reach.
pub const days_ahead = 60

// How much further the forecast goes, to show the basins emptying.
const days_to_drain = 7

// The next post waits while this one looks for causes, so this limits that to about a second.
const max_search_work = 25_000_000

pub fn earliest(now: Minute) -> Minute { now - days_back * minutes.per_day }
pub fn latest(now: Minute) -> Minute { now + days_ahead * minutes.per_day }

// The network and the posts after a change, and the forecast from before it.
pub data Replay {
  revision: Revision,
  posting_station: StationId?,  // where the post that has changed is
  network: Network,
  posts: List<(Text, Outage)>,
  start: Snapshot,
  before: Map<StationId, Timeline>,
}

// `settled` is where the next replay starts.
pub data Outcome { revision: Revision, settled: Snapshot, shifts: Map<StationId, Shift> }

fn Replay.now(self) -> Minute { @revision.at }

pub fn Replay.run(self) -> Outcome {
  outages = @posts.map(((_, outage)) => outage)
  settled = @start.run(@network, outages, earliest(@now()))
  end = @run_ahead(settled, outages)

  unsettled = @posts.filter(((_, outage)) => outage.until > settled.minute)
  var search = Search(@network, settled, unsettled, max_search_work)
  var shifts = Map<StationId, Shift>()
  for id, progress in end.stations {
    after = progress.timeline.ahead_of(@now())
    var shift = Shift {
      before: (@before.get(id) else Timeline {}).ahead_of(@now()),
      after,
      is_own_doing: @posting_station == id and @is_own_doing(settled, id, after),
    }

    if shift.brought_forward() is some(overflow) {
      shift.causes = search.causes(id, overflow.from, @revision.reason.post_id())
    }

    shifts[id] = shift
  }

  Outcome { revision: @revision, settled, shifts }
}

fn Replay.run_ahead(self, settled: Snapshot, outages: [Outage]) -> Snapshot {
  settled.run(@network, outages, latest(@now()) + days_to_drain * minutes.per_day)
}

// Whether the station would have the same forecast without its neighbors' posts.
fn Replay.is_own_doing(self, settled: Snapshot, station: StationId, ahead: Timeline) -> Bool {
  own = @posts.map(((_, outage)) => outage).filter(outage => outage.station == station)
  own.size == @posts.size or @run_ahead(settled, own).timeline(station).ahead_of(@now()) == ahead
}
