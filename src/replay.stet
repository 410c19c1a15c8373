// The slow part of a change: what it does to each station's forecast, and why. It works on plain
// values, so that it can run on a helper thread.
import ./causes { Limits, Search }
import ./forecast { AssumedHold, Change, Outage, Snapshot }
import ./minutes { Minute }
import ./network { Network, StationId }
import ./news { Findings, Likeness }
import ./notices { Draft, Revision, Shift, Warning }
import ./timeline { Timeline }

// How far back a post may reach. What happened before that is settled, and isn't run again.
pub const days_back = 7

// How far ahead a post may reach.
pub const days_ahead = 60

// How much further the forecast goes, to show the basins emptying.
const days_to_drain = 7

pub fn earliest(now: Minute) -> Minute { now - days_back * minutes.per_day }
pub fn latest(now: Minute) -> Minute { now + days_ahead * minutes.per_day }

// The minutes that a replay covers, on either side of now. Tests pass a short one, so that they
// often reach its ends.
pub data Window {
  back: Int = days_back * minutes.per_day,
  ahead: Int = (days_ahead + days_to_drain) * minutes.per_day,
}

// Where a forecast stops, given what was settled when it was made.
fn Replay.horizon(self, settled: Snapshot) -> Minute {
  settled.minute + @window.back + @window.ahead
}

// The network and the posts after a change, and the forecasts and warnings from before it.
pub data Replay {
  revision: Revision,
  change: Change,  // A new network has neither outage.
  window: Window,
  limits: Limits = Limits {},
  old_network: Network,
  network: Network,
  posts: List<(Text, Outage)>,
  start: Snapshot,
  before: Map<StationId, Timeline>,
  warnings: Map<StationId, List<Warning>>,
}

// `settled` is where the next replay starts.
pub data Outcome {
  revision: Revision,
  settled: Snapshot,
  shifts: Map<StationId, Shift>,
  assumed_holds: List<AssumedHold>,
}

fn Replay.now(self) -> Minute { @revision.at }

pub fn Replay.run(self) -> Outcome {
  outages = @posts.map(((_, outage)) => outage)
  settled = @start.run(@network, outages, @now() - @window.back)

  // The run pauses where the change begins, and where the last forecast stopped.
  old_horizon = @horizon(@start)
  fork = settled.run(@network, outages, min(@change.start() else settled.minute, old_horizon))
  as_far = fork.run(@network, outages, old_horizon)
  end = as_far.run(@network, outages, @horizon(settled))

  likenesses = @compare(fork, as_far, end.minute)
  var shifts = Map<StationId, Shift>()
  for id, progress in end.stations {
    after = progress.timeline.ahead_of(@now())
    found = Findings {
      likeness: likenesses.get(id) else panic("each station is compared"),
      is_own_doing: @is_own_doing(settled, id, after),
    }

    shifts[id] = Shift(@told(id), after, found, @warnings.get(id) else [], @revision.number)
  }

  @explain(edit shifts, settled)
  assumed_holds = fork.holds_assumed_by(@change, @network, @other_outages(), @now())
  Outcome { revision: @revision, settled, shifts, assumed_holds }
}

// Those of the posts that the change isn't about.
fn Replay.other_outages(self) -> List<Outage> {
  @posts.filter(((id, _)) => @revision.reason.post_id() != id).map(post => post.1)
}

// What a warning needs of the search, most urgent first.
type Need = first_causes | fresh_causes | check

// Gives each warning its causes. The search may run out of work, so the stations take turns.
fn Replay.explain(self, edit shifts: Map<StationId, Shift>, settled: Snapshot) {
  unsettled = @posts.filter(((_, outage)) => outage.until > settled.minute)
  changed = @revision.reason.post_id()
  unchanged =
    Set.of(unsettled.map(post => post.0).filter(id => changed != id or @change.was == @change.new))

  var queue = List<(Need, Int, StationId)>()
  for station, shift in shifts {
    for at, warning in shift.warnings { queue.push((@need_of(warning, unchanged), at, station)) }
  }

  if queue.is_empty() { return }
  queue.sort_by(((need, at, _)) => (Int(need), at))

  replanned = @replanned()
  var search = Search(@network, settled, unsettled, changed, @limits, queue.size)
  for (need, at, station) in queue {
    edit shift = shifts.get(station) else panic("each station has a shift")
    Draft { overflow, causes, .. } = shift.warnings[at]
    if need is :check
        and causes is some(named)
        and search.keeps(named, station, overflow.from, replanned.has(station)) {
      continue
    }

    found = if need is :first_causes {
      search.causes(station, overflow.from, shift.last_to_explain(overflow), :always)
    } else {
      search.causes(station, overflow.from, overflow.from, :only_if_needed)
    }

    shift.set_causes(at, found)
  }
}

fn Replay.need_of(self, warning: Draft, unchanged: Set<Text>) -> Need {
  if warning.revision == @revision.number { return :first_causes }
  causes = warning.causes else return :fresh_causes
  named = causes.post_ids

  // A search names nobody if a settled backlog is the whole cause, which leaves nothing to check.
  if not named.is_empty() and named.all(id => unchanged.has(id)) { :check } else { :fresh_causes }
}

// The stations in those parts of the network that the change alters.
fn Replay.replanned(self) -> Set<StationId> {
  var found = Set<StationId>()
  for outlet in @network.nodes.filter(node => node.downstream is none) {
    connected = @network.connected_to(outlet.id)
    if connected != @old_network.connected_to(outlet.id) { found.extend(connected.map(it => it.0)) }
  }

  found
}

// What was still ahead for the station, until this change.
fn Replay.told(self, station: StationId) -> Timeline {
  (@before.get(station) else Timeline {}).ahead_of(@now())
}

// Compares each station's forecast with its last one, which stopped where `as_far` does. A period
// doesn't show the liters in each of its minutes, so where the two read alike, this also compares
// the flows, from `fork` up to `until`.
fn Replay.compare(
  self,
  fork: Snapshot,
  as_far: Snapshot,
  until: Minute,
) -> Map<StationId, Likeness> {
  stations = as_far.stations.keys()
  alike = stations.filter(id => as_far.timeline(id).ahead_of(@now()).reads_as(@told(id)))
  troubled = alike.filter(id => not @told(id).is_normal())
  changed = fork.changed_by(@change, @network, @other_outages(), troubled, @now(), until)

  var likenesses = Map.of(stations, id => (id, Likeness.reads_differently))
  for id in alike {
    likenesses[id] = if changed.has(id) { :hides_new_flows } else { :reads_the_same }
  }

  likenesses
}

// Whether the station made the change, and would have the very same timeline without its neighbors'
// posts. Unlike `reads_as`, this compares even the amounts that no forecast lists, so a neighbor
// that only alters the total liters of a surge still counts.
fn Replay.is_own_doing(self, settled: Snapshot, station: StationId, ahead: Timeline) -> Bool {
  if @change.station() != station { return false }
  own = @posts.map(((_, outage)) => outage).filter(outage => outage.station == station)
  own.size == @posts.size
    or settled.run(@network, own, @horizon(settled)).timeline(station).ahead_of(@now()) == ahead
}
