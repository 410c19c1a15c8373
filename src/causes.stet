// Finds the posts that combine to cause an overflow, by running the forecast without some of them.
import ./forecast { Outage, Progress, Snapshot }
import ./minutes { Minute }
import ./network { Network, StationId }

// These posts are enough to cause the overflow. If `is_minimal`, none of the older ones can be
// left out. Otherwise the search was cut short, and some may play no part.
pub data Causes { post_ids: List<Text> = [], is_minimal: Bool = true }

// The cost of setting a trial up, for each station, in the units of `Snapshot.work`.
const work_to_start = 50

// The stations in one change share a search, since they mostly try the same sets of posts.
pub type Search {
  network: Network,
  start: Snapshot,
  posts: List<(Text, Outage)>,
  positions: Map<Text, Int>,  // in `posts`
  outlets: Map<StationId, Int?>,
  trials: Map<List<Int>, Snapshot> = Map(),  // by the positions of the posts that were run
  work_left: Int,
}

pub fn Search.new(
  network: Network,
  start: Snapshot,
  posts: [(Text, Outage)],
  max_work: Int,
) -> Search {
  // Only the levels matter, and each trial would copy the timelines.
  stations =
    Map.of_pairs(start.stations.map((id, progress) => (id, Progress { stored: progress.stored })))
  sorted = posts.sorted_by(((_, outage)) => outage.from)
  Search {
    network,
    start: Snapshot { minute: start.minute, stations },
    posts: sorted,
    positions: Map.of_pairs(List.filled_by(sorted.size, at => (sorted[at].0, at))),
    outlets: Map.of(network.nodes, node => (node.id, network.outlet(node.id))),
    work_left: max_work,
  }
}

// The station has to overflow throughout `first..=last` under all of the posts. `changed` is always
// named, since it's what made the difference. `last_resort` isn't named if the others are enough.
pub fn Search.causes(
  edit self,
  station: StationId,
  first: Minute,
  last: Minute,
  changed: Text?,
  last_resort: Text? = none,
) -> Causes {
  claim every post in old @posts {
    if changed == post.0 { result.post_ids.has(post.0) }
  }

  // Any other post that's named had begun by then.
  claim every id in result.post_ids {
    any post in old @posts {
      post.0 == id and (changed == id or post.1.from <= max(last, old @start.minute))
    }
  }

  // What's before the start can't be run again.
  (from, through) = (max(first, @start.minute), max(last, @start.minute))
  var named = List<Int>(), suspects = List<Int>()
  for at, (id, outage) in @posts {
    invariant every done in 0..at {
      if changed == @posts[done].0 { named.has(done) }
    }

    invariant every n in named { 0 <= n < at and changed == @posts[n].0 }

    if changed == id {
      named.push(at)
    } else if outage.from <= through and @can_reach(outage, station) {
      suspects.push(at)
    }
  }

  others = suspects.filter(at => last_resort != @posts[at].0)
  if others.size < suspects.size
      and @overflows_with((copy named + others).sorted(), station, from, through) == true {
    suspects = others
  }

  // Try leaving out all of them, then each half, and so on. An outage upstream can mask one
  // downstream, so leaving out one post may free another, and the last round is repeated.
  var group = suspects.size, is_minimal = true
  while group > 0 and is_minimal {
    invariant every n in suspects { 0 <= n < @posts.size and @posts[n].1.from <= through }

    count_before = suspects.size
    var at = 0
    while at < suspects.size and is_minimal {
      rest = suspects[..at] + suspects[min(at + group, suspects.size)..]
      match @overflows_with((copy named + rest).sorted(), station, from, through) {
        some(true) => suspects = rest
        some(false) => at += group
        none => is_minimal = false
      }
    }

    if group > 1 or suspects.size == count_before { group /= 2 }
  }

  Causes { post_ids: (named + suspects).sorted().map(at => @posts[at].0), is_minimal }
}

// A post that's withdrawn or settled isn't in the search.
pub fn Search.has_post(self, id: Str) -> Bool { @positions.has(id) }

// Whether these posts alone make the station overflow in that minute. Returns none if the search
// has used up its work.
pub fn Search.are_enough(edit self, post_ids: [Text], station: StationId, minute: Minute) -> Bool? {
  chosen = post_ids.map(id => @positions.get(id) else panic("a post isn't in the search"))
  from = max(minute, @start.minute)
  @overflows_with(chosen.sorted(), station, from, from)
}

// An outage can't reach a station whose sewage leaves by another outlet.
fn Search.can_reach(self, outage: Outage, station: StationId) -> Bool {
  @outlets.get(outage.station) == @outlets.get(station)
}

// Returns none if the search has used up its work.
fn Search.overflows_with(
  edit self,
  chosen: List<Int>,
  station: StationId,
  from: Minute,
  through: Minute,
) -> Bool? {
  edit trial = @trials.get_or_insert_by(chosen, () => @start)
  if trial.minute <= through {
    if @work_left <= 0 { return none }
    further = trial.run(@network, chosen.map(at => @posts[at].1), through + 1)
    @work_left -= further.work - trial.work + work_to_start * @network.nodes.size
    trial = further
  }

  trial.timeline(station).overflows.any(spell => spell.from <= from and through < spell.until)
}
