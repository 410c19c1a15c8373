// Finds the posts that combine to cause an overflow, by running the forecast without some of them.
import ./forecast { Outage, Progress, Snapshot }
import ./minutes { Minute }
import ./network { Network, StationId }
import ./timeline { Timeline }

// If `is_minimal`, these posts are enough to cause the overflow, and the search could leave none of
// the older ones out. Otherwise it was cut short, so some may play no part, and a list that fills
// its share may lack some that do.
pub data Causes { post_ids: List<Text> = [], is_minimal: Bool = true }

// What one change's search may use. Tests pass smaller ones.
pub data Limits {
  // The next post waits while this one looks for causes, so this limits that to about a second.
  work: Int = 25_000_000,
  // The lists share this many names equally. There can be over 300,000 lists, which couldn't be
  // saved or sent if each named 1,000 posts.
  names: Int = 500_000,
}

// The cost of setting a trial up, for each station, in the units of `Snapshot.work`.
const work_to_start = 50

// The cost of looking a trial up, besides one for each of its posts.
const work_to_look_up = 20

// The stations in one change share a search, since they mostly try the same sets of posts.
pub type Search {
  network: Network,
  start: Snapshot,
  posts: List<(Text, Outage)>,
  positions: Map<Text, Int>,  // in `posts`
  outlets: Map<StationId, Int?>,
  post_outlets: List<Int?>,
  trials: Map<List<Int>, Snapshot> = Map(),  // by the positions of the posts that were run
  work_left: Int,
  // This is counted apart, so that one long trial can still answer for every station.
  lookup_work_left: Int,
  share: Int,        // how many posts any list may name
  spare_names: Int,  // for the minimal lists that are longer than that
}

// `list_count` is how many overflows have to be explained.
pub fn Search.new(
  network: Network,
  start: Snapshot,
  posts: [(Text, Outage)],
  limits: Limits,
  list_count: Int,
) -> Search {
  // Only the levels matter, and each trial would copy the timelines.
  stations =
    Map.of_pairs(start.stations.map((id, progress) => (id, Progress { stored: progress.stored })))
  outlets = Map.of(network.nodes, node => (node.id, network.outlet(node.id)))
  sorted = posts.sorted_by(((_, outage)) => outage.from)
  Search {
    network,
    start: Snapshot { minute: start.minute, stations },
    posts: sorted,
    positions: Map.of_pairs(List.filled_by(sorted.size, at => (sorted[at].0, at))),
    outlets,
    post_outlets: sorted.map(((_, outage)) => outlets.get(outage.station) else none),
    work_left: limits.work,
    lookup_work_left: limits.work,
    share: limits.names.ceil_div(list_count),
    spare_names: limits.names,
  }
}

// The station has to overflow throughout `first..=last` under all of the posts. `changed` is always
// named, since it's what made the difference. `last_resort` isn't named if the others are enough.
pub fn Search.causes(
  edit self,
  station: StationId,
  first: Minute,
  last: Minute,
  changed: Text?,
  last_resort: Text? = none,
) -> Causes {
  claim every post in old @posts {
    if changed == post.0 { result.post_ids.has(post.0) }
  }

  // Any other post that's named had begun by then.
  claim every id in result.post_ids {
    any post in old @posts {
      post.0 == id and (changed == id or post.1.from <= max(last, old @start.minute))
    }
  }

  // A list that's cut short keeps to its share, or has only the post that changed.
  claim result.is_minimal
    or result.post_ids.size <= old @share
    or every id in result.post_ids { changed == id }

  // What's before the start can't be run again.
  (from, through) = (max(first, @start.minute), max(last, @start.minute))

  // An outage can't reach a station whose sewage leaves by another outlet.
  outlet = @outlets.get(station) else panic("the station isn't in the network")
  var named = List<Int>(), suspects = List<Int>()
  for at, (id, outage) in @posts {
    invariant every done in 0..at {
      if changed == @posts[done].0 { named.has(done) }
    }

    invariant every n in named { 0 <= n < at and changed == @posts[n].0 }

    if changed == id {
      named.push(at)
    } else if outage.from <= through and @post_outlets[at] == outlet {
      suspects.push(at)
    }
  }

  others = suspects.filter(at => last_resort != @posts[at].0)
  if others.size < suspects.size
      and @overflows_with((copy named + others).sorted(), station, from, through) == true {
    suspects = others
  }

  // Try leaving out all of them, then each half, and so on. An outage upstream can mask one
  // downstream, so leaving out one post may free another, and the last round is repeated.
  var group = suspects.size, is_minimal = true
  while group > 0 and is_minimal {
    invariant every n in suspects { 0 <= n < @posts.size and @posts[n].1.from <= through }

    count_before = suspects.size
    var at = 0
    while at < suspects.size and is_minimal {
      rest = suspects[..at] + suspects[min(at + group, suspects.size)..]
      match @overflows_with((copy named + rest).sorted(), station, from, through) {
        some(true) => suspects = rest
        some(false) => at += group
        none => is_minimal = false
      }
    }

    if group > 1 or suspects.size == count_before { group /= 2 }
  }

  if not @make_room(named.size + suspects.size, is_minimal) {
    suspects = @likeliest(suspects, from, @share - named.size)
    is_minimal = false
  }

  Causes { post_ids: (named + suspects).sorted().map(at => @posts[at].0), is_minimal }
}

// Whether an earlier search's causes can stay, since they alone still make the station overflow in
// that minute. They have to be unchanged posts. So with no work left to try them, they're taken to
// do what they did, unless the network is new.
pub fn Search.keeps(
  edit self,
  causes: Causes,
  station: StationId,
  minute: Minute,
  is_replanned: Bool,
) -> Bool {
  chosen = causes.post_ids.map(id => @positions.get(id) else panic("a post isn't in the search"))
  from = max(minute, @start.minute)
  are_enough = @overflows_with(chosen.sorted(), station, from, from) else (not is_replanned)
  are_enough and @make_room(chosen.size, causes.is_minimal)
}

// Returns whether a list of this size may be kept. Only a minimal one may go over its share.
fn Search.make_room(edit self, size: Size, is_minimal: Bool) -> Bool {
  if size <= @share { return true }
  if not is_minimal or size > @spare_names { return false }
  @spare_names -= size
  true
}

// Picks the posts that hadn't ended by `minute` and then the others, each by latest start.
fn Search.likeliest(self, suspects: [Int], minute: Minute, count: Int) -> List<Int> {
  claim result.size <= max(count, 0) and every at in result { suspects.has(at) }

  var picked = List<Int>()
  for has_ended in [false, true] {
    for at in reverse suspects {
      if picked.size >= count { return picked }
      if (@posts[at].1.until <= minute) == has_ended { picked.push(at) }
    }
  }

  picked
}

// Returns none if the search has used up its work.
fn Search.overflows_with(
  edit self,
  chosen: List<Int>,
  station: StationId,
  from: Minute,
  through: Minute,
) -> Bool? {
  if @lookup_work_left <= 0 { return none }
  @lookup_work_left -= work_to_look_up + chosen.size

  if (@trials.get(chosen)?.minute else @start.minute) <= through {
    if @work_left <= 0 { return none }
    paused = @trials.swap_remove(chosen) else @start
    work_before = paused.work
    var further = paused.run(@network, chosen.map(at => @posts[at].1), through + 1)
    @work_left -= further.work - work_before + work_to_start * @network.nodes.size

    // Only the overflows are kept, which saves most of a trial's memory.
    for _, edit it in further.stations {
      it.timeline = Timeline { overflows: replace(edit it.timeline.overflows, []) }
    }

    @trials[chosen] = further
  }

  trial = @trials.get(chosen) else panic("the trial has been run")
  progress = trial.stations.get(station) else panic("the station isn't in the network")
  progress.timeline.next_overflow(from) is some(spell)
    and spell.from <= from
    and through < spell.until
}
