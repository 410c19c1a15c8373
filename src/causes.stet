// Finds the posts that combine to cause an overflow, by running the forecast without some of them.
// Each such run is a rerun.
import ./forecast { Outage, Progress, Snapshot }
import ./minutes { Minute }
import ./network { Network, StationId }
import ./timeline { Timeline }

// If `is_minimal`, these posts are enough to cause the overflow, and the search could leave none of
// the older ones out. Otherwise it was cut short, so some may play no part, and a list that fills
// its share may lack some that do.
pub data Causes { post_ids: List<Text> = [], is_minimal: Bool = true }

// What one change's search may use. Tests pass smaller ones.
pub data Limits {
  // The next post waits while this one looks for causes, so this limits that to about a second.
  work: Int = 25_000_000,
  // The lists share this many names equally. There can be over 300,000 lists, which couldn't be
  // saved or sent if each named 1,000 posts.
  names: Int = 500_000,
}

// The cost of setting a rerun up, for each station, in the units of `Snapshot.work`.
const work_to_start = 50

// The cost of looking a rerun up, besides one for each of its posts.
const work_to_look_up = 20

// The stations in one change share a search, since they mostly try the same sets of posts.
pub type Search {
  network: Network,
  start: Snapshot,
  posts: List<(Text, Outage)>,
  changed: Text?,             // the id of the post that the change is about
  positions: Map<Text, Int>,  // in `posts`
  outlets: Map<StationId, Int?>,
  post_outlets: List<Int?>,
  reruns: Map<List<Int>, Snapshot> = Map(),  // by the positions of the posts that were run
  work_left: Int,
  // This is counted apart, so that one long rerun can still answer for every station.
  lookup_work_left: Int,
  share: Int,        // how many posts any list may name
  spare_names: Int,  // for the minimal lists that are longer than that
}

// `list_count` is how many overflows have to be explained.
pub fn Search.new(
  network: Network,
  start: Snapshot,
  posts: [(Text, Outage)],
  changed: Text?,
  limits: Limits,
  list_count: Int,
) -> Search {
  // Only the levels matter, and each rerun would copy the timelines.
  stations =
    Map.of_pairs(start.stations.map((id, progress) => (id, Progress { stored: progress.stored })))
  outlets = Map.of(network.nodes, node => (node.id, network.outlet(node.id)))
  sorted = posts.sorted_by(((_, outage)) => outage.from)
  Search {
    network,
    start: Snapshot { minute: start.minute, stations },
    posts: sorted,
    changed,
    positions: Map.of_pairs(List.filled_by(sorted.size, at => (sorted[at].0, at))),
    outlets,
    post_outlets: sorted.map(((_, outage)) => outlets.get(outage.station) else none),
    work_left: limits.work,
    lookup_work_left: limits.work,
    share: limits.names.ceil_div(list_count),
    spare_names: limits.names,
  }
}

// When the post that changed is named. For an overflow that it brought forward, it always is, since
// it's what made the difference.
pub type Blame = always | only_if_needed

// What the causes have to explain: that the station overflows throughout `from..=through`.
data Spill { station: StationId, from: Minute, through: Minute }

// What's before the start can't be run again.
fn Search.spill(self, station: StationId, first: Minute, last: Minute) -> Spill {
  Spill { station, from: max(first, @start.minute), through: max(last, @start.minute) }
}

// Positions in `Search.posts`. Only the suspects can be left out.
data Lineup { blamed: List<Int>, suspects: List<Int> }

// The station has to overflow throughout `first..=last` under all of the posts.
pub fn Search.causes(
  edit self,
  station: StationId,
  first: Minute,
  last: Minute,
  blame: Blame,
) -> Causes {
  claim every post in old @posts {
    if (old self).is_blamed(post.0, blame) { result.post_ids.has(post.0) }
  }

  // Any other post that's named had begun by then.
  claim every id in result.post_ids {
    any post in old @posts {
      post.0 == id
        and ((old self).is_blamed(id, blame) or post.1.from <= max(last, old @start.minute))
    }
  }

  // A list that's cut short keeps to its share, or has only the post that changed.
  claim result.is_minimal
    or result.post_ids.size <= old @share
    or every id in result.post_ids { (old self).is_blamed(id, blame) }

  spill = @spill(station, first, last)
  var lineup = @line_up(spill, blame)
  if blame is :only_if_needed { @excuse_changed_post(edit lineup, spill) }

  is_narrowed = @narrow(edit lineup, spill)
  fits = @make_room(lineup.blamed.size + lineup.suspects.size, is_narrowed)
  if not fits {
    lineup.suspects = @likeliest(lineup.suspects, spill.from, @share - lineup.blamed.size)
  }

  Causes {
    post_ids: lineup.with_only(lineup.suspects).map(at => @posts[at].0),
    is_minimal: is_narrowed and fits,
  }
}

spec fn Search.is_blamed(self, id: Text, blame: Blame) -> Bool {
  blame is :always and @changed == id
}

// The blamed posts and these suspects, in order.
fn Lineup.with_only(self, suspects: [Int]) -> List<Int> { (copy @blamed + suspects).sorted() }

// The suspects are the posts that had begun by then, at stations connected to this one.
fn Search.line_up(self, spill: Spill, blame: Blame) -> Lineup {
  claim every at in 0..@posts.size {
    if @is_blamed(@posts[at].0, blame) { result.blamed.has(at) }
  }

  claim every n in result.blamed { 0 <= n < @posts.size and @is_blamed(@posts[n].0, blame) }
  claim every n in result.suspects { 0 <= n < @posts.size and @posts[n].1.from <= spill.through }

  outlet = @outlets.get(spill.station) else panic("the station isn't in the network")
  var blamed = List<Int>(), suspects = List<Int>()
  for at, (id, outage) in @posts {
    if blame is :always and @changed == id {
      blamed.push(at)
    } else if outage.from <= spill.through and @post_outlets[at] == outlet {
      suspects.push(at)
    }
  }

  Lineup { blamed, suspects }
}

// Leaves out the post that changed, if the other suspects are enough.
fn Search.excuse_changed_post(edit self, edit lineup: Lineup, spill: Spill) {
  claim lineup.blamed == old lineup.blamed
  claim every n in lineup.suspects { (old lineup.suspects).has(n) }

  others = lineup.suspects.filter(at => @changed != @posts[at].0)
  if others.size < lineup.suspects.size
      and @overflows_with(lineup.with_only(others), spill) == true {
    lineup.suspects = others
  }
}

// Leaves out each suspect that isn't needed. Returns false if the work runs out first.
//
// It tries leaving out all of them, then each half, and so on. An outage upstream can mask one
// downstream, so leaving out one post may free another, and the last round is repeated.
fn Search.narrow(edit self, edit lineup: Lineup, spill: Spill) -> Bool {
  claim lineup.blamed == old lineup.blamed
  claim every n in lineup.suspects { (old lineup.suspects).has(n) }

  var group = lineup.suspects.size
  while group > 0 {
    count_before = lineup.suspects.size
    var at = 0
    while at < lineup.suspects.size {
      rest = lineup.suspects[..at] + lineup.suspects[min(at + group, lineup.suspects.size)..]
      are_enough = @overflows_with(lineup.with_only(rest), spill) else return false
      if are_enough { lineup.suspects = rest } else { at += group }
    }

    if group > 1 or lineup.suspects.size == count_before { group /= 2 }
  }

  true
}

// Whether an earlier search's causes can stay, since they alone still make the station overflow in
// that minute. They have to be unchanged posts. So with no work left to try them, they're taken to
// do what they did, unless the network is new.
pub fn Search.keeps(
  edit self,
  causes: Causes,
  station: StationId,
  minute: Minute,
  is_replanned: Bool,
) -> Bool {
  chosen = causes.post_ids.map(id => @positions.get(id) else panic("a post isn't in the search"))
  spill = @spill(station, minute, minute)
  are_enough = @overflows_with(chosen.sorted(), spill) else (not is_replanned)
  are_enough and @make_room(chosen.size, causes.is_minimal)
}

// Returns whether a list of this size may be kept. Only a minimal one may go over its share.
fn Search.make_room(edit self, size: Size, is_minimal: Bool) -> Bool {
  if size <= @share { return true }
  if not is_minimal or size > @spare_names { return false }
  @spare_names -= size
  true
}

// Picks the posts that hadn't ended by `minute` and then the others, each by latest start.
fn Search.likeliest(self, suspects: [Int], minute: Minute, count: Int) -> List<Int> {
  claim result.size <= max(count, 0) and every at in result { suspects.has(at) }

  var picked = List<Int>()
  for has_ended in [false, true] {
    for at in reverse suspects {
      if picked.size >= count { return picked }
      if (@posts[at].1.until <= minute) == has_ended { picked.push(at) }
    }
  }

  picked
}

// Whether these posts alone cause the spill, or none if the search has used up its work.
fn Search.overflows_with(edit self, chosen: List<Int>, spill: Spill) -> Bool? {
  if @lookup_work_left <= 0 { return none }
  @lookup_work_left -= work_to_look_up + chosen.size

  if (@reruns.get(chosen)?.minute else @start.minute) <= spill.through {
    if @work_left <= 0 { return none }
    paused = @reruns.swap_remove(chosen) else @start
    work_before = paused.work
    var further = paused.run(@network, chosen.map(at => @posts[at].1), spill.through + 1)
    @work_left -= further.work - work_before + work_to_start * @network.nodes.size

    // Only the overflows are kept, which saves most of a rerun's memory.
    for _, edit it in further.stations {
      it.timeline = Timeline { overflows: replace(edit it.timeline.overflows, []) }
    }

    @reruns[chosen] = further
  }

  rerun = @reruns.get(chosen) else panic("it has just been run")
  progress = rerun.stations.get(spill.station) else panic("the station isn't in the network")
  progress.timeline.next_overflow(spill.from) is some(spell)
    and spell.from <= spill.from
    and spill.through < spell.until
}
