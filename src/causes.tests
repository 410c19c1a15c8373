import ./samples { OutageSketch, StationSketch, network_of, outages_of, stop, town }

const start = Snapshot { minute: 0 }

// Explains the first overflow at hill, after the post called "new".
fn hill_causes(posts: List<(Text, Outage)>, max_work: Int = 1_000_000) -> Causes {
  overflows = start.run(town(), posts.map(post => post.1), 9000).timeline("hill").overflows
  var search = Search(town(), start, posts, max_work)
  search.causes("hill", overflows[0].from, "new")
}

test "posts that play no part aren't named" {
  found = hill_causes([
    ("drained long before", stop("works", 0, 50)),
    ("elsewhere", stop("island", 1000, 1100)),
    ("later", stop("mill", 5000, 5500)),
    ("ended but not drained", stop("works", 1000, 1060)),
    ("new", stop("works", 1065, 1120)),
  ])
  expect found == Causes { post_ids: ["ended but not drained", "new"], is_minimal: true }
}

test "of two posts that say the same, one is named" {
  same = stop("works", 0, 60)
  found = hill_causes([("a", same), ("b", same), ("new", stop("works", 60, 120))])
  expect found.post_ids == ["b", "new"]
}

test "a search that's cut short still names every cause, and says so" {
  posts: List<(Text, Outage)> = [
    ("a", stop("works", 0, 60)),
    ("b", stop("island", 0, 60)),
    ("new", stop("works", 60, 120)),
  ]
  expect hill_causes(posts, max_work: 0)
    == Causes { post_ids: ["a", "b", "new"], is_minimal: false }
}

test "the posts that are named cause the overflow, and each is needed" (
  stations: [StationSketch; 5],
  sketches: List<OutageSketch>,
) {
  (net, outages) = (network_of(stations), outages_of(sketches))
  posts = List.filled_by(outages.size, at => ("{at}", outages[at]))
  var search = Search(net, start, posts, 1_000_000_000)
  for station, progress in start.run(net, outages, 400).stations {
    minute = progress.timeline.overflows.last()?.from else continue
    found = search.causes(station, minute, none)
    named = posts.filter(((id, _)) => found.post_ids.has(id)).map(post => post.1)
    expect found.is_minimal and start.run(net, named, 400).timeline(station).overflows_at(minute)
    for at in 0..named.size {
      others = named[..at] + named[at + 1..]
      expect not start.run(net, others, 400).timeline(station).overflows_at(minute)
    }
  }
}
