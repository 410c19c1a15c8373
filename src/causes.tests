import ./plain { Diary }
import ./samples { Few, OutageSketch, StationSketch, network_of, outages_of, stop, town }

const start = Snapshot { minute: 0 }

// Explains the first overflow at hill, after the post called "new".
fn hill_causes(posts: List<(Text, Outage)>, max_work: Int = 1_000_000) -> Causes {
  overflows = start.run(town(), posts.map(post => post.1), 9000).timeline("hill").overflows
  var search = Search(town(), start, posts, "new", Limits { work: max_work }, 1)
  search.causes("hill", overflows[0].from, overflows[0].from, :always)
}

test "posts that play no part aren't named" {
  found = hill_causes([
    ("drained long before", stop("works", 0, 50)),
    ("elsewhere", stop("island", 1000, 1100)),
    ("later", stop("mill", 5000, 5500)),
    ("ended but not drained", stop("works", 1000, 1060)),
    ("new", stop("works", 1065, 1120)),
  ])
  expect found == Causes { post_ids: ["ended but not drained", "new"], is_minimal: true }
}

test "of two posts that say the same, one is named" {
  same = stop("works", 0, 60)
  found = hill_causes([("a", same), ("b", same), ("new", stop("works", 60, 120))])
  expect found.post_ids == ["b", "new"]
}

test "a search that's cut short still names every cause, and says so" {
  posts: List<(Text, Outage)> = [
    ("a", stop("works", 0, 60)),
    ("b", stop("mill", 0, 1)),
    ("elsewhere", stop("island", 0, 60)),
    ("new", stop("works", 60, 120)),
  ]
  expect hill_causes(posts, max_work: 0)
    == Causes { post_ids: ["a", "b", "new"], is_minimal: false }
}

const busy_day: List<(Text, Outage)> = [
  ("long ago", stop("mill", 0, 1)),
  ("long", stop("works", 100, 300)),
  ("new", stop("works", 110, 111)),
  ("lately", stop("works", 120, 121)),
  ("short", stop("works", 180, 200)),
  ("later", stop("works", 250, 400)),
]

test "a list that's cut short keeps to its share, and has the likeliest posts" {
  (share, named): (Int, List<Text>) = each(
    (1, ["new"]),
    (2, ["new", "short"]),
    (3, ["long", "new", "short"]),
    (4, ["long", "new", "lately", "short"]),
    (9, ["long ago", "long", "new", "lately", "short"]),
  )
  var search = Search(town(), start, busy_day, "new", Limits { work: 0, names: share * 10 }, 10)
  expect search.causes("hill", 190, 190, :always) == Causes { post_ids: named, is_minimal: false }
}

test "a minimal list may go over its share, until the spare names are used up" {
  var search = Search(town(), start, busy_day, "new", Limits { names: 4 }, 4)
  whole = search.causes("hill", 190, 190, :always)
  expect whole == Causes { post_ids: ["long", "new"], is_minimal: true }
  expect search.keeps(whole, "hill", 190, false)

  expect not search.keeps(whole, "hill", 190, false)
  expect search.causes("hill", 190, 190, :always) == Causes { post_ids: ["new"], is_minimal: false }
}

test "the posts that are named cause the overflow, and each is needed" (
  stations: [StationSketch; 5],
  sketches: List<OutageSketch>,
) {
  (net, outages) = (network_of(stations), outages_of(sketches))
  posts = List.filled_by(outages.size, at => ("{at}", outages[at]))
  var search = Search(net, start, posts, none, Limits { work: 1_000_000_000 }, 1)
  for station, progress in start.run(net, outages, 400).stations {
    minute = progress.timeline.overflows.last()?.from else continue
    found = search.causes(station, minute, minute, :only_if_needed)
    named = posts.filter(((id, _)) => found.post_ids.has(id)).map(post => post.1)
    expect found.is_minimal and start.run(net, named, 400).timeline(station).overflows_at(minute)
    for at in 0..named.size {
      others = named[..at] + named[at + 1..]
      expect not start.run(net, others, 400).timeline(station).overflows_at(minute)
    }
  }
}

// The stations that this one's sewage passes through.
fn course(net: Network, id: StationId) -> Set<StationId> {
  next = net.nodes.first_where(node => node.id == id)?.station.pumps_to
  Set.of([id]).union(if next is some(it) { course(net, it) } else { Set() })
}

// As a change calls it: from a settled past, with the post that changed, and with limited work.
test "the post that changed is named, with enough others, and each of those is needed" (
  stations: [StationSketch; 5],
  sketches: [OutageSketch; 6],
  which: Few,
  settled_at: u8,
  max_work: u16,
) {
  (net, outages) = (network_of(stations), outages_of(sketches))
  posts = List.filled_by(outages.size, at => ("{at}", outages[at]))
  changed = "{which % 7}"  // The last one has been withdrawn, so it isn't among them.
  settled = start.run(net, outages, settled_at / 2)
  plain_start = Diary { minute: 0 }.run(net, outages, settled.minute)

  for work in [Int(max_work), 1_000_000_000] {
    var search = Search(net, settled, posts, changed, Limits { work }, 1)
    for station, progress in settled.run(net, outages, 400).stations {
      for overflow in progress.timeline.ahead_of(settled.minute).overflows {
        found = search.causes(station, overflow.from, overflow.from, :always)
        expect found.post_ids.has(changed) == (changed != "6")
        expect found.is_minimal or work == max_work

        // However soon the search stops, it blames nobody whose sewage never meets this station's.
        for (_, outage) in posts.filter(((id, _)) => found.post_ids.has(id) and id != changed) {
          expect course(net, outage.station).has_any(course(net, station))
        }

        minute = max(overflow.from, settled.minute)
        others = if found.is_minimal { found.post_ids.filter(id => id != changed) } else { [] }
        for left_out in [""] + others {
          named = posts.filter(((id, _)) => found.post_ids.has(id) and id != left_out)
          last = plain_start.run(net, named.map(post => post.1), minute + 1).at(station).last()
          expect (last is some(it) and it.minute == minute and it.is_overflow()) == (left_out == "")
        }
      }
    }
  }
}
