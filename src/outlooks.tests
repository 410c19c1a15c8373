import ./causes { Causes, Limits }
import ./forecast { Outage }
import ./history { History, Step }
import ./network { Station }
import ./plain { Diary }
import ./samples { Few, OutageSketch, StationSketch, network_of, outages_of, stop, town }
import ./state { Post }
import ./timeline { Spell, Timeline }
import ./views { forecast_json }
import ./flow

const day = minutes.per_day

fn planned(net: Network) -> State {
  var state = State {}
  for node in net.nodes { state.stations.insert(node.id, node.station) }

  state
}

// Does what `publish` does, and returns the stations that were notified.
fn change(
  edit state: State,
  reason: Reason,
  now: Minute,
  make_edit: fn(edit State),
) -> List<StationId> {
  saved = copy state
  make_edit(edit state)
  outcome = prepare(saved, state, reason, now, Window {}).run()
  apply(edit state, outcome)
}

fn refresh(edit state: State, now: Minute) -> List<StationId> {
  change(edit state, :network_changed, now, _ => {})
}

fn post(edit state: State, id: Str, outage: Outage, now: Minute) -> List<StationId> {
  change(edit state, :posted(id), now, it => it.posts.put(id, Post {
    outage,
    note: "",
    posted_by: "",
  }))
}

fn move_end(edit state: State, id: Str, until: Minute, now: Minute) -> List<StationId> {
  change(edit state, :rescheduled(id), now, it => {
    expect it.posts.update(id, row => { row.outage.until = until })
  })
}

fn withdraw(edit state: State, id: Str, now: Minute) -> List<StationId> {
  change(edit state, :withdrawn(id), now, it => {
    expect it.posts.update(id, row => { row.is_withdrawn = true })
  })
}

test "what was stored long ago is still there, once its post is settled" {
  var state = planned(town())
  _ = post(edit state, "stop", stop("island", 0, 60), 0)
  _ = post(edit state, "slow", Outage { ..stop("island", 60, 30 * day), pump_rate: 10 }, 0)
  first = state.timeline("island")
  expect first.full[0].from == 50 and first.full[0].until == 30 * day

  for now in [7 * day, 7 * day + 55, 20 * day] {
    expect refresh(edit state, now).is_empty()
    expect state.timeline("island") == first.ahead_of(now)
  }

  _ = post(edit state, "again", stop("island", 21 * day, 22 * day), 20 * day)
  expect state.timeline("island").overflows[0].from == 21 * day
}

test "posts still count after a clock that was far ahead is put right" {
  var state = planned(town())
  _ = post(edit state, "before", stop("island", 100, 200), 0)
  _ = refresh(edit state, 400 * day)
  _ = post(edit state, "after", stop("hill", 100, 200), 10)
  expect state.timeline("island").overflows_at(150) and state.timeline("hill").overflows_at(130)
}

test "a station that withdraws its own post is told of the neighbor's that it had masked" {
  var state = planned(town())
  _ = post(edit state, "own", stop("hill", 0, 300), 0)
  _ = post(edit state, "neighbor's", stop("mill", 0, 100), 0)
  expect state.live_notice("hill", 0) is none

  expect withdraw(edit state, "own", 0).has("hill")
  expect state.live_notice("hill", 0) is not none and state.timeline("hill").holds[0].from == 30
}

fn with_long_lull() -> State {
  var state = planned(Network([
    ("big", Station { capacity: 90_000, pump_rate: 200, inflow: [100], pumps_to: "works" }),
    ("small", Station { capacity: 900, pump_rate: 20, inflow: [10], pumps_to: "works" }),
    ("works", Station { capacity: 900, pump_rate: 600, inflow: [100], pumps_to: none }),
  ]))
  _ = post(edit state, "slow", Outage { ..stop("big", 0, 600), pump_rate: 50 }, 0)
  _ = post(edit state, "first", stop("small", 100, 110), 0)
  state
}

test "a station is told of new flows, even if its periods keep their lengths, peaks and totals" {
  var state = with_long_lull()
  shown = state.timeline("works")

  // Small catches up within the one long lull at works.
  expect post(edit state, "second", stop("small", 300, 310), 0) == ["works"]
  expect move_end(edit state, "second", 315, 0) == ["works"]
  expect move_end(edit state, "second", 315, 0).is_empty()
  expect move_end(edit state, "second", 305, 0) == ["works"]
  expect withdraw(edit state, "second", 0) == ["works"]

  // It's only news while some of it is still to come.
  expect post(edit state, "just in time", stop("small", 400, 410), 419) == ["works"]
  expect post(edit state, "too late", stop("small", 450, 460), 470).is_empty()
  expect state.timeline("works") == shown
}

test "a station is told of a new start that only shows in its flows" {
  var state = with_long_lull()
  _ = post(edit state, "moved", stop("small", 300, 310), 0)
  shown = state.timeline("works")

  for (from, until) in [(400, 410), (405, 410), (200, 205)] {
    notified = change(edit state, :rescheduled("moved"), 0, it => {
      expect it.posts.update("moved", row => { row.outage = stop("small", from, until) })
    })

    expect notified == ["works"] and state.timeline("works") == shown
  }
}

test "a backlog that outlasts the forecast isn't news each time that the forecast reaches further" {
  // A day's stop at slow takes 99 days to drain.
  var state = planned(Network([
    ("slow", Station { capacity: 900_000, pump_rate: 100, inflow: [99], pumps_to: "works" }),
    ("works", Station { capacity: 900, pump_rate: 600, inflow: [100], pumps_to: none }),
    ("island", Station { capacity: 500, pump_rate: 50, inflow: [10], pumps_to: none }),
  ]))
  expect post(edit state, "stop", stop("slow", 0, day), 0) == ["works"]
  expect post(edit state, "elsewhere", stop("island", 5, 10), 5).is_empty()
  expect refresh(edit state, 40 * day).is_empty()

  expect state.live_notice("works", 100 * day - 1)?.revision.number == 1
  expect state.live_notice("works", 100 * day) is none
    and state.live_notice("slow", 40 * day) is none
}

test "any change corrects a warning that an earlier version left as it was written" {
  var state = planned(town())
  _ = post(edit state, "a", stop("works", 100, 220), 0)
  _ = post(edit state, "b", stop("works", each(80, 100), 220), 0)
  stale = state.notices.get("mill") else panic("mill has a notice")
  (gone, left) = each(("a", "b"), ("b", "a"))
  _ = withdraw(edit state, gone, 0)
  state.notices.put("mill", stale)

  expect post(edit state, "elsewhere", stop("island", 0, 5), 0).is_empty()
  warnings = state.notices.get("mill")?.warnings else []
  expect warnings.map(it => it.overflow) == state.timeline("mill").overflows
  expect warnings[0].causes.post_ids == [left]
}

test "any change corrects a release of nothing that an earlier version settled, and says so once" {
  // Hill is full within hours. From then on it may pump nothing, or else just its inflow.
  rate = each(0, 200)
  var state = planned(town())
  _ = post(edit state, "first", stop("mill", 0, 120), 0)
  _ = post(edit state, "long", Outage { ..stop("mill", 120, 20 * day), pump_rate: rate }, 0)
  _ = refresh(edit state, 8 * day)

  stale = Spell { from: 600, until: day, least: 0, most: rate / 2, total: rate }
  expect state.outlooks.update("hill", row => {
    row.settled.timeline = Timeline { ..row.settled.timeline, holds: [], paced_releases: [stale] }
    row.timeline = Timeline {
      ..row.timeline,
      holds: [],
      paced_releases: [Spell { ..stale, until: 20 * day }],
    }
  })

  expect refresh(edit state, 8 * day) == ["hill"]
  expect refresh(edit state, 8 * day).is_empty()
  Timeline { holds, paced_releases, .. } = state.timeline("hill")
  expect paced_releases.all(it => it.least > 0)
  if rate == 0 { expect holds[0].from == 600 } else { expect paced_releases[0].from == day }
}

test "with no time to check them, causes stay unless their part of the network is new" {
  var state = planned(town())
  _ = post(edit state, "needless", stop("mill", 0, 1), 0)
  _ = post(edit state, "cause", stop("works", 100, 220), 0)

  saved = copy state
  station = each("island", "works")
  expect state.stations.update(station, row => { row.pump_rate += 1 })
  replay = prepare(saved, state, :network_changed, 0, Window {})
  _ = apply(edit state, Replay { ..replay, limits: Limits { work: 0 } }.run())
  expect state.notices.get("hill")?.warnings[0].causes
    == if station == "island" {
      Causes { post_ids: ["cause"], is_minimal: true }
    } else {
      Causes { post_ids: ["needless", "cause"], is_minimal: false }
    }
}

// The worst that can happen: an operator relies on a notice, or on having none, and is wrong.
test "after any posts, each inbox agrees with a forecast made from scratch" (
  stations: [StationSketch; 5],
  sketches: List<OutageSketch>,
  pause: Few,
) {
  (net, outages) = (network_of(stations), outages_of(sketches))
  var state = planned(net), told = from_scratch(net, [])
  for count in 1..=outages.size {
    (now, id) = (count * pause, "{count}")
    notified = post(edit state, id, outages[count - 1], now)
    truth = from_scratch(net, outages[..count])

    for station, _ in truth.stations {
      (before, after) =
        (told.timeline(station).ahead_of(now), truth.timeline(station).ahead_of(now))
      alone = from_scratch(net, outages[..count].filter(outage => outage.station == station))
      expect state.timeline(station) == after
      if forecast_json(before, now) == forecast_json(after, now)
          and flows_ahead(net, outages[..count - 1], station, now)
            == flows_ahead(net, outages[..count], station, now) {
        expect not notified.has(station)
      } else if station != outages[count - 1].station {
        expect notified.has(station)
      }

      var notice = state.live_notice(station, now) else {
        expect after.is_normal() or after == alone.timeline(station).ahead_of(now)
        continue
      }

      if after.overflows.first() is some(next)
          and before.overflows.all(spell => next.from < spell.from) {
        expect notice.acknowledgment is none and notice.warnings[0].causes.post_ids.has(id)
      }

      notice.acknowledge(notice.revision.number, "ann", now)
      state.notices.put(station, notice)
    }

    told = truth
  }
}

fn from_scratch(net: Network, outages: [Outage]) -> Snapshot {
  Snapshot { minute: 0 }.run(net, outages, 60 * day)
}

fn flows_ahead(
  net: Network,
  outages: [Outage],
  station: StationId,
  now: Minute,
) -> List<(Minute, flow.Flow)> {
  Diary { minute: 0 }.run(net, outages, 60 * day).since(station, now)
}

// Takes each step on the saved state and on a plain history, and checks the one against the other.
fn follow(start: History, steps: [Step]) {
  var history = copy start, state = planned(start.network())
  _ = apply(edit state, prepare(state, state, :network_changed, start.now, start.window).run())
  for step in steps {
    (earlier, saved) = (copy history, copy state)
    if history.take_step(step) is some(reason) {
      history.write_to(edit state)
      outcome = prepare(saved, state, reason, history.now, history.window).run()
      notified = apply(edit state, outcome)
      history.expect_change(earlier, reason, saved, state, notified)
      if reason is not :network_changed { history.expect_assumed(earlier, outcome.assumed_holds) }
    }

    history.expect_inboxes(state)

    // Everyone acknowledges at once, so that each change has something to clear.
    for (station, found) in state.notices.all().to_list() {
      var notice = found
      notice.acknowledge(notice.revision.number, "ann", history.now)
      state.notices.put(station, notice)
    }
  }
}

test "through any changes and waits, each station is told what a plain run finds" (
  stations: [StationSketch; 5],
  first: [OutageSketch; 2],
  steps: [Step; 12],
) {
  // Here a post is settled after two hours, and a backlog often outlasts the forecast.
  start = History(stations, Window { back: 120, ahead: 260 }, tick: 13)
  follow(start, first.map(it => Step.post(it)) + steps)
}

test "over days, with the real week and horizon, each station is told what a plain run finds" (
  stations: [StationSketch; 5],
  first: OutageSketch,
  steps: [Step; 4],
) {
  set_time_limit(120s)
  follow(History(stations, Window {}, tick: 13 * 60 + 7), [Step.post(first)] + steps)
}

test "through small changes within a long outage, each station is told what a plain run finds" (
  stations: [StationSketch; 5],
  long: OutageSketch,
  short: [OutageSketch; 3],
  pumps: [Few; 2],
) {
  // Such changes often don't show in a forecast. The long outage began nine ticks ago and is still
  // going on. The others ended five or two ago.
  first = Step.post(OutageSketch { ..long, from: 9, length: 9 })
  past = short.map(it => Step.post(OutageSketch { ..it, from: [8, 5][it.from % 2], length: 0 }))
  replans = pumps.map(at => {
    station = stations[4 - at % 5]
    Step.replan(at, StationSketch { ..station, spare: (station.spare + 1) % 10 })
  })

  follow(History(stations, Window { back: 120, ahead: 260 }, tick: 13), [first] + past + replans)
}

// Makes most of the posts cause overflows, so that there are many warnings.
fn wet_history(stations: [StationSketch; 5], first: [OutageSketch]) -> (History, List<Step>) {
  var busy = stations
  for edit station in busy { station.even_hours = 9 - station.even_hours / 2 }

  stops = first.map(it => Step.post(OutageSketch { ..it, length: 3 + it.length / 2 }))
  (History(busy, Window { back: 120, ahead: 260 }, tick: 13), stops)
}

test "where most posts cause overflows, each station is told what a plain run finds" (
  stations: [StationSketch; 5],
  first: [OutageSketch; 5],
  steps: [Step; 10],
) {
  (start, stops) = wet_history(stations, first)
  follow(start, stops + steps)
}

test "however soon the search stops, only the causes differ, and they're live posts that fit" (
  stations: [StationSketch; 5],
  first: [OutageSketch; 5],
  steps: [Step; 10],
  work: Few,
  names: Few,
) {
  (start, stops) = wet_history(stations, first)
  limits = Limits { work: work * work * 500, names: 1 + names }
  var history = copy start, state = planned(start.network())
  for step in stops + steps {
    reason = history.take_step(step) else continue
    saved = copy state
    history.write_to(edit state)
    replay = prepare(saved, state, reason, history.now, history.window)
    var unhurried = copy state
    expect apply(edit state, Replay { ..replay, limits }.run())
      == apply(edit unhurried, replay.run())

    (warnings, whole) = (all_warnings(state), all_warnings(unhurried))
    expect warnings.map(it => (it.revision, it.overflow, it.was))
      == whole.map(it => (it.revision, it.overflow, it.was))

    named = warnings.flat_map(it => it.causes.post_ids)
    expect named.all(id => state.posts.get(id)?.is_withdrawn == false)
    expect named.size <= 2 * limits.names + warnings.size
  }
}

fn all_warnings(state: State) -> List<notices.Warning> {
  state.notices.all().values().flat_map(notice => notice.warnings)
}
