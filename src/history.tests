// What has been posted and planned, and what each station should have been told about it. The
// forecasts come from `plain`, which starts afresh from the last new network and settles nothing.
import ./forecast { AssumedHold, Outage }
import ./minutes { Minute }
import ./network { Network, StationId }
import ./notices { Reason, Warning }
import ./plain { Diary }
import ./replay { Window }
import ./samples { Few, OutageSketch, StationSketch, hold_within, network_of }
import ./state { Post, State }
import ./timeline { Spell, Timeline }
import ./views { forecast_json }

// A step that has a length moves the post's end.
pub type Step =
  | post(OutageSketch)
  | move_start(post: Few, from: Few, length: Few?)
  | move_end(post: Few, length: Few)
  | move_hold(post: Few, hold: Few, length: Few?)
  | withdraw(post: Few)
  | replan(station: Few, sketch: StationSketch)
  | remove_or_restore_s0
  | wait(Few)

pub data History {
  window: Window,
  tick: Int,  // the minutes in one unit of a step's times
  now: Minute,
  changed_at: Minute,
  stations: [StationSketch; 5],
  has_s0: Bool = true,
  posts: Map<Text, Post> = Map(),
  base: Diary = Diary { minute: 0 },   // what happened under earlier networks
  diary: Diary = Diary { minute: 0 },  // up to the horizon of the last change
}

pub fn History.new(stations: [StationSketch; 5], window: Window, tick: Int) -> History {
  now = 30 * minutes.per_day - 100
  History { window, tick, now, changed_at: now, stations }
}

pub fn History.network(self) -> Network {
  kept = network_of(@stations).nodes.filter(node => @has_s0 or node.id != "s0")
  Network(kept.map(node => (node.id, node.station)))
}

fn History.live_posts(self) -> List<(Text, Outage)> {
  @posts.filter_map((id, post) => if post.is_withdrawn { none } else { (id, post.outage) })
}

fn History.run(self, until: Minute) -> Diary {
  @base.run(@network(), @live_posts().map(post => post.1), until)
}

// Returns none if nothing is saved, which includes a step that the routes would refuse.
pub fn History.take_step(edit self, step: Step) -> Reason? {
  earliest = @now - @window.back
  reason: Reason = match step {
    :wait(ticks) => {
      @now += 1 + ticks * ticks * @tick / 4
      return none
    }
    :post(sketch) => {
      (id, station) = ("{@posts.size}", "s{4 - sketch.station % 5}")
      if station == "s0" and not @has_s0 { return none }
      from = @new_start(sketch.from)
      until = min(from + (1 + sketch.length * sketch.length / 5) * @tick, @latest())
      hold_from = @new_hold(from, until, sketch.hold)
      outage = Outage { station, from, until, pump_rate: sketch.pump_rate, hold_from }
      @posts[id] = Post { outage, note: "", posted_by: "" }
      :posted(id)
    }
    :move_start(which, start, length) => {
      (id, outage) = try @pick(which)
      from = @new_start(start)
      until = length.map(it => @new_end(from, it)) else outage.until
      if outage.from < earliest or until <= from { return none }

      var moved = Outage { ..outage, from, until }
      if outage.hold_from is some(hold) {
        if hold >= @now {
          shifted = max(from + hold - outage.from, @now)
          moved.hold_from = if shifted < until { shifted } else { none }
        } else if from > hold or outage.until < min(@now, until) {
          return none
        }
      }

      @posts[id] = Post { outage: moved, note: "", posted_by: "" }
      :rescheduled(id)
    }
    :move_end(which, length) => {
      (id, outage) = try @pick(which)
      until = @new_end(outage.from, length)
      if min(until, outage.until) <= earliest { return none }
      if outage.hold_from is not none and outage.until < min(@now, until) { return none }
      hold_from = if (outage.hold_from else until) < until { outage.hold_from } else { none }
      @posts[id] = Post { outage: Outage { ..outage, until, hold_from }, note: "", posted_by: "" }
      :rescheduled(id)
    }
    :move_hold(which, hold, length) => {
      (id, outage) = try @pick(which)
      until = length.map(it => @new_end(outage.from, it)) else outage.until
      if min(until, outage.until) <= earliest or (outage.hold_from else @now) < @now { return none }
      hold_from = @new_hold(outage.from, until, hold)
      @posts[id] = Post { outage: Outage { ..outage, until, hold_from }, note: "", posted_by: "" }
      :rescheduled(id)
    }
    :withdraw(which) => {
      (id, outage) = try @pick(which)
      if outage.from < earliest { return none }
      @posts[id] = Post { outage, note: "", posted_by: "", is_withdrawn: true }
      :withdrawn(id)
    }
    :replan(at, sketch) => {
      @base = @run(@changed_at - @window.back)
      @stations[4 - at % 5] = sketch
      :network_changed
    }
    :remove_or_restore_s0 => {
      if @live_posts().any(((_, it)) => it.station == "s0" and it.until > @now) { return none }
      @base = @run(@changed_at - @window.back)
      @has_s0 = not @has_s0
      :network_changed
    }
  }

  @changed_at = @now
  @diary = @run(@now + @window.ahead)
  reason
}

fn History.latest(self) -> Minute { @now + @window.ahead - @tick }

fn History.new_start(self, choice: Few) -> Minute {
  @now + [0, 1, -1, 2, 4, -3, 6, 9, -6, -9][choice] * @tick
}

fn History.new_end(self, from: Minute, length: Few) -> Minute {
  min(from + 1 + length * 3 * @tick, @latest())
}

// Nobody can hold in the past.
fn History.new_hold(self, from: Minute, until: Minute, choice: Few) -> Minute? {
  if until <= @now { none } else { hold_within(max(from, @now), until, choice) }
}

// Counts back from the newest post.
fn History.pick(self, which: Few) -> (Text, Outage)? {
  posts = @live_posts().filter(((_, it)) => @has_s0 or it.station != "s0")
  if posts.is_empty() { none } else { posts[posts.size - 1 - which % posts.size] }
}

// Makes the edit that a route would.
pub fn History.write_to(self, edit state: State) {
  state.stations.clear()
  for node in @network().nodes { state.stations.insert(node.id, node.station) }
  for id, post in @posts { state.posts.put(id, post) }
}

// No liter is gained or lost where the past is settled, or in what's forecast from there.
pub fn History.expect_inboxes(self, state: State) {
  for node in @network().nodes {
    readings = @diary.at(node.id)
    outlook = state.outlooks.get(node.id) else panic("a station has no outlook")
    level = readings.first_where(it => it.minute == state.settled_until)?.began_with else 0
    expect outlook.settled.stored == level

    ahead = plain.periods(readings, @now)
    expect outlook.timeline.ahead_of(@now) == ahead

    // A notice lasts until the flows are back to normal, unless it was an all-clear before that.
    if state.notices.has(node.id) and not ahead.is_normal() {
      expect state.live_notice(node.id, @now) is not none
    }
  }

  expect state.notices.all().keys().all(station => state.stations.has(station))
}

// Checks the holds assumed by the change to a post that led from `earlier` to this.
pub fn History.expect_assumed(self, earlier: History, found: [AssumedHold]) {
  expect found.map(it => (it.station, it.from, it.liters))
    == @diary.assumed_holds(earlier.run(@now), @now)
}

// Checks the notices, acknowledgments and warnings, after the change that led from `earlier` and
// `saved` to this and `state`.
pub fn History.expect_change(
  self,
  earlier: History,
  reason: Reason,
  saved: State,
  state: State,
  notified: [StationId],
) {
  unchanged = earlier.run(@diary.minute)
  poster = @posts.get(reason.post_id() else "")?.outage.station
  settled = @run(@now - @window.back)

  for node in @network().nodes {
    id = node.id
    (told, ahead) = (plain.periods(earlier.diary.at(id), @now), plain.periods(@diary.at(id), @now))
    (had, has) = (saved.live_notice(id, @now), state.notices.get(id))
    is_open = had is not none and not told.is_normal()
    was_shown = forecast_json(told, @now)
    has_new_flows = unchanged.since(id, @now) != @diary.since(id, @now)

    // Trouble that was only ever beyond the horizon needs no all-clear.
    is_news = if poster is none {
      as_far = plain.periods(@diary.at(id).filter(it => it.minute < earlier.diary.minute), @now)
      was_shown != forecast_json(as_far, @now)
    } else {
      has_new_flows and not (told.is_normal() and ahead.is_normal())
    }

    // Nobody is asked to read a notice that has nothing new in it.
    if was_shown == forecast_json(ahead, @now) and (poster is none or not has_new_flows) {
      expect not notified.has(id)
    }

    if is_news and not notified.has(id) {
      own = @live_posts().map(post => post.1).filter(outage => outage.station == id)
      alone = settled.run(@network(), own, @diary.minute)
      expect poster == id and had is none and plain.periods(alone.at(id), @now) == ahead
    }

    began = min(first_minute(told, @now), first_minute(ahead, @now))
    is_same = unchanged.at(id).filter(it => it.minute >= began - 1)
      == @diary.at(id).filter(it => it.minute >= began - 1)
    if is_same and kinds(ahead).all(kind => kinds(told).has(kind)) { expect not notified.has(id) }

    expect notified.has(id) == (has?.revision.number == state.last_revision)
    if had is some(it) { expect state.live_notice(id, it.expires - 1) is not none }
    if has is not some(notice) { continue }
    if not notified.has(id) {
      expect had?.revision == notice.revision and had?.acknowledgment == notice.acknowledgment
    }

    // Nobody is sent to call about an overflow or a post that isn't going to happen.
    for warning in notice.warnings {
      expect ahead.overflows.any(it => it.from == warning.overflow.from)
      expect warning.causes.post_ids.all(post => @posts.get(post)?.is_withdrawn == false)
    }

    // Nobody is warned of a time at which they'd already be spilling.
    for warning in notice.warnings {
      expect ahead.overflows.all(it => not (it.from < warning.overflow.from < it.until))
    }

    // An overflow that begins when it did keeps its warning, or gets a newer one.
    for warning in had?.warnings else [] {
      from = warning.overflow.from
      if is_open and ahead.overflows.any(it => it.from == from) {
        expect notice.warnings.any(it => it.overflow.from == from)
      }
    }

    // The worst case: the next overflow is sooner than the one that they agreed to.
    if first_overflow(@diary, id, @now) is some(next)
        and next < (first_overflow(earlier.diary, id, @now) else next + 1) {
      expect notice.acknowledgment is none
    }

    expected = told.overflows.flat_map(it => List.filled_by(it.until - it.from, n => it.from + n))
    starts = told.overflows.map(spell => spell.from)
    sooner = ahead.overflows.filter(spell => {
      not expected.has(spell.from) or starts.any(start => spell.from < start < spell.until)
    })

    // Each older warning follows its overflow, unless that's gone or has a new one.
    followed = (had?.warnings else []).filter_map(warning => {
      own = try told.overflows.first_where(it => it.from == warning.overflow.from)
      next =
        try ahead.overflows.first_where(it => max(it.from, own.from) < min(it.until, own.until))
      if sooner.has(next) { none } else { some((warning, next.from)) }
    })

    older = notice.warnings.filter(warning => warning.revision < state.last_revision)
    expect older.map(it => (it.revision, it.overflow.from))
      == followed.map(it => (it.0.revision, it.1))
    for at, warning in older {
      @expect_corrected(earlier, settled, id, followed[at].0, warning)
    }

    // The new ones come first, and each revision's are in order of time.
    expect notice.warnings.size == sooner.size + older.size
    expect notice.warnings.map(it => (-it.revision, it.overflow.from)).is_sorted()
    for at, overflow in sooner {
      warning = notice.warnings[at]
      expect notice.acknowledgment is none and warning.revision == state.last_revision
      expect warning.overflow == overflow
      expect warning.was == starts.filter(start => start > overflow.from).min()

      // Where two have joined, the causes have to close the gap between them.
      last = if expected.has(overflow.from) and warning.was is some(was) {
        was - 1
      } else {
        overflow.from
      }

      if reason is :posted(post) | :rescheduled(post) { expect warning.causes.post_ids.has(post) }
      @expect_causes(settled, id, warning, last, reason.post_id())
    }

    if sooner.is_empty() {
      if is_open { expect notice.acknowledgment == had?.acknowledgment }
      if notified.has(id) and not is_open { expect notice.acknowledgment is none }
    }
  }
}

// A warning keeps its `was` and its causes for just as long as they're true.
fn History.expect_corrected(
  self,
  earlier: History,
  settled: Diary,
  station: StationId,
  had: Warning,
  has: Warning,
) {
  start = has.overflow.from
  expect has.was == if had.was is some(was) and was > start { had.was } else { none }

  unchanged = @live_posts()
    .filter(
      ((id, outage)) => earlier.posts.get(id)?.outage == outage and outage.until > settled.minute
    )
    .map(post => post.0)
  if start == had.overflow.from
      and had.causes.post_ids.all(id => unchanged.has(id))
      and @overflows_with(settled, had.causes.post_ids, station, start, start) {
    expect has.causes == had.causes
  } else {
    @expect_causes(settled, station, has, start, none)
    if @overflows_with(settled, unchanged, station, start, start) {
      expect has.causes.post_ids.all(id => unchanged.has(id))
    }
  }
}

// The posts that are named cause the overflow, up to its minute `last`. Each is needed, but for
// `always_named`.
fn History.expect_causes(
  self,
  settled: Diary,
  station: StationId,
  warning: Warning,
  last: Minute,
  always_named: Text?,
) {
  named = warning.causes.post_ids
  expect warning.causes.is_minimal and @live_posts().count(((id, _)) => named.has(id)) == named.size
  for left_out in [""] + named.filter(id => always_named != id) {
    others = named.filter(id => id != left_out)
    expect @overflows_with(settled, others, station, warning.overflow.from, last)
      == (left_out == "")
  }
}

// Whether these posts alone make the station overflow throughout `first..=last`.
fn History.overflows_with(
  self,
  settled: Diary,
  post_ids: [Text],
  station: StationId,
  first: Minute,
  last: Minute,
) -> Bool {
  (from, until) = (max(first, settled.minute), max(last, settled.minute) + 1)
  outages = @live_posts().filter(((id, _)) => post_ids.has(id)).map(post => post.1)
  readings = settled.run(@network(), outages, until).at(station)
  readings.count(it => it.minute >= from and it.is_overflow()) == until - from
}

fn first_overflow(diary: Diary, station: StationId, now: Minute) -> Minute? {
  diary.at(station).first_where(it => it.minute >= now and it.is_overflow())?.minute
}

fn lists(timeline: Timeline) -> [List<Spell>; 7] {
  Timeline { holds, paced_releases, storing, full, overflows, surges, lulls } = timeline
  [holds, paced_releases, storing, full, overflows, surges, lulls]
}

fn kinds(timeline: Timeline) -> List<Int> {
  List.filled_by(7, at => at).filter(at => not lists(timeline)[at].is_empty())
}

// When the oldest period that's under way began, or else `now`.
fn first_minute(timeline: Timeline, now: Minute) -> Minute {
  min(lists(timeline).filter_map(spells => spells.first()?.from).min() else now, now)
}
