// When, and how, one station's flows differ from those of a day without outages.
import ./flow { Basin, Flow }
import ./minutes { Minute }

// A run of minutes, which doesn't include `until`. Each minute has an amount, in liters.
pub data Spell { from: Minute, until: Minute, least: Int, most: Int, total: Int }

pub fn Spell.overlaps(self, other: Spell) -> Bool { @from < other.until and other.from < @until }

// Each list is in order of time.
pub data Timeline {
  holds: List<Spell> = [],           // The next basin limits it to nothing, or less than usual.
  paced_releases: List<Spell> = [],  // It pumps at least as usual, but the next basin limits it.
  storing: List<Spell> = [],         // Its basin isn't empty. The amount is what's stored.
  full: List<Spell> = [],
  overflows: List<Spell> = [],
  surges: List<Spell> = [],  // It receives more than usual.
  lulls: List<Spell> = [],   // It receives less than usual.
}

// Records that each minute of `from..until` began as `basin` and went as `flow`. `normal` is what
// the station pumps at that time when there's no outage.
pub fn Timeline.record(
  edit self,
  from: Minute,
  until: Minute,
  basin: Basin,
  flow: Flow,
  normal: Int,
) {
  // The harm: a station that may pump nothing is told to hold, and never that it's released.
  claim if flow.is_held and flow.pumped == 0 { @holds.last()?.until == until }
  claim if flow.pumped == 0 { @paced_releases == old @paced_releases }

  if flow.is_held and (flow.pumped == 0 or flow.pumped < normal) {
    extend(edit @holds, from, until, flow.pumped)
  } else if flow.is_held {
    extend(edit @paced_releases, from, until, flow.pumped)
  }

  // A basin that has only just emptied starts a new spell too, since its storage lasts from there.
  if basin.stored > 0 {
    extend(edit @storing, from, until, flow.stored)
  } else if flow.stored > 0 {
    @storing.push(steady_spell(from, until, flow.stored))
  }

  if is_full(basin, flow) { extend(edit @full, from, until, flow.stored) }
  if flow.overflowed > 0 { extend(edit @overflows, from, until, flow.overflowed) }

  usually_received = normal - basin.inflow
  if flow.received > usually_received { extend(edit @surges, from, until, flow.received) }
  if flow.received < usually_received { extend(edit @lulls, from, until, flow.received) }
}

// The minute in which a basin fills only counts if it overflows, since otherwise the storage lasted
// through that minute.
fn is_full(basin: Basin, flow: Flow) -> Bool {
  flow.overflowed > 0 or (basin.stored == basin.capacity and flow.stored == basin.capacity)
}

fn steady_spell(from: Minute, until: Minute, amount: Int) -> Spell {
  Spell { from, until, least: amount, most: amount, total: amount * (until - from) }
}

fn extend(edit spells: List<Spell>, from: Minute, until: Minute, amount: Int) {
  if spells.is_empty() or spells[spells.size - 1].until < from {
    spells.push(steady_spell(from, until, amount))
    return
  }

  edit last = spells[spells.size - 1]
  last.until = until
  last.least = min(last.least, amount)
  last.most = max(last.most, amount)
  last.total += amount * (until - from)
}

// Makes a hold of a paced release in which nothing is pumped. It's for a settled timeline, which
// has one hold or release at most. A release that has both kinds of minute can't be split, so it's
// dropped.
pub fn Timeline.without_empty_releases(self) -> Timeline {
  Timeline {
    ..self,
    holds: @holds + @paced_releases.filter(spell => spell.most == 0),
    paced_releases: @paced_releases.filter(spell => spell.least > 0),
  }
}

// Returns the spells that aren't over by `now`.
pub fn Timeline.ahead_of(self, now: Minute) -> Timeline {
  Timeline {
    holds: unfinished(@holds, now),
    paced_releases: unfinished(@paced_releases, now),
    storing: unfinished(@storing, now),
    full: unfinished(@full, now),
    overflows: unfinished(@overflows, now),
    surges: unfinished(@surges, now),
    lulls: unfinished(@lulls, now),
  }
}

fn unfinished(spells: [Spell], now: Minute) -> List<Spell> {
  spells.filter(spell => spell.until > now)
}

// Returns how long the basin takes to be full for the first time, from when it was last empty.
pub fn Timeline.minutes_to_fill(self) -> Int? {
  full = try @full.first()
  storing =
    @storing.first_where(spell => spell.until > full.from) else panic("a full basin is empty")
  full.from - storing.from
}

pub fn Timeline.is_normal(self) -> Bool { self == Timeline {} }

// Whether a forecast lists the same periods for both. It shows only some of each spell's amounts.
pub fn Timeline.reads_as(self, other: Timeline) -> Bool {
  Timeline { holds, paced_releases, storing, full, overflows, surges, lulls } = self
  same_periods(holds, other.holds, same_rates)
    and same_periods(paced_releases, other.paced_releases, same_rates)
    and same_periods(storing, other.storing, (a, b) => a.most == b.most)
    and same_periods(full, other.full, (_, _) => true)
    and same_periods(overflows, other.overflows, (a, b) => a.total == b.total)
    and same_periods(surges, other.surges, same_rates)
    and same_periods(lulls, other.lulls, same_rates)
}

fn same_periods(ours: [Spell], theirs: [Spell], same_amounts: fn(Spell, Spell) -> Bool) -> Bool {
  ours.size == theirs.size and every at in 0..ours.size {
    ours[at].from == theirs[at].from
      and ours[at].until == theirs[at].until
      and same_amounts(ours[at], theirs[at])
  }
}

fn same_rates(a: Spell, b: Spell) -> Bool { a.least == b.least and a.most == b.most }

fn Timeline.kinds(self) -> [List<Spell>; 7] {
  Timeline { holds, paced_releases, storing, full, overflows, surges, lulls } = self
  [holds, paced_releases, storing, full, overflows, surges, lulls]
}

// Whether it has a hold if `other` does, a surge if `other` does, and so on.
pub fn Timeline.has_each_kind_in(self, other: Timeline) -> Bool {
  (ours, theirs) = (@kinds(), other.kinds())
  every at in 0..ours.size { theirs[at].is_empty() or not ours[at].is_empty() }
}

// Returns when the last spell ends, or none if there aren't any.
pub fn Timeline.end(self) -> Minute? { @kinds().filter_map(spells => spells.last()?.until).max() }

pub fn Timeline.overflows_at(self, minute: Minute) -> Bool {
  @overflows.any(spell => spell.from <= minute < spell.until)
}

// The total of the overflows that aren't over by `now`, counting all of one that's under way.
pub fn Timeline.liters_spilled(self, now: Minute) -> Int {
  unfinished(@overflows, now).sum(spell => spell.total)
}

// Whether a hold or a paced release shares a minute with `from..until`.
pub fn Timeline.is_held_during(self, from: Minute, until: Minute) -> Bool {
  any_during(@holds, from, until) or any_during(@paced_releases, from, until)
}

fn any_during(spells: [Spell], from: Minute, until: Minute) -> Bool {
  spells.get(spells.partition_point(spell => spell.until <= from)) is some(next)
    and next.from < until
}

// Returns the first overflow that isn't over by `minute`.
pub fn Timeline.next_overflow(self, minute: Minute) -> Spell? {
  @overflows.get(@overflows.partition_point(spell => spell.until <= minute))
}

// Returns the first overflow that shares a minute with `period`.
pub fn Timeline.first_overflow_during(self, period: Spell) -> Spell? {
  next = try @next_overflow(period.from)
  if next.overlaps(period) { next } else { none }
}
