// When a station gets a notice, and when its acknowledgment is cleared. A station has one notice at
// most, which is revised as its forecast changes.
import ./causes { Causes }
import ./minutes { Minute }
import ./timeline { Spell, Timeline }

// Why the forecast was made again. A case holds a post's id.
pub type Reason = posted(Text) | rescheduled(Text) | withdrawn(Text) | network_changed

pub fn Reason.post_id(self) -> Text? {
  match self {
    :posted(id) | :rescheduled(id) | :withdrawn(id) => id
    :network_changed => none
  }
}

// Each change to the forecast has a higher number than the last.
pub data Revision { number: Int, at: Minute, reason: Reason }

pub data Acknowledgment { by: Text, at: Minute, revision: Int }

// Says that a revision brought an overflow forward. `was` is when the next one had been expected.
pub data Warning { revision: Int, overflow: Spell, was: Minute?, causes: Causes }

pub data Notice {
  revision: Revision,
  expires: Minute,
  acknowledgment: Acknowledgment?,
  warnings: List<Warning> = [],  // newest first
}

// What's ahead for one station, before and after a change.
pub data Shift {
  before: Timeline,
  after: Timeline,
  has_hidden_change: Bool = false,  // Its flows differ in a way that the timelines don't show.
  // `after` just adds more of the same to where `before` stopped.
  only_reaches_further: Bool = false,
  is_own_doing: Bool,          // This station made the change, and only its own posts affect it.
  causes: Causes = Causes {},  // of the overflow that it brings forward, if there is one
}

// Returns the first overflow that begins at a time when none was expected, or that's already under
// way when one was expected to begin. So a second overflow counts too, even though the first is
// where it was, and even if the two have joined.
pub fn Shift.brought_forward(self) -> Spell? {
  @after.overflows.first_where(spell => {
    not @before.overflows_at(spell.from)
      or @before.overflows.any(told => spell.from < told.from < spell.until)
  })
}

// When the first overflow after this one's start had been expected.
fn Shift.next_expected(self, overflow: Spell) -> Minute? {
  @before.overflows.first_where(told => told.from > overflow.from)?.from
}

// The causes of an overflow that was brought forward have to keep it going up to this minute.
// That's its first, unless it joins two that were expected, when they have to close the gap.
pub fn Shift.last_to_explain(self, overflow: Spell) -> Minute {
  if @before.overflows_at(overflow.from) and @next_expected(overflow) is some(was) {
    was - 1
  } else {
    overflow.from
  }
}

// An earlier warning stays until its overflow is gone, is sooner than it says or gets a new one.
fn Shift.keeps(self, warning: Warning) -> Bool {
  current =
    @after.overflows.first_where(spell => spell.overlaps(warning.overflow)) else return false
  current.from >= warning.overflow.from and @brought_forward() != current
}

spec fn Shift.is_surprise(self, new: Spell) -> Bool {
  (every expected in @before.overflows { new.from < expected.from or new.from >= expected.until })
    or any expected in @before.overflows { new.from < expected.from < new.until }
}

spec fn Shift.has_surprise(self) -> Bool {
  any new in @after.overflows { @is_surprise(new) }
}

spec fn in_order(spells: [Spell]) -> Bool {
  every later in 0..spells.size {
    every at in 0..later { spells[at].from <= spells[later].from }
  }
}

spec fn Shift.is_first_surprise(self, overflow: Spell) -> Bool {
  @is_surprise(overflow)
    and if in_order(@after.overflows) {
      every new in @after.overflows { new.from >= overflow.from or not @is_surprise(new) }
    }
}

// Whether `was` is when the first overflow after `minute` had been expected, or none if none was.
spec fn Shift.is_next_expected(self, was: Minute?, minute: Minute) -> Bool {
  next = was else return every told in @before.overflows { told.from <= minute }
  next > minute
    and (any told in @before.overflows { told.from == next })
    and if in_order(@before.overflows) {
      every told in @before.overflows { told.from <= minute or told.from >= next }
    }
}

spec fn Shift.is_different(self) -> Bool {
  @has_hidden_change or (@before != @after and (@has_surprise() or not @only_reaches_further))
}

// Returns the notice that a station has after a change, given the one that it had.
pub fn revise(earlier: Notice?, shift: Shift, revision: Revision) -> Notice? {
  // A station whose flows are the same hears nothing, and any other does, unless it's its own
  // doing.
  claim if shift.before == shift.after and not shift.has_hidden_change { result == earlier }
  claim if shift.only_reaches_further and not shift.has_hidden_change and not shift.has_surprise() {
    result?.revision == earlier?.revision and result?.acknowledgment == earlier?.acknowledgment
  }

  claim if shift.is_different() and not shift.is_own_doing { result?.revision == revision }

  // A notice doesn't run out before the trouble does.
  claim if shift.before != shift.after
      and result is some(notice)
      and shift.after.end() is some(end) {
    notice.expires >= end
  }

  // Nor does a change take one away, or cut it short.
  claim if earlier is some(had) { result is some(has) and has.expires >= had.expires }

  // An acknowledgment is cleared by an overflow that it didn't cover, and otherwise it stands.
  claim if shift.before != shift.after and shift.has_surprise() { result?.acknowledgment is none }
  claim if earlier is some(notice) and not shift.before.is_normal() and not shift.has_surprise() {
    result?.acknowledgment == notice.acknowledgment
  }

  claim result?.acknowledgment is none or result?.acknowledgment == earlier?.acknowledgment

  // The notice then has a warning about the first such overflow, with the causes that were found.
  claim if shift.before != shift.after and shift.has_surprise() and result is some(notice) {
    notice.warnings.first() is some(warning)
      and warning.revision == revision.number
      and shift.after.overflows.has(warning.overflow)
      and shift.is_first_surprise(warning.overflow)
      and shift.is_next_expected(warning.was, warning.overflow.from)
      and warning.causes == shift.causes
  }

  // Each warning is about an overflow that's in the forecast.
  claim if result is some(notice) {
    every warning in notice.warnings { shift.after.overflows.has(warning.overflow) }
  }

  // No warning gives a later time than its overflow's start.
  claim if shift.is_different() and in_order(shift.after.overflows) and result is some(notice) {
    every warning in notice.warnings {
      shift.after.overflows.has(warning.overflow) or every spell in shift.after.overflows {
        not spell.overlaps(warning.overflow) or spell.from >= warning.overflow.from
      }
    }
  }

  // No other warning is made up or altered.
  claim if result is some(notice) {
    every at in 0..notice.warnings.size {
      (at == 0 and shift.has_surprise())
        or (earlier is some(old_notice) and old_notice.warnings.has(notice.warnings[at]))
    }
  }

  // Nobody counts as having agreed to an overflow that's sooner than any they were told of.
  claim if result?.acknowledgment is not none {
    every new in shift.after.overflows {
      any told in shift.before.overflows { told.from <= new.from }
    }
  }

  // Nor is the basin already spilling just before any time that they were told it would start to.
  claim if shift.before != shift.after and result?.acknowledgment is not none {
    every told in shift.before.overflows {
      every new in shift.after.overflows { told.from <= new.from or told.from >= new.until }
    }
  }

  if shift.before == shift.after and not shift.has_hidden_change { return earlier }

  // If the trouble is called off, the notice stays as an all-clear until it would have ended.
  trouble_ends = max(shift.before.end() else revision.at, shift.after.end() else revision.at)
  expires = max(trouble_ends, earlier?.expires else trouble_ends)
  if shift.only_reaches_further
      and not shift.has_hidden_change
      and shift.brought_forward() is none {
    notice = try earlier
    return Notice { ..notice, expires }
  }

  if earlier is none and shift.is_own_doing { return none }

  // An all-clear has nothing to carry over.
  standing = if shift.before.is_normal() { none } else { earlier }
  warnings = (standing?.warnings else []).filter(warning => shift.keeps(warning))
  overflow = shift.brought_forward()
    else return Notice { revision, expires, acknowledgment: standing?.acknowledgment, warnings }

  newest = Warning {
    revision: revision.number,
    overflow,
    was: shift.next_expected(overflow),
    causes: shift.causes,
  }

  Notice { revision, expires, acknowledgment: none, warnings: [newest] + warnings }
}

pub fn Notice.is_live(self, now: Minute) -> Bool { now < @expires }

pub data Outdated {}

// `seen` is the revision that the operator read. The first to acknowledge it stays on record.
pub fn Notice.acknowledge(edit self, seen: Int, by: Str, now: Minute) {
  claim fails == (seen != old @revision.number)
  claim if succeeds { @status() is :acknowledged } else { self == old self }

  if seen != @revision.number { fail Outdated {} }
  if @status() is not :acknowledged {
    @acknowledgment = Acknowledgment { by, at: now, revision: seen }
  }
}

pub type Status = unacknowledged | acknowledged | changed_since_acknowledged

pub fn Notice.status(self) -> Status {
  acknowledgment = @acknowledgment else return :unacknowledged
  if acknowledgment.revision == @revision.number {
    :acknowledged
  } else {
    :changed_since_acknowledged
  }
}
