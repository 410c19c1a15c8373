// When a station gets a notice, and when its acknowledgment is cleared. A station has one notice at
// most, which is revised as its forecast changes.
import ./causes { Causes }
import ./minutes { Minute }
import ./news { Findings, Verdict }
import ./timeline { Spell, Timeline }

// Why the forecast was made again. A case holds a post's id.
pub type Reason = posted(Text) | rescheduled(Text) | withdrawn(Text) | network_changed

pub fn Reason.post_id(self) -> Text? {
  match self {
    :posted(id) | :rescheduled(id) | :withdrawn(id) => id
    :network_changed => none
  }
}

// Each change to the forecast has a higher number than the last.
pub data Revision { number: Int, at: Minute, reason: Reason }

pub data Acknowledgment { by: Text, at: Minute, revision: Int }

// Says that a revision brought an overflow forward. `was` is when the next one had been expected.
// Each later change corrects all but `revision`.
pub data Warning { revision: Int, overflow: Spell, was: Minute?, causes: Causes }

// A warning while a change is being worked out. `causes` is none until the search has found them.
pub data Draft { revision: Int, overflow: Spell, was: Minute?, causes: Causes? }

fn Draft.finished(self) -> Warning {
  causes = @causes else panic("the search gives each warning its causes")
  Warning { revision: @revision, overflow: @overflow, was: @was, causes }
}

pub data Notice {
  revision: Revision,
  expires: Minute,
  acknowledgment: Acknowledgment?,
  warnings: List<Warning> = [],  // newest revision first, and then soonest first
}

// What's ahead for one station, before and after a change, and the warnings that it then needs.
pub type Shift {
  pub readonly before: Timeline,
  pub readonly after: Timeline,
  pub readonly warnings: List<Draft>,
  found: Findings,
  is_sooner: Bool,  // It brings an overflow forward.
  verdict: Verdict,
}
  claim @is_sooner == any new in @after.overflows { is_surprise(new, @before) }
  claim @verdict == news.judge(@before, @after, @is_sooner, @found)
  claim every warning in @warnings { is_true(warning.overflow, warning.was, @after) }
  claim if @is_sooner {
    is_soonest_surprise(@warnings.first()?.overflow, @before, @after)
  }

// A warning is about an overflow that's in the forecast, and any `was` is later than that starts.
spec fn is_true(overflow: Spell, was: Minute?, ahead: Timeline) -> Bool {
  ahead.overflows.has(overflow) and if was is some(minute) { overflow.from < minute }
}

// `earlier` are the station's warnings from before the change. A warning that's new or has a new
// start is left without causes, for the caller to find.
pub fn Shift.new(
  take before: Timeline,
  take after: Timeline,
  found: Findings,
  earlier: [Warning],
  revision: Int,
) -> Shift {
  claim result.before == before and result.after == after and result.found == found

  // Each overflow that's brought forward has a new warning of its own.
  claim every overflow in result.after.overflows {
    if is_surprise(overflow, before) {
      any warning in result.warnings {
        warning.overflow == overflow
          and warning.revision == revision
          and result.is_next_expected(warning.was, overflow.from)
      }
    }
  }

  // The soonest of those is listed first.
  claim if result.has_surprise() {
    is_soonest_surprise(result.warnings.first()?.overflow, before, after)
      and result.warnings[0].revision == revision
  }

  // No other warning is made up.
  claim every warning in result.warnings {
    if is_surprise(warning.overflow, before) {
      warning.revision == revision
    } else {
      any had in earlier {
        had.revision == warning.revision and (warning.was is none or warning.was == had.was)
      }
    }
  }

  sooner = after.overflows.filter(overflow => is_brought_forward(overflow, before))
  new = sooner.map(overflow => Draft {
    revision,
    overflow,
    was: next_expected(overflow, before),
    causes: none,
  })

  warnings = new + earlier.filter_map(warning => warning.follow(before, after))
  is_sooner = not sooner.is_empty()
  verdict = news.judge(before, after, is_sooner, found)
  Shift { before, after, warnings, found, is_sooner, verdict }
}

pub fn Shift.set_causes(edit self, at: Int, take causes: Causes) {
  claim @warnings.size == (old @warnings).size
  claim every n, had in old @warnings {
    @warnings[n] == if n == at { Draft { ..had, causes } } else { had }
  }

  @warnings[at].causes = causes
}

// Whether an overflow begins at a time when none was expected, or is already under way when one was
// expected to begin. So a second overflow counts too, even though the first is where it was, and
// even if the two have joined.
fn is_brought_forward(overflow: Spell, before: Timeline) -> Bool {
  not before.overflows_at(overflow.from)
    or before.overflows.any(told => overflow.from < told.from < overflow.until)
}

// When the first overflow after this one's start had been expected.
fn next_expected(overflow: Spell, before: Timeline) -> Minute? {
  before.overflows.first_where(told => told.from > overflow.from)?.from
}

// The causes of an overflow that was brought forward have to keep it going up to this minute.
// That's its first, unless it joins two that were expected, when they have to close the gap.
pub fn Shift.last_to_explain(self, overflow: Spell) -> Minute {
  if @before.overflows_at(overflow.from) and next_expected(overflow, @before) is some(was) {
    was - 1
  } else {
    overflow.from
  }
}

// Moves a warning to the first overflow that shares a minute with its own. Returns none if there
// isn't one, or if that gets a new warning.
fn Warning.follow(self, before: Timeline, after: Timeline) -> Draft? {
  // Earlier versions saved warnings whose overflows had since moved or grown.
  own = try before.first_overflow_during(@overflow)
  overflow = try after.first_overflow_during(own)
  if is_brought_forward(overflow, before) { return none }

  Draft {
    revision: @revision,
    overflow,
    was: if @was is some(was) and was > overflow.from { was } else { none },
    causes: if overflow.from == @overflow.from { @causes } else { none },
  }
}

spec fn is_surprise(new: Spell, before: Timeline) -> Bool {
  (every expected in before.overflows { new.from < expected.from or new.from >= expected.until })
    or any expected in before.overflows { new.from < expected.from < new.until }
}

spec fn Shift.has_surprise(self) -> Bool {
  any new in @after.overflows { is_surprise(new, @before) }
}

spec fn in_order(spells: [Spell]) -> Bool {
  every later in 0..spells.size {
    every at in 0..later { spells[at].from <= spells[later].from }
  }
}

// It's an overflow that's brought forward, and no sooner one is.
spec fn is_soonest_surprise(overflow: Spell?, before: Timeline, after: Timeline) -> Bool {
  overflow is some(soonest)
    and is_surprise(soonest, before)
    and if in_order(after.overflows) {
      every new in after.overflows { new.from >= soonest.from or not is_surprise(new, before) }
    }
}

// Whether `was` is when the first overflow after `minute` had been expected, or none if none was.
spec fn Shift.is_next_expected(self, was: Minute?, minute: Minute) -> Bool {
  next = was else return every told in @before.overflows { told.from <= minute }
  next > minute
    and (any told in @before.overflows { told.from == next })
    and if in_order(@before.overflows) {
      every told in @before.overflows { told.from <= minute or told.from >= next }
    }
}

spec fn Shift.has_hidden_change(self) -> Bool { @found.likeness is :hides_new_flows }

// `after` reads as `before` does, and at most adds more of the same beyond where that stopped.
spec fn Shift.shows_nothing_new(self) -> Bool {
  @found.likeness is :reads_the_same and @before.has_each_kind_in(@after)
}

spec fn Shift.is_different(self) -> Bool {
  @has_hidden_change() or (@before != @after and (@has_surprise() or not @shows_nothing_new()))
}

spec fn Warning.is_as_drafted(self, draft: Draft) -> Bool {
  draft == Draft { revision: @revision, overflow: @overflow, was: @was, causes: @causes }
}

// Returns the notice that a station has after a change, given the one that it had. The shift's
// warnings have to have their causes.
pub fn revise(earlier: Notice?, shift: Shift, revision: Revision) -> Notice? {
  // A station whose flows are the same hears nothing, and any other does, unless it's its own
  // doing.
  claim if shift.before == shift.after and not shift.has_hidden_change() {
    result?.revision == earlier?.revision
      and result?.acknowledgment == earlier?.acknowledgment
      and result?.expires == earlier?.expires
  }

  claim if shift.shows_nothing_new() and not shift.has_surprise() {
    result?.revision == earlier?.revision and result?.acknowledgment == earlier?.acknowledgment
  }

  claim if shift.is_different() and not shift.found.is_own_doing { result?.revision == revision }

  // A notice doesn't run out before the trouble does.
  claim if shift.before != shift.after
      and result is some(notice)
      and shift.after.end() is some(end) {
    notice.expires >= end
  }

  // Nor does a change take one away, or cut it short.
  claim if earlier is some(had) { result is some(has) and has.expires >= had.expires }

  // An acknowledgment is cleared by an overflow that it didn't cover, and otherwise it stands.
  claim if shift.before != shift.after and shift.has_surprise() { result?.acknowledgment is none }
  claim if earlier is some(notice) and not shift.before.is_normal() and not shift.has_surprise() {
    result?.acknowledgment == notice.acknowledgment
  }

  claim result?.acknowledgment is none or result?.acknowledgment == earlier?.acknowledgment

  // Revised or not, it has the shift's warnings, each about an overflow that's in the forecast.
  claim if result is some(notice) {
    notice.warnings.size == shift.warnings.size
      and (every at, warning in notice.warnings { warning.is_as_drafted(shift.warnings[at]) })
      and every warning in notice.warnings { is_true(warning.overflow, warning.was, shift.after) }
  }

  // The soonest new warning is still the first, whatever causes they've been given.
  claim if result is some(notice) and shift.has_surprise() {
    is_soonest_surprise(notice.warnings.first()?.overflow, shift.before, shift.after)
  }

  // Nobody counts as having agreed to an overflow that's sooner than any they were told of.
  claim if result?.acknowledgment is not none {
    every new in shift.after.overflows {
      any told in shift.before.overflows { told.from <= new.from }
    }
  }

  // Nor is the basin already spilling just before any time that they were told it would start to.
  claim if shift.before != shift.after and result?.acknowledgment is not none {
    every told in shift.before.overflows {
      every new in shift.after.overflows { told.from <= new.from or told.from >= new.until }
    }
  }

  warnings = shift.warnings.map(draft => draft.finished())
  match shift.verdict {
    :unchanged => Notice { ..(try earlier), warnings }
    :nothing_to_tell => Notice {
      ..(try earlier),
      expires: shift.expiry(earlier, revision.at),
      warnings,
    }
    :own_news if earlier is none => none
    :own_news | :news => {
      // To acknowledge an all-clear isn't to agree to new trouble.
      is_cleared = shift.before.is_normal() or shift.is_sooner
      acknowledgment = if is_cleared { none } else { earlier?.acknowledgment }
      Notice { revision, expires: shift.expiry(earlier, revision.at), acknowledgment, warnings }
    }
  }
}

// If the trouble is called off, the notice stays as an all-clear until it would have ended.
fn Shift.expiry(self, earlier: Notice?, now: Minute) -> Minute {
  trouble_ends = max(@before.end() else now, @after.end() else now)
  max(trouble_ends, earlier?.expires else trouble_ends)
}

pub fn Notice.is_live(self, now: Minute) -> Bool { now < @expires }

pub data Outdated {}

// `seen` is the revision that the operator read. The first to acknowledge it stays on record.
pub fn Notice.acknowledge(edit self, seen: Int, by: Str, now: Minute) {
  claim fails == (seen != old @revision.number)
  claim if succeeds { @status() is :acknowledged } else { self == old self }

  if seen != @revision.number { fail Outdated {} }
  if @status() is not :acknowledged {
    @acknowledgment = Acknowledgment { by, at: now, revision: seen }
  }
}

pub type Status = unacknowledged | acknowledged | changed_since_acknowledged

pub fn Notice.status(self) -> Status {
  acknowledgment = @acknowledgment else return :unacknowledged
  if acknowledgment.revision == @revision.number {
    :acknowledged
  } else {
    :changed_since_acknowledged
  }
}
