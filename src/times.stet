// The times that a post may have, when it's made and when a PATCH moves them.
import error
import json { Json }
import time { Timestamp }
import ./forecast { Outage }
import ./minutes { Minute }
import ./network { Rate, StationId }
import ./replay
import ./state { Note }

pub data NewPost is Json {
  starts_at: Timestamp?,
  ends_at: Timestamp,
  hold_upstream_from: Timestamp?,
  pump_liters_per_minute: Rate,
  note: Note = "",
}

// A field that's left out stays as it is, but a hold may move with the start. Null removes a hold.
pub data NewTimes { starts_at: Timestamp?, ends_at: Timestamp?, hold_upstream_from: Timestamp?? }
  where starts_at is not none or ends_at is not none or hold_upstream_from is not none,
    "must have starts_at, ends_at or hold_upstream_from"

pub NewTimes is Json { null_is_none = false }

// What a PATCH says about the hold.
type HoldRequest = left_out | removed | at(Minute)

fn NewTimes.hold_request(self) -> HoldRequest {
  match @hold_upstream_from {
    none => :left_out
    some(none) => :removed
    some(some(time)) => :at(minute_of(time))
  }
}

// Part of a minute counts as all of it.
pub fn new_outage(station: StationId, usual_rate: Rate, new: NewPost, now: Minute) -> Outage {
  claim if succeeds { result.covers_its_hold() }

  // A hold starts no sooner than the post or the time asked for, and has no minute that's over.
  claim if succeeds and result.hold_from is some(hold) {
    new.hold_upstream_from is some(time) and hold == max(minute_of(time), max(result.from, now))
  }

  start = (new.starts_at else minutes.timestamp(now)).moment()
  from = checked_start(start, now)
  error.check(
    new.pump_liters_per_minute < usual_rate,
    "pump_liters_per_minute has to be less than the station's usual rate",
    code: "not_reduced",
  )

  until = checked_end(new.ends_at, start, now)
  hold_from = new.hold_upstream_from.map(time => new_hold(minute_of(time), from, until, now))
  Outage { station, from, until, pump_rate: new.pump_liters_per_minute, hold_from }
}

pub fn rescheduled(outage: Outage, new: NewTimes, now: Minute) -> Outage {
  claim if succeeds {
    result.station == outage.station and result.pump_rate == outage.pump_rate
  }

  claim if succeeds and new.starts_at is none { result.from == outage.from }
  claim if succeeds and new.ends_at is none { result.until == outage.until }
  claim if succeeds and outage.covers_its_hold() { result.covers_its_hold() }

  // The harm: a minute that's over is never added to a hold, and leaves one only if it's cut off
  // the post's end.
  claim if succeeds and outage.covers_its_hold() {
    every minute: Minute {
      if minute < now {
        result.holds_at(minute) == (outage.holds_at(minute) and minute < result.until)
      }
    }
  }

  // What's settled isn't run again, so a change there would never reach the forecast.
  claim if succeeds {
    every minute: Minute {
      if minute < replay.earliest(now) { result.covers(minute) == outage.covers(minute) }
    }
  }

  // A hold that hasn't begun, and is left out, moves with the start.
  claim if succeeds
      and new.hold_upstream_from is none
      and outage.hold_from is some(hold)
      and hold >= now {
    shifted = max(result.from + (hold - outage.from), now)
    result.hold_from == if shifted < result.until { some(shifted) } else { none }
  }

  // Any time in the minute that's shown leaves the start as it is, however long ago that was.
  (start, from) = if new.starts_at is some(time) and minute_of(time) != outage.from {
    (time.moment(), checked_start(time.moment(), now))
  } else {
    (minutes.timestamp(outage.from).moment(), outage.from)
  }

  until = if new.ends_at is some(end) { checked_end(end, start, now) } else { outage.until }
  error.check(from < until, "starts_at has to be before the end", code: "ends_too_soon")
  if min(outage.until, until) <= replay.earliest(now) { fail settled() }
  if from != outage.from and outage.from < replay.earliest(now) { fail settled() }

  hold_from = patched_hold(outage, from, until, new.hold_request(), now)

  // The forecast would assume that upstream held in the gap, which can hide an overflow.
  if outage.hold_from is not none and outage.until < now and until > outage.until {
    fail error.conflict(
      "a hold that's over can't resume, so make a new post from the old end",
      code: "hold_over",
    )
  }

  Outage { ..outage, from, until, hold_from }
}

// Returns when the hold starts, once a PATCH has moved the post to `from..until`.
fn patched_hold(
  was: Outage,
  from: Minute,
  until: Minute,
  asked: HoldRequest,
  now: Minute,
) -> Minute? {
  // A hold starts before its post ends, and a new one no sooner than the post or the time asked
  // for.
  claim if succeeds and result is some(start) {
    start < until and match asked {
      :left_out => was.hold_from is some(hold) and start == carried_along(hold, was.from, from, now)
      :removed => false
      :at(wanted) =>
        start == max(wanted, max(from, now)) or (start == wanted and was.hold_from == start)
    }
  }

  // The harm: it never alters whether a minute that's over was held.
  claim if succeeds {
    every minute in from..min(now, until) {
      Outage { ..was, from, until, hold_from: result }.holds_at(minute)
        == Outage { ..was, from, until }.holds_at(minute)
    }
  }

  hold = was.hold_from else {
    return if asked is :at(wanted) { new_hold(wanted, from, until, now) } else { none }
  }

  // An end at or before the hold's start drops it, even if it has begun or is sent again.
  is_cut_off = until <= hold

  if hold < now {
    if from > hold {
      fail hold_begun("the start can't move past a hold that has begun")
    }

    is_allowed = match asked {
      :left_out => true
      :removed => is_cut_off
      :at(wanted) => wanted == hold
    }

    if not is_allowed {
      fail hold_begun("a hold that has begun can't be moved or removed")
    }

    return if is_cut_off { none } else { hold }
  }

  match asked {
    :left_out => {
      moved = max(hold + from - was.from, now)
      if moved < until { moved } else { none }
    }
    :removed => none
    :at(wanted) if wanted == hold and is_cut_off => none
    :at(wanted) => new_hold(wanted, from, until, now)
  }
}

// Where a hold that's left out of a PATCH goes, when the start moves from `was` to `from`.
spec fn carried_along(hold: Minute, was: Minute, from: Minute, now: Minute) -> Minute {
  if hold < now { hold } else { max(from + (hold - was), now) }
}

// Returns when a hold that's asked for starts, in a post that covers `from..until`.
fn new_hold(wanted: Minute, from: Minute, until: Minute, now: Minute) -> Minute {
  start = max(wanted, max(from, now))
  error.check(start < until, "the hold has to start before the post ends", code: "hold_too_late")
  start
}

fn minute_of(time: Timestamp) -> Minute { minutes.floor(time.moment()) }

fn checked_start(start: Moment, now: Minute) -> Minute {
  from = minutes.floor(start)
  error.check(
    from >= replay.earliest(now),
    "starts_at can't be more than {replay.days_back} days ago",
    code: "too_long_ago",
  )
  from
}

fn checked_end(ends_at: Timestamp, start: Moment, now: Minute) -> Minute {
  error.check(ends_at.moment() > start, "ends_at has to be after the start", code: "ends_too_soon")
  until = minutes.ceil(ends_at.moment())
  error.check(
    until <= replay.latest(now),
    "ends_at can't be more than {replay.days_ahead} days from now",
    code: "too_far_ahead",
  )
  until
}

// Withdrawing a post changes every minute from its start.
pub fn check_withdrawal(outage: Outage, now: Minute) {
  if outage.from < replay.earliest(now) { fail settled() }
}

fn settled() -> error.Error {
  error.conflict("what happened over {replay.days_back} days ago can't be changed", code: "settled")
}

fn hold_begun(take message: error.Sentence) -> error.Error {
  error.conflict(message, code: "hold_begun")
}
