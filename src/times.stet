// The times that a post may have, when it's made and when a PATCH moves them.
import error
import json { Json }
import time { Timestamp }
import ./forecast { Outage }
import ./minutes { Minute }
import ./network { Rate, StationId }
import ./replay
import ./state { Note }

pub data NewPost is Json {
  starts_at: Timestamp?,
  ends_at: Timestamp,
  hold_upstream_from: Timestamp?,
  pump_liters_per_minute: Rate,
  note: Note = "",
}

// A field that's left out stays as it is, but a hold may move with the start. Null removes a hold.
pub data NewTimes { starts_at: Timestamp?, ends_at: Timestamp?, hold_upstream_from: Timestamp?? }
  where starts_at is not none or ends_at is not none or hold_upstream_from is not none,
    "must have starts_at, ends_at or hold_upstream_from"

pub NewTimes is Json { null_is_none = false }

// Part of a minute counts as all of it.
pub fn new_outage(station: StationId, usual_rate: Rate, new: NewPost, now: Minute) -> Outage {
  claim if succeeds { result.covers_its_hold() }

  start = (new.starts_at else minutes.timestamp(now)).moment()
  from = checked_start(start, now)
  error.check(
    new.pump_liters_per_minute < usual_rate,
    "pump_liters_per_minute has to be less than the station's usual rate",
    code: "not_reduced",
  )

  until = checked_end(new.ends_at, start, now)
  outage = Outage { station, from, until, pump_rate: new.pump_liters_per_minute }
  with_hold(outage, minute_of(new.hold_upstream_from), now)
}

pub fn rescheduled(outage: Outage, new: NewTimes, now: Minute) -> Outage {
  claim if succeeds {
    result.station == outage.station and result.pump_rate == outage.pump_rate
  }

  claim if succeeds and new.starts_at is none { result.from == outage.from }
  claim if succeeds and new.ends_at is none { result.until == outage.until }
  claim if succeeds and outage.covers_its_hold() { result.covers_its_hold() }

  // The harm: a minute that's over is never added to a hold, and leaves one only if it's cut off
  // the post's end.
  claim if succeeds and outage.covers_its_hold() {
    every minute: Minute {
      if minute < now {
        result.holds_at(minute) == (outage.holds_at(minute) and minute < result.until)
      }
    }
  }

  // What's settled isn't run again, so a change there would never reach the forecast.
  claim if succeeds {
    every minute: Minute {
      if minute < replay.earliest(now) { result.covers(minute) == outage.covers(minute) }
    }
  }

  // A hold that hasn't begun, and is left out, moves with the start.
  claim if succeeds
      and new.hold_upstream_from is none
      and outage.hold_from is some(hold)
      and hold >= now {
    shifted = max(result.from + (hold - outage.from), now)
    result.hold_from == if shifted < result.until { some(shifted) } else { none }
  }

  // Any time in the minute that's shown leaves the start as it is, however long ago that was.
  (start, from) = if new.starts_at is some(time) and minute_of(time) != outage.from {
    (time.moment(), checked_start(time.moment(), now))
  } else {
    (minutes.timestamp(outage.from).moment(), outage.from)
  }

  until = if new.ends_at is some(end) { checked_end(end, start, now) } else { outage.until }
  error.check(from < until, "starts_at has to be before the end", code: "ends_too_soon")
  if min(outage.until, until) <= replay.earliest(now) { fail settled() }
  if from != outage.from and outage.from < replay.earliest(now) { fail settled() }

  started = with_start(outage, from, new.hold_upstream_from is not none, now)
  asked = if new.hold_upstream_from is some(time) { minute_of(time) } else { started.hold_from }
  moved = with_hold(Outage { ..started, until }, asked, now)

  // The forecast would assume that upstream held in the gap, which can hide an overflow.
  if outage.hold_from is not none and outage.until < now and until > outage.until {
    fail error.conflict(
      "a hold that's over can't resume, so make a new post from the old end",
      code: "hold_over",
    )
  }

  moved
}

fn minute_of(time: Timestamp?) -> Minute? { time.map(it => minutes.floor(it.moment())) }

// This can leave the hold at or after the post's end, for `with_hold` to drop.
fn with_start(outage: Outage, from: Minute, is_hold_sent: Bool, now: Minute) -> Outage {
  hold = outage.hold_from else return Outage { ..outage, from }
  if hold < now {
    if from > hold {
      fail error.conflict("the start can't move past a hold that has begun", code: "hold_begun")
    }

    return Outage { ..outage, from }
  }

  hold_from = if is_hold_sent { max(hold, from) } else { max(hold + from - outage.from, now) }
  Outage { ..outage, from, hold_from }
}

// `outage` has its new start and end, and its hold is where `with_start` left it.
fn with_hold(outage: Outage, asked: Minute?, now: Minute) -> Outage {
  claim if succeeds { result == Outage { ..outage, hold_from: result.hold_from } }

  // A hold starts before its post ends, and a new one no sooner than the post or the time asked
  // for.
  claim if succeeds and result.hold_from is some(from) {
    from < outage.until
      and asked is some(wanted)
      and (from == max(wanted, max(outage.from, now))
        or (from == wanted and outage.hold_from == from))
  }

  // The harm: it never alters whether a minute that's over was held.
  claim if succeeds {
    every minute in outage.from..min(now, outage.until) {
      result.holds_at(minute) == outage.holds_at(minute)
    }
  }

  // An end at or before the hold's start drops the hold, even one that has begun.
  kept = if outage.hold_from is some(from) and from < outage.until { from } else { none }
  if asked == outage.hold_from or asked == kept { return Outage { ..outage, hold_from: kept } }

  if outage.hold_from is some(from) and from < now {
    fail error.conflict("a hold that has begun can't be moved or removed", code: "hold_begun")
  }

  wanted = asked else return Outage { ..outage, hold_from: none }
  hold_from = max(wanted, max(outage.from, now))
  error.check(
    hold_from < outage.until,
    "the hold has to start before the post ends",
    code: "hold_too_late",
  )
  Outage { ..outage, hold_from }
}

fn checked_start(start: Moment, now: Minute) -> Minute {
  from = minutes.floor(start)
  error.check(
    from >= replay.earliest(now),
    "starts_at can't be more than {replay.days_back} days ago",
    code: "too_long_ago",
  )
  from
}

fn checked_end(ends_at: Timestamp, start: Moment, now: Minute) -> Minute {
  error.check(ends_at.moment() > start, "ends_at has to be after the start", code: "ends_too_soon")
  until = minutes.ceil(ends_at.moment())
  error.check(
    until <= replay.latest(now),
    "ends_at can't be more than {replay.days_ahead} days from now",
    code: "too_far_ahead",
  )
  until
}

// Withdrawing a post changes every minute from its start.
pub fn check_withdrawal(outage: Outage, now: Minute) {
  if outage.from < replay.earliest(now) { fail settled() }
}

fn settled() -> error.Error {
  error.conflict("what happened over {replay.days_back} days ago can't be changed", code: "settled")
}
