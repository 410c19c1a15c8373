// How posts and forecasts look in a response.
import json { Json }
import time { Timestamp }
import ./minutes { Minute, timestamp }
import ./state { Post }
import ./timeline { Spell, Timeline }

pub data PostJson {
  id: Text,
  station: Text,
  starts_at: Timestamp,
  ends_at: Timestamp,
  hold_upstream_from: Timestamp?,
  pump_liters_per_minute: Int,
  note: Text,
  posted_by: Text,
  is_withdrawn: Bool,
}

pub PostJson is Json { writes_null = true }

pub fn post_json(id: Str, post: Post) -> PostJson {
  PostJson {
    id,
    station: post.outage.station,
    starts_at: timestamp(post.outage.from),
    ends_at: timestamp(post.outage.until),
    hold_upstream_from: post.outage.hold_from.map(timestamp),
    pump_liters_per_minute: post.outage.pump_rate,
    note: post.note,
    posted_by: post.posted_by,
    is_withdrawn: post.is_withdrawn,
  }
}

// The fields before the lists are about the next spell of each kind, or the one that's under way.
pub data ForecastJson {
  hold_at: Timestamp?,
  full_at: Timestamp?,
  minutes_until_full: Int?,
  storage_lasts_minutes: Int?,  // from when the basin starts to fill
  overflow_at: Timestamp?,
  surge_at: Timestamp?,
  holds: List<RatePeriod>,
  paced_releases: List<RatePeriod>,
  storing: List<StoringPeriod>,
  full: List<Period>,
  overflows: List<OverflowPeriod>,
  surges: List<RatePeriod>,
  lulls: List<RatePeriod>,
}

pub ForecastJson is Json { writes_null = true }

pub data Period { from: Timestamp, until: Timestamp }
pub data StoringPeriod { from: Timestamp, until: Timestamp, peak_liters: Int }
pub data OverflowPeriod { from: Timestamp, until: Timestamp, liters: Int }

pub data RatePeriod {
  from: Timestamp,
  until: Timestamp,
  min_liters_per_minute: Int,
  max_liters_per_minute: Int,
}

pub fn forecast_json(timeline: Timeline, now: Minute) -> ForecastJson {
  ahead = timeline.ahead_of(now)
  ForecastJson {
    hold_at: first_start(ahead.holds),
    full_at: first_start(ahead.full),
    minutes_until_full: ahead.full.first().map(spell => max(spell.from - now, 0)),
    storage_lasts_minutes: ahead.minutes_to_fill(),
    overflow_at: first_start(ahead.overflows),
    surge_at: first_start(ahead.surges),
    holds: rate_periods(ahead.holds),
    paced_releases: rate_periods(ahead.paced_releases),
    storing: ahead.storing.map(spell => StoringPeriod {
      from: timestamp(spell.from),
      until: timestamp(spell.until),
      peak_liters: spell.most,
    }),
    full: ahead.full.map(spell => Period {
      from: timestamp(spell.from),
      until: timestamp(spell.until),
    }),
    overflows: ahead.overflows.map(spell => OverflowPeriod {
      from: timestamp(spell.from),
      until: timestamp(spell.until),
      liters: spell.total,
    }),
    surges: rate_periods(ahead.surges),
    lulls: rate_periods(ahead.lulls),
  }
}

fn first_start(spells: [Spell]) -> Timestamp? { spells.first().map(spell => timestamp(spell.from)) }

fn rate_periods(spells: [Spell]) -> List<RatePeriod> {
  spells.map(spell => RatePeriod {
    from: timestamp(spell.from),
    until: timestamp(spell.until),
    min_liters_per_minute: spell.least,
    max_liters_per_minute: spell.most,
  })
}
