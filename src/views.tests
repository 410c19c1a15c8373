import ./forecast { Outage, Snapshot }
import ./plain { Diary, Reading }
import ./samples { OutageSketch, StationSketch, network_of, outages_of, stop, town }

// When the next run of such minutes begins, or when it began if it's under way.
fn next_start(readings: [Reading], now: Minute, is_wanted: fn(Reading) -> Bool) -> Minute? {
  wanted = readings.filter(it => is_wanted(it)).map(it => it.minute)
  var start = try wanted.first_where(minute => minute >= now)
  for minute in reverse wanted {
    if minute == start - 1 { start = minute }
  }

  start
}

fn shown_span(from: Timestamp, until: Timestamp) -> (Minute, Minute) {
  (from.moment().seconds() / 60, until.moment().seconds() / 60)
}

fn expect_rates(shown: [RatePeriod], spells: [Spell]) {
  expect shown.map(
    it => (shown_span(it.from, it.until), it.min_liters_per_minute, it.max_liters_per_minute)
  ) == spells.map(it => ((it.from, it.until), it.least, it.most))
}

fn expect_periods(shown: ForecastJson, periods: Timeline) {
  expect_rates(shown.holds, periods.holds)
  expect_rates(shown.paced_releases, periods.paced_releases)
  expect_rates(shown.surges, periods.surges)
  expect_rates(shown.lulls, periods.lulls)
  expect shown.full.map(it => shown_span(it.from, it.until))
    == periods.full.map(it => (it.from, it.until))
  expect shown.storing.map(it => (shown_span(it.from, it.until), it.peak_liters))
    == periods.storing.map(it => ((it.from, it.until), it.most))
  expect shown.overflows.map(it => (shown_span(it.from, it.until), it.liters))
    == periods.overflows.map(it => ((it.from, it.until), it.total))
}

test "what an operator is shown is what a plain minute-by-minute run finds" (
  stations: [StationSketch; 5],
  sketches: List<OutageSketch>,
  later: u8,
) {
  (net, outages) = (network_of(stations), outages_of(sketches))
  found = Snapshot { minute: 0 }.run(net, outages, 400)
  diary = Diary { minute: 0 }.run(net, outages, 400)

  for node in net.nodes {
    readings = diary.at(node.id)
    for now in [0, Int(later)] {
      shown = forecast_json(found.timeline(node.id), now)
      expect_periods(shown, plain.periods(readings, now))
      expect shown.paced_releases.all(it => it.min_liters_per_minute > 0)
      expect shown.hold_at == next_start(readings, now, it => it.is_hold()).map(timestamp)
      expect shown.surge_at == next_start(readings, now, it => it.is_surge()).map(timestamp)
      expect shown.overflow_at == next_start(readings, now, it => it.is_overflow()).map(timestamp)

      full = next_start(readings, now, it => it.is_full())
      expect shown.full_at == full.map(timestamp)
      expect shown.minutes_until_full == full.map(minute => max(minute - now, 0))

      last_empty = readings.last_where(it => it.minute <= (full else -1) and it.began_with == 0)
      expect shown.storage_lasts_minutes
        == full.map(minute => minute - (last_empty?.minute else panic("it began empty")))
    }
  }
}

test "storage lasts from when the basin was last empty, even for an instant" {
  // Island stores 400 liters by minute 40, and has pumped them just as the second stop begins.
  day = Snapshot { minute: 0 }.run(town(), [stop("island", 0, 40), stop("island", 50, 200)], 400)
  shown = forecast_json(day.timeline("island"), 0)
  expect shown.full_at == timestamp(100) and shown.storage_lasts_minutes == 50
}

const usual_spell = Spell { from: 10, until: 20, least: 1, most: 5, total: 30 }

// Has one period of each kind, but for `spells` in place of one of them.
fn timeline_with(kind: Int, spells: List<Spell>) -> Timeline {
  var lists = List<List<Spell>>.filled(7, [usual_spell])
  lists[kind] = spells
  [holds, paced_releases, storing, full, overflows, surges, lulls] = lists else panic("there are 7")
  Timeline { holds, paced_releases, storing, full, overflows, surges, lulls }
}

// Notices go by `reads_as`, so a slip there would either hide news or make some up.
test "two timelines read the same just if an operator is shown the same" {
  spells = each<List<Spell>>(
    [usual_spell],
    [usual_spell, Spell { ..usual_spell, from: 30, until: 40 }],
    [Spell { ..usual_spell, from: 11 }],
    [Spell { ..usual_spell, until: 21 }],
    [Spell { ..usual_spell, least: 2 }],
    [Spell { ..usual_spell, most: 6 }],
    [Spell { ..usual_spell, total: 31 }],
  )

  (one, other) = (timeline_with(0, [usual_spell]), timeline_with(each(0..7), spells))
  is_same = forecast_json(one, 0) == forecast_json(other, 0)
  expect one.reads_as(other) == is_same and other.reads_as(one) == is_same
}
