// The routes for an operator's notices.
import error
import json { Json }
import time { Timestamp }
import server/http { Request, Response, SignedIn }
import server/verbs { Verbs }
import ./access
import ./minutes { Minute }
import ./network { StationId }
import ./notices { Notice, Outdated, Status, Warning }
import ./state { database, State }
import ./timeline { Timeline }
import ./views { ForecastJson, PostJson }

pub fn add_routes(edit router: http.Router<Text>) {
  // A planner's inbox has every station's periods, which can be many millions.
  router.with(http.Options { cpu: 30s, memory: 8 << 30 }, group => group.read("GET /inbox", list))
  router.write("POST /stations/:id/acknowledgment", acknowledge)
}

// `outages` has the posts that the notices name, once each, since many may name the same ones.
data InboxJson is Json { notices: List<NoticeJson>, outages: List<PostJson> }

data AcknowledgmentJson { by: Text, at: Timestamp, revision: Int }

data WarningJson {
  revision: Int,
  overflow_at: Timestamp,
  was: Timestamp?,
  caused_by: List<Text>,
  is_minimal: Bool,
}

data NoticeJson {
  station: StationId,
  revision: Int,
  revised_at: Timestamp,
  reason: Text,
  outage_id: Text?,  // the post that the reason is about
  status: Status,
  acknowledgment: AcknowledgmentJson?,
  brought_forward: List<WarningJson>,
  held_for: List<Text>,  // posts' ids
  is_all_clear: Bool,
  forecast: ForecastJson,
}

NoticeJson is Json { writes_null = true }
WarningJson is Json { writes_null = true }

data EarlyHold { post_id: Text, station: StationId, from: Minute, until: Minute }

// Those that haven't ended, by start and then id.
fn early_holds(state: State, now: Minute) -> List<EarlyHold> {
  holds = state.posts_ending_after(now).filter_map(((post_id, post)) => {
    outage = post.outage
    EarlyHold { post_id, station: outage.station, from: try outage.hold_from, until: outage.until }
  })

  holds.sorted_by(hold => (hold.from, hold.post_id[..]))
}

// This isn't saved with the notice, so a change to it revises nothing.
fn held_for(state: State, holds: [EarlyHold], station: StationId, ahead: Timeline) -> List<Text> {
  var downstream = Set<StationId>(), at = station
  while state.stations.get(at)?.pumps_to is some(next) {
    downstream.add(next)
    at = next
  }

  holds
    .filter(hold => downstream.has(hold.station) and ahead.is_held_during(hold.from, hold.until))
    .map(hold => hold.post_id)
}

fn notice_json(
  state: State,
  holds: [EarlyHold],
  station: StationId,
  notice: Notice,
  now: Minute,
) -> NoticeJson {
  reason = match notice.revision.reason {
    :posted(_) => "posted"
    :rescheduled(_) => "rescheduled"
    :withdrawn(_) => "withdrawn"
    :network_changed => "network_changed"
  }

  ahead = state.timeline(station).ahead_of(now)

  // An overflow may have ended since the last change.
  warnings = notice.warnings.filter(it => ahead.first_overflow_during(it.overflow) is not none)
  NoticeJson {
    station,
    revision: notice.revision.number,
    revised_at: minutes.timestamp(notice.revision.at),
    reason,
    outage_id: notice.revision.reason.post_id(),
    status: notice.status(),
    acknowledgment: notice.acknowledgment.map(given => AcknowledgmentJson {
      by: given.by,
      at: minutes.timestamp(given.at),
      revision: given.revision,
    }),
    brought_forward: warnings.map(warning_json),
    held_for: held_for(state, holds, station, ahead),
    is_all_clear: ahead.is_normal(),
    forecast: views.forecast_json(ahead, now),
  }
}

fn warning_json(warning: Warning) -> WarningJson {
  WarningJson {
    revision: warning.revision,
    overflow_at: minutes.timestamp(warning.overflow.from),
    was: warning.was.map(minutes.timestamp),
    caused_by: warning.causes.post_ids,
    is_minimal: warning.causes.is_minimal,
  }
}

fn list(caller: SignedIn<Text>, request: Request) -> Response {
  now = minutes.floor(Clock.now())
  database.read(request, state => {
    holds = early_holds(state, now)
    notices = access.inbox_stations(state, caller).filter_map(station => {
      notice_json(state, holds, station, try state.live_notice(station, now), now)
    })

    // This is encoded inside the read, where it doesn't hold up other requests.
    http.json_of(200, InboxJson { notices, outages: posts_named(state, notices) })
  })
}

fn posts_named(state: State, shown: [NoticeJson]) -> List<PostJson> {
  var ids = Set<Text>()
  for notice in shown {
    if notice.outage_id is some(id) { ids.add(id) }
    for warning in notice.brought_forward { ids.extend(warning.caused_by) }
    ids.extend(notice.held_for)
  }

  ids.map(id => views.post_json(id, state.posts.get(id) else panic("a post is never removed")))
}

data Seen is Json { revision: Int }

fn acknowledge(caller: SignedIn<Text>, request: Request, id: StationId, seen: Seen) -> Response {
  database.write(request, caller, (state, tx) => {
    operator = access.operator_of(state, tx.user_id, id)
    now = minutes.floor(tx.now)
    var notice = error.found(state.live_notice(id, now))
    notice.acknowledge(seen.revision, operator.name, now) catch Outdated(_) {
      fail error.conflict("the notice has been revised, so read it again", code: "outdated")
    }

    state.notices.put(id, notice)
    http.json_of(200, notice_json(state, early_holds(state, now), id, notice, now))
  })
}
