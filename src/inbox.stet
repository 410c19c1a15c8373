// The routes for an operator's notices.
import json { Json }
import time { Timestamp }
import server/http { Request, SignedIn }
import server/verbs { Verbs }
import ./access
import ./minutes { Minute }
import ./notices { Notice }
import ./state { database, State }
import ./views { ForecastJson, PostJson }

pub fn add_routes(edit router: http.Router<Text>) { router.read("GET /inbox", list) }

data InboxJson is Json { notices: List<NoticeJson> }

data NoticeJson {
  station: Text,
  revision: Int,
  revised_at: Timestamp,
  reason: Text,
  outage: PostJson?,  // the post that the reason is about
  is_all_clear: Bool,
  forecast: ForecastJson,
}

NoticeJson is Json { writes_null = true }

fn notice_json(state: State, station: Str, notice: Notice, now: Minute) -> NoticeJson {
  (reason, outage) = match notice.revision.reason {
    :posted(id) => ("posted", some(post_json(state, id)))
    :network_changed => ("network_changed", none)
  }

  ahead = state.timeline(station).ahead_of(now)
  NoticeJson {
    station,
    revision: notice.revision.number,
    revised_at: minutes.timestamp(notice.revision.at),
    reason,
    outage,
    is_all_clear: ahead.is_normal(),
    forecast: views.forecast_json(ahead, now),
  }
}

fn post_json(state: State, id: Str) -> PostJson {
  views.post_json(id, state.posts.get(id) else panic("a post is never removed"))
}

fn list(caller: SignedIn<Text>, request: Request) -> InboxJson {
  now = minutes.floor(Clock.now())
  database.read(request, state => InboxJson {
    notices: access.inbox_stations(state, caller).filter_map(station => {
      notice_json(state, station, try state.live_notice(station, now), now)
    }),
  })
}
