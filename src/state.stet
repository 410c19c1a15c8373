// The stored data, and the rules that every change to it follows.
import server/saved_state { Tx }
import server/store
import ./forecast { Outage, Progress }
import ./minutes { Minute }
import ./network { Station, StationId }
import ./notices { Notice }
import ./timeline { Timeline }

pub const planner_role = 1

pub data Operator { name: Text, stations: List<StationId> }

pub type Note = Text where it.size <= 1000

// A post is never removed, since a notice may name it.
pub data Post { outage: Outage, note: Note, posted_by: Text, is_withdrawn: Bool = false }

pub data PostIndexes { until: store.Index<Minute> }

pub PostIndexes is store.Indexes<Text, Post> {
  fn add_keys(edit self, _id: Text, post: Post) {
    if not post.is_withdrawn { @until.add(post.outage.until) }
  }
}

// A station's forecast, and where the next one starts from.
pub data Outlook { settled: Progress, timeline: Timeline }

pub type State {
  pub stations: store.Table<StationId, Station> = store.Table(),
  pub operators: store.Table<Text, Operator> = store.Table(),  // by member id
  pub posts: store.Table<Text, Post, store.InMemory, PostIndexes> = store.Table(),
  pub outlooks: store.Table<StationId, Outlook> = store.Table(),
  pub settled_until: Minute = 0,  // the minute of each outlook's `settled`
  pub notices: store.Table<StationId, Notice> = store.Table(),
  pub last_revision: Int = 0,
}

pub State is store.Tables

pub const database = saved_state.Database<State>.new()

pub fn State.is_operator(self, member_id: Str, station: StationId) -> Bool {
  @operators.get(member_id) is some(operator) and operator.stations.has(station)
}

pub fn State.without_operator(self, stations: [StationId]) -> List<StationId> {
  staffed = Set.of(@operators.all().values().flat_map(operator => operator.stations))
  stations.filter(station => not staffed.has(station))
}

// Leaves out those that were withdrawn.
pub fn State.posts_ending_after(self, minute: Minute) -> List<(Text, Post)> {
  @posts.all_by(it => it.until).after(minute).to_list()
}

// A station that has only just been added has no outlook yet.
pub fn State.timeline(self, station: StationId) -> Timeline {
  @outlooks.get(station)?.timeline else Timeline {}
}

pub fn State.live_notice(self, station: StationId, now: Minute) -> Notice? {
  notice = try @notices.get(station)
  if notice.is_live(now) { notice } else { none }
}

pub State is saved_state.Stored {
  keeps_members = true

  // The routes refuse these changes themselves, which is proved. Each is checked as well.
  fn rules(before: State, after: State, edit tx: Tx) {
    // A new table won't compile until it's listed here.
    State { stations, operators, posts, outlooks: _, settled_until: _, notices, last_revision } =
      after

    is_planner = tx.role >= planner_role
    by_planner = stations.all_changes(before.stations, (_, _, _) => is_planner)
      and operators.all_changes(before.operators, (_, _, _) => is_planner)
    kept_by_planner =
      tx.keeps_rule("only a planner changes the network or its operators", by_planner)
    proved require kept_by_planner

    own_posts = posts.all_old_rows(
      before.posts,
      post => before.is_operator(tx.user_id, post.outage.station),
    )
      and posts.all_new_values(
        before.posts,
        post => post.outage.station,
        station => before.is_operator(tx.user_id, station),
      )
    kept_own_posts = tx.keeps_rule("only a station's operators post for it", own_posts)
    proved require kept_own_posts

    own_acknowledgments = notices.all_changes(before.notices, (station, earlier, later) => {
      later?.acknowledgment is none
        or later?.acknowledgment == earlier?.acknowledgment
        or before.is_operator(tx.user_id, station)
    })

    kept_own_acknowledgments =
      tx.keeps_rule("only a station's operators acknowledge for it", own_acknowledgments)
    proved require kept_own_acknowledgments

    none_removed = posts.all_changes(before.posts, (_, _, later) => later is not none)
    kept_none_removed = tx.keeps_rule("a post is never removed", none_removed)
    proved require kept_none_removed

    // Only `outlooks.apply` counts a revision, as it saves the forecasts and their notices.
    is_unchanged = posts.all_changes(before.posts, (_, earlier, later) => earlier == later)
      and stations.all_changes(before.stations, (_, earlier, later) => earlier == later)
    is_published = is_unchanged or last_revision == before.last_revision + 1
    kept_is_published =
      tx.keeps_rule("a post or a network is saved with a new forecast", is_published)
    proved require kept_is_published
  }
}
