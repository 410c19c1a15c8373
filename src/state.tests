// These tests break each rule in `State.rules` on purpose. The routes never do, so nothing else
// would notice if a rule were weakened or removed.
import ./notices { Acknowledgment, Revision }

fn post_at(station: StationId) -> Post {
  Post { outage: Outage { station, from: 0, until: 9, pump_rate: 0 }, note: "", posted_by: "ann" }
}

fn notice(acknowledgment: Acknowledgment?) -> Notice {
  Notice {
    revision: Revision { number: 1, at: 0, reason: :network_changed },
    expires: 9,
    acknowledgment,
  }
}

fn is_allowed(user_id: Str, make_edit: fn(edit State), last_revision: Int = 1) -> Bool {
  var before = State {}
  before.stations.put("mill", Station { capacity: 9, pump_rate: 9, inflow: [1], pumps_to: none })
  before.operators.put("ann", Operator { name: "ann", stations: ["mill"] })
  before.posts.put("first", post_at("mill"))
  before.notices.put("mill", notice(none))

  role = if user_id == "planner" { planner_role } else { 0 }
  var after = copy before, tx = saved_state.fake_tx(user_id, Moment.epoch(), role)
  make_edit(edit after)
  after.last_revision = last_revision
  saved_state.run_rules(before, after, edit tx)
  tx.broken_rule is none
}

test "only a planner changes the network or its operators" {
  expect is_allowed("planner", state => state.stations.remove("mill"))
  expect not is_allowed("ann", state => state.stations.remove("mill"))
  expect is_allowed("planner", state => state.operators.remove("ann"))
  expect not is_allowed("ann", state => state.operators.remove("ann"))
}

test "only a station's operators post for it" {
  expect is_allowed("ann", state => state.posts.put("second", post_at("mill")))
  expect not is_allowed("ann", state => state.posts.put("second", post_at("hill")))
  expect not is_allowed("ann", state => state.posts.put("first", post_at("hill")))
  expect not is_allowed("bo", state => state.posts.remove("first"))
  expect not is_allowed("bo", state => state.posts.put("first", Post {
    ..post_at("mill"),
    is_withdrawn: true,
  }))
}

test "only a station's operators acknowledge for it" {
  acknowledged = notice(Acknowledgment { by: "ann", at: 0, revision: 1 })
  expect is_allowed("ann", state => state.notices.put("mill", acknowledged))
  expect not is_allowed("bo", state => state.notices.put("mill", acknowledged))
  expect not is_allowed("planner", state => state.notices.put("mill", acknowledged))
}

test "a post is never removed, even by its own station" {
  expect not is_allowed("ann", state => state.posts.remove("first"))
}

test "a post or a network is saved with a new forecast" {
  withdrawn = Post { ..post_at("mill"), is_withdrawn: true }
  revision = each(0, 1)
  expect is_allowed("ann", state => state.posts.put("second", post_at("mill")), revision)
    == (revision == 1)
  expect is_allowed("ann", state => state.posts.put("first", withdrawn), revision)
    == (revision == 1)
  expect is_allowed("planner", state => state.stations.remove("mill"), revision) == (revision == 1)
  expect is_allowed("planner", state => state.operators.remove("ann"), revision)
}
