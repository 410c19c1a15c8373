import ./forecast { Outage }

test "a station that was saved with over 200 posts gets no more, and they count toward the 1,000" {
  var state = State {}
  outage = Outage { station: "mill", from: 0, until: 5, pump_rate: 0 }
  for n in 0..999 {
    state.posts.insert("{n}", Post { outage, note: "", posted_by: "" })
  }

  expect check_room(state, "mill", 0) fails error.Error { status: 409, .. }
  check_room(state, "works", 0)

  state.posts.insert("last", Post { outage, note: "", posted_by: "" })
  expect check_room(state, "works", 0) fails error.Error { status: 409, .. }
}
