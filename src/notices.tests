const first = Revision { number: 1, at: 0, reason: :posted("a") }
const second = Revision { number: 2, at: 0, reason: :posted("b") }

const by_first = Causes { post_ids: ["a"], is_minimal: true }
const by_neighbor = Findings { likeness: :reads_differently, is_own_doing: false }

fn overflowing(spans: List<(Minute, Minute)>) -> Timeline {
  Timeline {
    storing: [Spell { from: 10, until: 900, least: 1, most: 1, total: 890 }],
    overflows: spans.map(((from, until)) => Spell {
      from,
      until,
      least: 1,
      most: 1,
      total: until - from,
    }),
  }
}

// Gives each warning causes, as the search would.
fn explained(take shift: Shift) -> Shift {
  for at in 0..shift.warnings.size { shift.set_causes(at, by_first) }

  shift
}

// Returns the status of a notice that was acknowledged, once its forecast has changed.
fn status_after(before: Timeline, after: Timeline, is_own_doing: Bool = false) -> Status? {
  acknowledgment = Acknowledgment { by: "ann", at: 0, revision: 1 }
  earlier = Notice { revision: first, expires: 900, acknowledgment }
  shift = Shift(before, after, Findings { ..by_neighbor, is_own_doing }, [], second.number)
  revise(earlier, explained(shift), second)?.status()
}

test "an overflow that's sooner, or new, clears the acknowledgment" {
  is_own_doing = each(false, true)
  expect status_after(overflowing([]), overflowing([(100, 200)]), is_own_doing) == :unacknowledged

  before = overflowing([(100, 200), (500, 600)])
  after = each(
    overflowing([(99, 200), (500, 600)]),
    overflowing([(100, 200), (499, 600)]),
    overflowing([(100, 600)]),
    overflowing([(100, 200), (500, 600), (700, 701)]),
    overflowing([(200, 300)]),
  )
  expect status_after(before, after, is_own_doing) == :unacknowledged
}

test "an overflow that's later, longer or gone leaves the acknowledgment" {
  after = each(overflowing([(101, 200)]), overflowing([(100, 300)]), overflowing([]), Timeline {})
  expect status_after(overflowing([(100, 200)]), after) == :changed_since_acknowledged
}

test "an acknowledged all-clear doesn't cover new trouble" {
  expect status_after(Timeline {}, overflowing([])) == :unacknowledged
}

test "a station's own post doesn't open a notice" {
  own = Findings { ..by_neighbor, is_own_doing: true }
  shift = Shift(Timeline {}, overflowing([(100, 200)]), own, [], first.number)
  expect revise(none, explained(shift), first) is none
}

test "a warning lasts until its overflow is called off or brought forward again" {
  var notice: Notice? = none, before = Timeline {}
  steps: List<(List<(Minute, Minute)>, List<(Minute, Minute?)>)> = [
    ([(100, 200)], [(100, none)]),
    ([(100, 200), (500, 600)], [(500, none), (100, none)]),
    ([(90, 200), (500, 600)], [(90, 100), (500, none)]),
    ([(500, 700)], [(500, none)]),
    ([(500, 520), (580, 700)], [(500, none)]),
    ([(500, 520), (560, 700)], [(560, 580), (500, none)]),
    ([], []),
  ]
  for (overflows, warned) in steps {
    after = overflowing(overflows)
    shift = Shift(before, after, by_neighbor, notice?.warnings else [], first.number)
    notice = revise(notice, explained(shift), first)
    expect notice?.warnings.map(warning => (warning.overflow.from, warning.was)) == warned
    before = after
  }
}

test "a warning follows its overflow as that last stood, even if it was saved with an older one" {
  saved = Warning {
    revision: 1,
    overflow: overflowing([(100, 200)]).overflows[0],
    was: 300,
    causes: by_first,
  }

  (from, was) = each((299, some(300)), (300, none))
  (before, after) = (overflowing([(150, 600)]), overflowing([(from, 400), (500, 600)]))
  shift = Shift(before, after, by_neighbor, [saved], 2)
  expect shift.warnings == [Draft { revision: 1, overflow: after.overflows[0], was, causes: none }]
}
