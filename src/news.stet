// Whether a change is news to a station. src/replay.stet finds the facts, and src/notices.stet acts
// on the verdict.
import ./timeline { Timeline }

// How a station's forecast compares with its last one, as far ahead as that one reached.
pub type Likeness =
  | reads_differently
  // It reads the same, but a post changed the liters in a minute that's still to come.
  | hides_new_flows
  // It reads the same, though an amount that isn't listed may differ.
  | reads_the_same

// What it takes a replay to find out about a station.
pub data Findings {
  likeness: Likeness,
  is_own_doing: Bool,  // This station made the change, and only its own posts affect it.
}

pub type Verdict =
  | unchanged
  // Its timeline differs only in amounts that aren't listed, or by more of the same further ahead.
  | nothing_to_tell
  // It revises a notice that the station has, but doesn't open one.
  | own_news
  | news

// `is_sooner` is whether the change brings one of the station's overflows forward.
pub fn judge(before: Timeline, after: Timeline, is_sooner: Bool, found: Findings) -> Verdict {
  if found.likeness is not :hides_new_flows and before == after { return :unchanged }

  // Reaching further can bring an overflow into view, or the first period of some kind.
  if found.likeness is :reads_the_same and not is_sooner and before.has_each_kind_in(after) {
    return :nothing_to_tell
  }

  if found.is_own_doing { :own_news } else { :news }
}
