// When a station gets a notice. It has one at most, which is revised as its forecast changes.
import ./minutes { Minute }
import ./timeline { Timeline }

// Why the forecast was made again. A case holds a post's id.
pub type Reason = posted(Text) | network_changed

pub fn Reason.post_id(self) -> Text? {
  match self {
    :posted(id) => id
    :network_changed => none
  }
}

// Each change to the forecast has a higher number than the last.
pub data Revision { number: Int, at: Minute, reason: Reason }

pub data Notice { revision: Revision, expires: Minute }

// What's ahead for one station, before and after a change.
pub data Shift {
  before: Timeline,
  after: Timeline,
  is_own_post: Bool,  // The change was to a post at this very station.
}

// Returns the notice that a station has after a change, given the one that it had.
pub fn revise(earlier: Notice?, shift: Shift, revision: Revision) -> Notice? {
  // A station whose forecast is the same hears nothing, and any neighbor whose forecast isn't does.
  claim if shift.before == shift.after { result == earlier }
  claim if shift.before != shift.after and not shift.is_own_post { result?.revision == revision }

  if shift.before == shift.after { return earlier }

  // An all-clear has nothing to carry over.
  standing = if shift.before.is_normal() { none } else { earlier }
  if standing is none and shift.is_own_post { return none }

  // If the trouble is called off, the notice stays as an all-clear until it would have ended.
  expires = max(shift.before.end() else revision.at, shift.after.end() else revision.at)
  Notice { revision, expires }
}

pub fn Notice.is_live(self, now: Minute) -> Bool { now < @expires }
