# Notes

## Rules that must always hold

1. No liter appears or vanishes. In every step, the whole liters that enter a station equal those
   that it pumps, stores or overflows, and what it pumps is what the next one receives.
2. No basin holds more than its capacity, and no pump does more than its outages allow.
3. Nobody is sent sewage that they have no room for. If I'm held in a minute that leaves room in the
   next basin, an early hold is in force downstream, and I don't overflow in that minute.
4. If a neighbor's post changes my flows I'm told. If my flows don't change, I get no new notice, and
   my acknowledgment stands. So too if my forecast reads the same, and my flows from now on are the same.
5. If a post brings my overflow forward, my acknowledgment is cleared. Each of my overflows that's
   brought forward has its own warning, with the posts that combine to cause it. README.md says when
   a search that's cut short can leave some out.
6. Only a station's own operators post or acknowledge for it, and only a planner changes the network.
7. A post that was accepted is never lost, and is never saved without its notices.
8. A warning gives a start that's in the forecast, and names no withdrawn post.
9. With empty basins and no other post, a full stop that holds upstream from its start spills only what
   no way of holding could save.
10. A trial changes nothing, and answers as the real request would in that minute.
11. After a move, every forecast is as if the post had always had its new times.
12. A hold always starts within its post.
13. No `PATCH` adds a minute that's already over to a hold.
14. If my post counts on a neighbor having already held more than was forecast, the reply says so.
15. If my post notifies a station that has no operator, the reply says so.
16. A planner who has been replaced can do nothing, and a replacement never leaves the service without one.

## Other rules

The network
- A station pumps to one other at most, and several may pump to the same one. Loops are refused.
- A station's own sewers can't be held, so they come before what's pumped to it, and are what overflows.
- A basin stores nothing on a normal day. A capacity is the room above the normal working level, and
  a network is refused unless each pump is faster than its busiest hour.
- Sewage takes no time between stations, as in a pressurized main.
- Where two stations feed one full basin, one that would otherwise overflow goes first, and the rest
  of the room is shared in proportion.
- The basins' levels come from the posts alone, since nobody reports a real level. So a new network is
  taken as a correction, and also applies to outages of at least the last 7 days.
- A station can't be removed while it has an outage that hasn't ended. Once it's removed, its
  operators lose it, its notice goes, and what it still stores is forgotten. Adding its id again
  brings back its recent posts.
- A network has at most 200 stations. A capacity is at most a billion liters, and a rate at most ten
  million a minute. An id is 1 to 40 of a-z, 0-9, - and _.

Posts
- A post's rate has to be below the station's usual one. Where posts overlap, the lowest applies.
- It starts now unless it says otherwise. Its start is rounded down to a minute, and its end up.
- It may start up to 7 days ago, and end up to 60 days from now. Nothing older can be changed, so
  moving a start that's over 7 days ago gets 409 `settled`.
- A start in the minute that's shown counts as left out, so it's never refused. Any other is compared
  with a new end before either is rounded, as for a new post.
- A `PATCH`'s times are refused in this order: `too_long_ago`, `ends_too_soon`, `too_far_ahead`,
  `settled`, `hold_begun`, `hold_too_late` and `hold_over`.
- Withdrawing it forgets what it stored, even if it had begun. Moving its end doesn't.
- At most 1,000 posts may be open or have ended in the last 7 days, and at most 200 of them at one
  station. Withdrawn ones don't count. The next gets 409 `too_many_posts`, which names the station if
  it's at its own limit. A station that already has more can still move or withdraw them.
- `assumed_holds` can list the post's own station. Minutes in which a station now pumps more aren't
  taken off its `liters`.
- A note has at most 1,000 bytes.
- A hold of a liter a minute is shown. Where stations share a pump that only just falls behind,
  rounding can turn one long hold into hundreds of short holds and paced releases.
- A station that has nothing to pump isn't shown a hold, even if the next basin is full.
- A forecast that an earlier version saved can have a paced release of 0 liters. The first change
  corrects it, and may revise its notice once for that. If such a hold or release had begun over 7 days
  before, it can be shown as starting later than it did.
- A `storing` period ends when the basin is empty, even if the next one begins in that same instant.
- A forecast stops 67 days ahead. A basin that's still draining then is shown as ending there. Each
  later change makes it reach further, which extends a notice without revising it, unless that brings
  the station's first period of some kind into view, such as its first hold. If no change comes in
  time, the notice runs out, and the next change opens a new one, even if it's a post elsewhere.
- Posts, trials and changes to the network take turns, so many trials can delay a real post. A request
  that has waited 30 seconds gets 503.
- A trial ignores an `Idempotency-Key`, so the real request can have the same one.

Early holds
- A station that only passes on a reduced flow isn't held. Its notice shows a lull, and has no post in
  `held_for` for that.
- A hold doesn't resume, since assuming that upstream held in the gap can hide an overflow. A post that
  ends as the current minute begins leaves no gap, and can be extended.
- Any time in the minute that's shown keeps a hold, unless a new start raises it. Null for a post that
  has none changes nothing.
- A `PATCH` with a new hold and a new end checks the one against the other. If it keeps or removes the
  hold, an end at or before the hold's start drops it, even once it has begun.
- A hold hasn't begun until its first minute is over, so in that minute it still moves with the start.
- A hold that was dropped doesn't come back when the start or the end moves back again.
- `ends_at` can be left out of a `PATCH`, but can't be null.
- A hold stays in force if a new network makes its post's rate no lower than the usual one.

Notices
- A station has one notice, which covers all posts and lasts until its flows are back to normal.
- A post revises it if it changes the flows in any minute that's still to come, even where the listed
  periods stay the same. A change to the past only counts if it shows in a period that's under way.
  A new network revises it only if the listed periods change, whatever it does to the flows.
- A station's own post opens no notice for it, unless a neighbor's post also shapes its forecast. That
  holds even if it will overflow, so only the operator who posts is sent that forecast. The post does
  revise a notice that's in its inbox, even an all-clear. A neighbor's post shapes a forecast even if it
  only alters an amount that isn't listed, such as the total liters of a surge.
- If the trouble is called off, the notice stays, with `is_all_clear`, until it would have ended. New
  trouble then needs a new acknowledgment, and doesn't make the notice end any sooner.
- An overflow is brought forward if it begins at a time when none was expected. That includes a first
  overflow and a second one, and one that's caused by a withdrawal, new times or a new network. So
  is one that was thought to be over, and turns out to be still going on, and one that now joins the
  one before it. The warning then gives the start of the two together.
- An overflow that's put off until it shares no minute with the old one counts as brought forward too.
- An overflow that only gets longer keeps the acknowledgment, even if it grows from minutes to hours,
  unless it reaches the next one.
- A new warning names the post that changed, unless it was withdrawn, and just enough others to cause
  the overflow. It leaves the inbox when its overflow is over.
- The search for causes takes new warnings first, then those that need causes afresh, and then checks
  the rest, a warning from each station in turn. Causes that it has no time to check stay, unless a new
  network altered a connected station. They're then replaced by a list that's cut short.
- A warning about two overflows that joined names the posts that close the gap while its causes stay.
  Once they're named afresh, they only explain its start.
- Warnings that an earlier version saved are corrected by the first change, and not at startup, so
  until then one can break rule 8. Recording the same network again is enough.
- Moving a post's start, end or hold to where it already is doesn't count as changing it.
- A post that ended over 7 days ago isn't named, even if its backlog is still a cause, since only the
  levels are kept from then. A newer post then looks like the only cause. A warning that names such a
  post gets its causes afresh at the next change.
- Any one of a station's operators acknowledges for all of them, and the first to acknowledge a revision
  stays on record. An acknowledgment outlasts its operator, even if nobody who's left has read the notice.

People
- Nobody signs up. The planner chooses an operator's first password, so the operator should change it.
- A planner doesn't post or acknowledge. Everyone who's signed in can read all posts and forecasts.
- No route can remove a planner. If an earlier version added several, they all stay until a new one is added.
