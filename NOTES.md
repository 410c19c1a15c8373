# Notes

## Rules that must always hold

1. No liter appears or vanishes. In every step, the whole liters that enter a station equal those
   that it pumps, stores or overflows, and what it pumps is what the next one receives.
2. No basin holds more than its capacity, and no pump does more than its outages allow.
3. Nobody is sent sewage that they have no room for. If I'm held in a minute that leaves room in the
   next basin, an early hold is in force downstream, and I don't overflow in that minute.
4. With empty basins and no other post, a full stop that holds upstream from its start spills only what
   no way of holding could save.
5. If a neighbor's post changes my flows I'm told. If my flows don't change, or my forecast reads the same
   and my flows from now on are the same, I get no new notice, and my acknowledgment stands.
6. If a post brings my overflow forward, my acknowledgment is cleared. Each such overflow has its own
   warning, which gives a start that's in the forecast, and names the posts that combine to cause it and no
   withdrawn one. README.md says when a search that's cut short can leave some out.
7. Only a station's own operators post or acknowledge for it, and only a planner changes the network.
8. A post that was accepted is never lost, and is never saved without its notices.
9. After a move, every forecast is as if the post had always had its new times.
10. An early hold always starts within its post, and no `PATCH` adds a minute that's already over to one.
11. A trial changes nothing, and answers as the real request would in that minute.
12. If my post counts on a neighbor having already held more than was forecast, or notifies a station that
    has no operator, the reply says so.
13. A planner who has been replaced can do nothing, and a replacement never leaves the service without one.

## Other rules

The network
- A station pumps to one other at most, and several may pump to the same one. Loops are refused.
- A network has at most 200 stations. A capacity is at most a billion liters, and a rate at most ten
  million a minute. An id is 1 to 40 of a-z, 0-9, - and _.
- A basin stores nothing on a normal day. A capacity is the room above the normal working level, and
  a network is refused unless each pump is faster than its busiest hour.
- A new network is taken as a correction, so it also applies to outages of at least the last 7 days. An early
  hold stays in force even if its post's rate is then no lower than the usual one.
- A station can't be removed while it has an outage that hasn't ended. Once it's removed, its notice goes,
  and what it still stores is forgotten. Adding its id again brings back its recent posts.

Flows and forecasts
- Sewage takes no time between stations, as in a pressurized main.
- A station's own sewers can't be held, so they get its room first, and are what overflows. Of the stations
  that feed it, one that would otherwise overflow goes next, and the rest of the room is shared in proportion.
- A station is held only if it has sewage left that it could have pumped. So one that has nothing to pump, or
  only passes on a reduced flow, is shown no hold, and has no post in `held_for` for that.
- A hold of a liter a minute is shown, so rounding can turn one long hold into hundreds of short holds and
  paced releases.
- A `storing` period ends when the basin is empty, even if the next one begins in that same instant.
- A forecast stops 67 days ahead. A basin that's still draining then is shown as ending there. Each
  later change makes it reach further, which extends a notice without revising it, unless that brings
  the station's first period of some kind into view, such as its first hold. If no change comes in
  time, the notice runs out, and the next change opens a new one, even if it's a post elsewhere.

Posts
- A post's rate has to be below the station's usual one. A note has at most 1,000 bytes.
- It starts now unless it says otherwise. Its start is rounded down to a minute and its end up, but a start
  and an end that are sent together are compared before that.
- It may start up to 7 days ago, and end up to 60 days from now. Changing anything older gets 409 `settled`.
- Withdrawing it forgets what it stored, even if it had begun. Moving its end doesn't.
- A post past the limits gets 409 `too_many_posts`, which names the station if it's at its own limit.
  Withdrawn posts don't count, and a station that already has more can still move or withdraw them.
- `assumed_holds` can list the post's own station. Minutes in which a station now pumps more aren't
  taken off its `liters`.
- Posts, trials and changes to the network take turns, so many trials can delay a real post. A request
  that has waited 30 seconds gets 503.
- A trial ignores an `Idempotency-Key`, so the real request can have the same one.

A `PATCH`
- Its times are refused in this order: `too_long_ago`, `ends_too_soon`, `too_far_ahead`, `settled`,
  `hold_begun`, `hold_too_late` and `hold_over`.
- Sending a time that the post already has, or null for a hold that it lacks, doesn't count as changing it.
  For a start or a hold, that's any time in the minute that's shown, and such a start is never refused.
- A new hold is checked against a new end that's sent with it. A hold that was dropped doesn't come back
  when the start or the end moves back again.

Notices
- A notice covers all posts, and lasts until the station's flows are back to normal. If the trouble is called
  off, it stays, with `is_all_clear`, until it would have ended. New trouble then needs a new acknowledgment,
  and doesn't make the notice end any sooner.
- A post revises it if it changes the flows in any minute that's still to come, even where the listed
  periods stay the same. A change to the past only counts if it shows in a period that's under way.
  A new network revises it only if the listed periods change, whatever it does to the flows.
- A station's own post opens a notice for it only if a neighbor's post also shapes its forecast, if only in
  an amount that isn't listed, such as the total liters of a surge. It does revise a notice that's already
  in the inbox, even an all-clear.
- Any one of a station's operators acknowledges for all of them, and the first to acknowledge a revision
  stays on record. An acknowledgment outlasts its operator, even if nobody who's left has read the notice.

Warnings
- An overflow is brought forward if it begins at a time when none was expected, whether a post, a
  withdrawal, new times or a new network did that. That includes a first or a second overflow, one that was
  thought to be over and is still going on, and one that's put off until it shares no minute with the old one.
- An overflow that only gets longer keeps the acknowledgment, even if it grows from minutes to hours. But if
  it joins the next, that one is brought forward. The warning gives the start of the two together, and names
  the posts that close the gap. Once its causes are named afresh, they only explain that start.
- A new warning names the post that changed, unless it was withdrawn, and just enough others to cause
  the overflow.
- The search for causes takes new warnings first, then those that need causes afresh, and then checks
  the rest, a warning from each station in turn. Causes that it has no time to check stay, unless a new
  network altered a connected station. They're then replaced by a list that's cut short.
- A post that ended over 7 days ago isn't named, even if its backlog is still a cause, since only the
  levels are kept from then. A newer post then looks like the only cause. A warning that names such a
  post gets its causes afresh at the next change.

Data that an earlier version saved
- It can have a warning that breaks rule 6, or a paced release of 0 liters. The first change corrects both,
  and recording the same network again is enough. Correcting a release may revise its notice once, and a
  hold or release that had begun over 7 days before can then be shown as starting later than it did.
- It can have several planners. No route can remove one, so they all stay until a new one is added.
