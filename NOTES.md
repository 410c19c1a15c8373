# Notes

## Open questions about the spec

- **Does a basin store anything on a normal day?** We assume not. A capacity is the room above the
  normal working level, and a network is refused unless each pump is faster than its busiest hour.
- **How long does sewage take between stations?** We assume no time, as in a pressurized main.
- **Who gives way when two stations feed one full basin?** A station that would otherwise overflow
  goes first, and the rest of the room is shared in proportion.
- **Should an earlier hold clear an acknowledgment too?** The spec only names overflows, so the
  acknowledgment stays, and the notice's status becomes `changed_since_acknowledged`.
- **Where do the basins' levels come from?** From the posts alone, since nobody reports a real level.
  So a new network is taken as a correction, and also applies to outages of at least the last 7 days.
  Removing a station forgets what it still stores, and adding its id again brings back its recent posts.
- **Should a warning follow an overflow that moves later?** It stays as it was written, so that nobody
  misses why their acknowledgment went. It can then give a sooner time than the forecast, and name a
  post that has been withdrawn. The alternative is to find its causes again at each change.
- **Should each overflow that a change brings forward get a warning?** Only the first does. The
  others are in the forecast, without their causes.
- **Should a post that ended over 7 days ago be named, if its backlog is still a cause?** It isn't,
  since only the levels are kept from then. A newer post then looks like the only cause.
- **Should an overflow that only gets longer clear an acknowledgment?** It doesn't, even if it grows
  from minutes to hours, unless it reaches the next one.
- **Should a station's own post put a notice in its inbox?** The spec says "other stations", so it
  doesn't, even if the station will overflow. Only the operator who posts is sent that forecast.
- **Should the limit on posts be for each station?** It's shared, so one operator who makes 1,000
  stops everyone else from posting.
- **Should a hold of a liter a minute be shown?** It is. Where stations share a pump that only just
  falls behind, rounding can turn one long hold into hundreds of short holds and paced releases.

## Rules that must always hold

1. No liter appears or vanishes. In every step, the whole liters that enter a station equal those
   that it pumps, stores or overflows, and what it pumps is what the next one receives.
2. No basin holds more than its capacity, and no pump does more than its outages allow.
3. Nobody is sent sewage that they have no room for, and nobody is held while there's room.
4. If a neighbor's post changes my flows I'm told, and if it doesn't I get no notice.
5. If a post brings my overflow forward, my acknowledgment is cleared, and I'm told which posts
   combined to cause it.
6. Only a station's own operators post or acknowledge for it, and only a planner changes the network.
7. A post that was accepted is never lost, and is never saved without its notices.

## Other rules

The network
- A station pumps to one other at most, and several may pump to the same one. Loops are refused.
- A station's own sewers can't be held, so they come before what's pumped to it, and are what overflows.
- A station can't be removed while it has an outage that hasn't ended. Once it's removed, its
  operators lose it, and its notice goes.
- A network has at most 200 stations. A capacity is at most a billion liters, and a rate at most ten
  million a minute. An id is 1 to 40 of a-z, 0-9, - and _.

Posts
- A post's rate has to be below the station's usual one. Where posts overlap, the lowest applies.
- It starts now unless it says otherwise. Its start is rounded down to a minute, and its end up.
- It may start up to 7 days ago, and end up to 60 days from now. Nothing older can be changed.
- Withdrawing it forgets what it stored, even if it had begun. Moving its end doesn't.
- At most 1,000 posts may be open or have ended in the last 7 days. A note has at most 1,000 bytes.
- A `storing` period ends when the basin is empty, even if the next one begins in that same instant.
- A forecast stops 67 days ahead. A basin that's still draining then is shown as ending there. Each
  later change makes it reach further, which extends a notice without revising it, unless that brings
  the station's first period of some kind into view, such as its first hold. If no change comes in
  time, the notice runs out, and the next change opens a new one, even if it's a post elsewhere.
- Posts and changes to the network take turns. One that has waited 30 seconds gets 503.

Notices
- A station has one notice, which covers all posts and lasts until its flows are back to normal.
- A post revises it if it changes the flows in any minute that's still to come, even where the listed
  periods stay the same. A change to the past only counts if it shows in a period that's under way.
  A new network revises it if the listed periods change.
- A station's own post opens no notice for it, unless a neighbor's post also shapes its forecast. It
  does revise one that's in its inbox, even an all-clear.
- If the trouble is called off, the notice stays, with `is_all_clear`, until it would have ended. New
  trouble then needs a new acknowledgment, and doesn't make the notice end any sooner.
- An overflow is brought forward if it begins at a time when none was expected. That includes a first
  overflow and a second one, and one that's caused by a withdrawal, a new end or a new network. So
  is one that was thought to be over, and turns out to be still going on, and one that now joins the
  one before it. The warning then gives the start of the two together.
- If a change brings several of a station's overflows forward, the warning is about the first. A
  warning stays until the next revision that finds its overflow over, gone or sooner still.
- A warning names the post that changed, unless it was withdrawn, and just enough others to cause the
  overflow. Posts that ended over 7 days ago aren't named. If narrowing them down takes more than
  about a second, some at connected stations that play no part are named too, and `is_minimal` is
  false.
- Any one of a station's operators acknowledges for all of them.

People
- Nobody signs up. The planner chooses an operator's first password, so the operator should change it.
- A planner doesn't post or acknowledge. Everyone who's signed in can read all posts and forecasts.
