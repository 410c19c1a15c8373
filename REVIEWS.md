# Reviews

## 2027-01-08, at 1c807d6

**I found no bug.**

### What I tried

- About 600 random histories, with 16,000 changes, through the built server, against a separate
  minute-by-minute model. They had 2 to 8 stations, and posted, moved starts, ends and holds, withdrew,
  changed the network and killed the server. The periods, trials, refusals, notices, acknowledgments and
  warnings all agreed. The model took its rounding of shares from the code.
- Strangers, another station's operator, a removed one and the planner. Repeats across a crash, and 40
  posts at once under 20 keys. Extreme times, and odd notes, names and passwords. README.md's example.
- `hold_begun` and `hold_over` on the real clock, and waits of 9 and 68 days on a simulated one.
- A second server on the same data, which is refused. A journal that's cut short opens without its last
  posts, and the log says that its end was torn.
- 200 stations with 1,000 posts, and eight networks of that size that were built to round badly.

### For the owner to decide

I saw each of these, and each could hurt someone. Unless it says otherwise, the network is README.md's,
a post is a stop at works, and times are minutes from ten hours ahead.

Not in README.md or NOTES.md, or worse than they suggest:

1. **A clock that was ahead leaves a false calm.** At 09:00, post 10:00 to 12:00. Set the clock a day ahead,
   record the same network, and put the clock right. The inbox is then empty and mill's forecast has no
   overflow, until the next change. I haven't counted it as a bug, since it takes a fault in the machine.
2. **A new network can make most lists of causes useless, well below the limits.** With 50 stations and
   300 stops of up to 8 hours over 58 days, no warning named more than 4 posts. After every capacity was
   lowered by a tenth, 275 of 400 lists were cut short, and the longest named all 300 posts.
3. **A hold that's sent can be dropped with a 200.** Post 0 to 45, holding from 20. Send a start of -60, an
   end of -15 and the hold that's shown. The hold becomes null, and works spills 1,500 liters. A hold
   that's left out moves with the start, so this catches a form that sends every field.
4. **Undoing a mistyped start can leave the hold later.** In minutes from now, post -5 to 40, holding from
   15. Move the start to -25, and back to -5. The hold is then at 20, and works spills 500 liters.
5. **Rounding can cost more than README.md's figures.** Two chains of 99 stations pump to one more. Each
   has an inflow of 40,000 and holds 10 liters, but the head of each chain holds a billion. The last pump
   falls a liter a minute short for two months. A change took up to 12 seconds, the server 7.8 GB, and the
   planner's inbox was 3.2 GB. No request failed.
6. **The repeat of a large reply isn't that reply.** A post whose reply was 10 MB got 409 `already_done`
   when it was sent again with its key. It was saved once.

As README.md or NOTES.md describes, and in part already accepted:

7. Withdrawing a post that has begun gives an all-clear, even while mill is spilling. So does moving it
   into the future. Removing a station forgets its backlog, and the next one gets an all-clear.
8. Post 0 to 61, acknowledge for mill, and move the end to 1,440. Its spill grows from 200 liters to
   276,000, and it's only `changed_since_acknowledged`. So is a hold that comes ten hours sooner. Yet
   putting an overflow off by a day clears the acknowledgment, and lists it in `brought_forward`.
9. Post 0 to 120. works will spill 9,000 liters, and its other operators have nothing in their inbox.
10. Trials delay a real post. Behind 80 trials on a chain of 200 stations, one waited very nearly the 30
    seconds that would have got it 503. Once 1,000 posts are open, a breakdown can't be posted at all.
11. A backlog that drains for over 67 days vanishes from the forecast. A post at an unconnected station
    then brings it back, with new notices.
12. A stop that ended 9 days ago isn't named, though its backlog is still there and brings the spill forward.
13. With two stations sharing a pump that's a liter short for a day, one was told to hold 297 times.
14. An inflow that's as fast as the pump, as in a storm, can't be recorded.

### What's called proved

In a scratch copy I made three slips, and the claims of the functions that I changed still proved. One
threw away every notice that a change doesn't revise, one ignored a new start, and one dropped every new
hold. README.md now says that those jobs are only tested. It also gives the exception to rule 5 for a
station's own post, and no longer reads as if room upstream could store a station's own sewers in rule 9.

## 2027-01-08, a second review, at 33b4717

**I found no bug.** I looked where the review above didn't, and didn't try its 14 gaps again.

### What I tried

- **Time passing.** 240 random histories through the routes on a simulated clock, against a separate
  minute-by-minute model. They had about 3,800 changes to posts, 2,200 waits and 320 crashes. Many waits
  ended within a minute of a post's start, end or hold, or of 7 days after it. Inflows changed by the hour,
  and stations were rerouted, removed and added again. The forecasts, refusals, notices, acknowledgments,
  warnings and `held_for` all agreed, and the causes that I checked (each notice's first three warnings)
  did cause their overflows. The model's step follows the code's, so it's no check on how room is shared.
- **Upgrades.** 109 runs on data that 1c72308 or 1ce1b6d had saved. No post, notice or acknowledgment was
  lost. 1ce1b6d refuses to start on data that has a hold, and leaves it whole.
- **A busy server,** with 200 stations and a 91 MB inbox: callers who hang up and retry, 16 such inboxes at
  once, readers who stall, a stop or a kill during a post, and an operator who's removed or loses the
  station while their posts wait. Each accepted post was saved once, and none of that operator's was.
- **Size.** Reading and acknowledging a 16 MB forecast took under 0.1 seconds. Over 40 more posts on the
  busy server, its data peaked at 1.4 GB, and a restart then took 7 seconds. With `STET_MEMORY` at 512M it
  still took posts. At 256M, a second post got 500 and wasn't saved.
- Misspelled and repeated fields, one key from two callers, and a key on a login, a new password, a new
  operator and a withdrawal.

### For the owner to decide

I saw each of these. They go on from the list above, and use README.md's network. 15 to 18 have since been
dealt with, as README.md describes.

15. **A late post assumes that upstream has been holding, which can hide an overflow.** In minutes from now,
    post -70 to 5 at works, with rate 100. The forecast has mill holding since -25, and no overflow. But
    mill has only just been told. If it kept pumping, works has spilled 5,000 liters, and is still
    spilling. The ticket gives this harm as the reason that an early hold doesn't resume.
16. **A station can be `notified` though it has no operator.** Take mill from its only operator, and post a
    two-hour stop at works. The reply lists mill, and only a planner's inbox has the notice. Renaming a
    station does this too, and renaming it back doesn't give it back to its operators.
17. **A hold seems to end in an hour that has no inflow.** Give mill an inflow of 200 for one hour, and 0 for
    the rest. Stop works for that hour and the next. mill's `holds` has 30 to 60, though it's full and
    mustn't pump until 120. The rest is only in `paced_releases`, at 0 liters a minute.
18. **A planner can't be removed.** Starting with another `PLANNER_NAME` adds a second one. The first isn't
    listed, deleting them gets 404, and their token still works. That matters when a planner leaves.
19. **An acknowledgment outlasts its operator.** Acknowledge for mill, and remove that operator. The notice
    stays `acknowledged`, though nobody who's left has read it.
20. **The first change after an upgrade from 1c72308 can send a needless notice.** In 3 of 84 runs, recording
    the same network opened or revised one. In the two that I looked at, a `storing` period had split in two.
