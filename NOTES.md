# Notes

README.md explains the words that are used here, such as sound, dismantled and due.

## Rules that must always hold
1. No stage is confirmed in an hour whose forecast is missing or above its limit.
2. A booking keeps its stages in order, and pauses only where the crew said that it can. That holds
   after a finished stage too, unless the pause can't be avoided (below), and no booking or handover
   takes a crew from a job that has to go on.
3. A booking is never shown as sound once the latest forecast makes it unworkable.
4. A turbine counts as stopped for as long as it's dismantled, whichever crew the job is handed to, and
   in every hour of a breakdown, whatever becomes of its jobs. Each stopped hour is charged once. With no
   sound booking to end it, the stop covers every hour still to come of a period that's given an end.
5. No crew is booked for two jobs at once.
6. No work is recorded on a turbine until a controller has stopped it.
7. When a plan says `optimal`, no other times for its repairs and dismantled jobs that keep the rules
   below lose less, and nor do any for its waiting jobs around those.
8. Once the turbine is stopped for a job, none of its stages is `missed` until an hour after that
   stage's booked end.
9. Only a controller changes a job's crew, and only its present crew reports its stages.
10. In the hours that repairs and dismantled jobs leave, no waiting job is left out to save
    electricity, or because of another crew's waiting jobs.
11. A plan never calls a due job `crew_busy` if it leaves the crew free for that job's hours.

## Other rules
Crews
- Every day is a working day.
- A crew has one job at a time, from the first stage that's left to the last, and needs no time to
  travel. Different crews may share a stopped turbine.
- There's no quota, so one crew may take all 500 open jobs, and the others are then refused.
- A job that's handed over keeps its age, and counts as if the new crew had submitted it.
- A handover's name has to be exactly that of a crew with a token. That's checked first, and then that
  the job exists and is open. Naming the crew that has the job then changes nothing, and is never
  `crew_busy`.

Jobs
- A job is refused if its work between two pauses is longer than its shift, if its shifts would take
  more than 31 days, or if it couldn't meet its `finish_by` even with no wind, from the next hour on.
- A job that's `too_late` gets no late proposal, and stays open until it's canceled.
- A stage is reported after the fact, so its report is accepted whatever the time or the forecast.
- A controller who cancels a dismantled job is saying that the turbine can run again, unless it's broken.
- Turbines, closed jobs and ended breakdowns are never removed, and there's no limit on the last two.

Bookings
- The wind during a pause doesn't matter.
- A controller has to release a sound booking before confirming other times for its job.
- An unworkable booking is kept, and is sound again if a later forecast allows it. Meanwhile its crew
  is free, unless they're in the middle of one of its stages, or the job is due. Confirming another job
  over it releases it, and the reply lists it as `released`.
- A controller may break off a stage that could go on, by releasing its booking or replacing an
  unworkable one, since only they can know whether the crew has really begun. A stage that's
  interrupted is booked again in full.
- In the hour for its report, a stage still counts as being worked on, and that hour's wind doesn't
  count against it. It keeps its time, and so does a later stage whose time has come, but no other stage
  can be moved into that hour.
- Reporting a `missed` stage late clears that. Until then the crew still counts as in the middle of any
  later stage whose time has come, up to the end of that stage's own hour for a report.

Jobs that are due
- The next stage is due in the hour after the report, or at its booked time if that's in progress.
  Releasing the booking doesn't change that, and later times are refused as `forbidden_pause`. So a
  stage that's reported early can make its booking unworkable.
- If the forecast is missing or too windy for going on then, up to the next pause that's allowed, the
  weather has forced a pause. Any workable time may be confirmed, and the stage is then due at that.
- If the hour has passed or is off shift, the stage gets the first one that's still workable. Another
  job of its crew's is no excuse: the plan says `crew_busy` until a controller releases that one.
- The crew is kept for the due hours even if they aren't booked. Only a job that's being worked on, or
  is due as soon, may be confirmed in them. Others get `crew_busy`.
- The window that a plan keeps for a due job that it can't place goes to no later job, even one that's
  due in those hours. That one is `crew_busy`, and has a window kept in turn, which can hold up a third.
  A controller may still confirm a job in a kept window by hand.

Plans
- A job that's being worked on gets its crew's first free window. Then so do those that are due, with
  the earliest first, and then the oldest.
- For those jobs, hours are free if the same plan moves another job's booking out of them. If that one
  can't be moved without them, its booking counts, and it keeps any times that it's then given.
- A job with a `missed` stage is still being worked on if a later one's time has come. It goes after
  the jobs that are due, and before the other dismantled ones, even if another order would lose less.
- Until a missed stage is reported, a plan proposes doing it again, which takes the crew off the next
  stage if it's confirmed.
- A plan breaks off a stage that's being worked on only for the weather. If the later stages have to
  wait for another booking of the crew's, the job is `crew_busy` until that stage is reported, and its
  next free window is kept.
- If the wind rules out a stage that has to follow an unreported one with no pause, the plan proposes
  both again, even in the hour for the report. Once the first is reported, only the second is proposed.
- Repairs and the other dismantled jobs get the times that lose the least between them, even if other
  times would leave room for a waiting job. The oldest of them is the most urgent. Of waiting jobs, it's
  the one with the earliest `finish_by`, and then the oldest.
- Among plans that lose the same electricity, the one with fewer stopped hours wins. After that, the
  oldest repair or dismantled job starts as soon as it can, then the next oldest, and so on.
- If several windows would end a job soonest, its `delayed_by` is for the last to start. It's empty if
  the job has no window.

Breakdowns
- A breakdown's `since` is the current hour by default, is never later, and is at most 366 days earlier.
  Its `repair` has to be on that turbine. Recording it again corrects just the fields that are sent.
- A `repair` of `null` is refused. To take one back, a controller names another job, cancels that one,
  or ends the breakdown and records it again.
- Canceling the repair, even under way, leaves the turbine broken with no repair.
- A job that's no longer the repair is an ordinary one again, and keeps its booking, even a late one.
- A later breakdown may reach back over an ended one's hours, which still count once.
- One that was recorded by mistake can't be wiped out. The least that it can cost is the current hour,
  by correcting `since` before ending it.
- `breakdown_kwh` is the part of `lost_kwh` that falls in a breakdown's hours, whatever jobs share them.
  A stop's `jobs` has a repair only for the hours that the job would stop the turbine for anyway.

Forecasts and losses
- There is one forecast for the whole farm, and the last upload to arrive is the latest. An hour to come
  that it leaves out is missing, but the current hour keeps its wind. Listing an hour twice is refused.
- Output is interpolated between a power table's points, and is zero outside them.
- A turbine is stopped through a job's pauses, so work that leaves it whole in between should be two jobs.
- A recorded stop covers the whole of any hour that it touches. That holds for its charge, and for a late
  stop, which several jobs' stops may join up to allow.
- Past hours are priced by the last forecast that they had, and the turbine's current power table.
- A plan's estimate has no `until`, so an `open_ended` stop in it ends with the forecast.
