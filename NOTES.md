# Notes

## Rules that must always hold
1. No stage is confirmed in an hour whose forecast is missing or above its limit.
2. A booking keeps its stages in order, and pauses only where the crew said that it can. That holds
   after a finished stage too, unless the pause can't be avoided (below), and no booking or handover
   takes a crew from a job that has to go on.
3. A booking is never shown as sound once the latest forecast makes it unworkable.
4. A turbine counts as stopped for as long as it's dismantled, whichever crew the job is handed to, and
   in every hour of a breakdown, whatever becomes of its jobs. Each stopped hour is charged once. With no
   sound booking to end it, the stop covers every hour still to come of a period that's given an end.
5. No crew is booked for two jobs at once.
6. No work is recorded on a turbine until a controller has stopped it.
7. When a plan says `optimal`, no other times for its repairs and dismantled jobs that keep the rules
   below lose less, and nor do any for its waiting jobs around those.
8. Once the turbine is stopped for a job, none of its stages is `missed` until an hour after that
   stage's booked end.
9. Only a controller changes a job's crew, and only its present crew reports its stages.
10. In the hours that repairs and dismantled jobs leave, no waiting job is left out to save
    electricity, or because of another crew's waiting jobs.
11. A plan never calls a due job `crew_busy` if it leaves the crew free for that job's hours.

## Other rules
Crews
- Crews work from 08:00 to 20:00 in mainland Spain's time, unless a job gives its own shift. Every
  day is a working day.
- A crew has one job at a time, from the first stage that's left to the last, and needs no time to
  travel. Different crews may share a stopped turbine.
- There's no quota, so one crew may take all 500 open jobs, and the others are then refused.

Handing a job over
- Only the crew changes. The job keeps its id, age, stages, shift, dates and booking, and is still any
  repair that it was. From then on it counts as if the new crew had submitted it.
- The name has to be exactly that of a crew with a token. That's checked first, and then that the job
  exists and is open. Naming the crew that has the job then changes nothing, and is never `crew_busy`.
- It's refused as `crew_busy` if the job's booking shares an hour with one of the new crew's, even if
  either is unworkable or the hour has passed. No booking is released to make way for it.
- It's also refused if it puts a due job on one crew with another, and the hours that the due one keeps
  its crew for (below) meet those that the other has any booking in or keeps its crew for. Unlike a
  confirmation, it makes no exception for a job that's being worked on or is due as soon.

Planning
- The service never moves a booking by itself. It proposes, and a controller confirms.
- Sound bookings are never moved. A controller has to release one before confirming other times.
- A controller may break off a stage that could go on, by releasing its booking or replacing an
  unworkable one, since only they can know whether the crew has really begun.
- A job that's being worked on gets its crew's first free window. Then so do those whose next stage is
  due (below), with the earliest first, and then the oldest.
- For those jobs, hours are free if the same plan moves another job's booking out of them. If that one
  can't be moved without them, its booking counts, and it keeps any times that it's then given.
- A job with a `missed` stage is still being worked on if a later one's time has come. It goes after
  the jobs that are due, and before the other dismantled ones, even if another order would lose less.
- Repairs and the other dismantled jobs get the times that lose the least between them, and the waiting
  jobs are fitted around those. A repair or a dismantled job may run past its `finish_by`.
- Their times are chosen first, so they can cost a waiting job its place.
- If a crew can't do everything, the oldest repairs and dismantled jobs are kept. Of waiting jobs, the
  earliest `finish_by` goes first, and then the oldest.
- A plan that isn't `optimal` keeps a crew's jobs at least as well, in that order, as giving each in turn
  its earliest free window would.
- Among plans that lose the same electricity, the one with fewer stopped hours wins. After that, the
  oldest repair or dismantled job starts as soon as it can, then the next oldest, and so on.
- If the wind rules out a stage that has to follow an unreported one with no pause, the plan proposes
  both again, even in the hour for the report. Once the first is reported, only the second is proposed.
- Nothing is booked in an hour that has begun, but a stage that's being worked on may keep its time.
  A plan breaks one off only for the weather. If the later stages have to wait for another booking of
  the crew's, the job is `crew_busy` until that stage is reported, and its next free window is kept.
- A repair has `delayed_by`, and so does a job whose turbine is stopped for it. It's for the window that
  would end the job soonest if its crew had no other, and of several, the last to start. It has the jobs
  whose sound bookings hold the crew in that window, earliest first, and is empty if there's no window.
- A job is refused if its work between two pauses is longer than its shift, if its shifts would take
  more than 31 days, or if it couldn't meet its `finish_by` even with no wind, from the next hour on.
- Once an accepted job couldn't meet its `finish_by` in that way, it's unplaced as `too_late`, unless
  it's a repair or its turbine is stopped for it. It gets no late proposal, and stays open until it's
  canceled.

Marks
- A wind equal to the limit is workable. The wind during a pause doesn't matter.
- An unworkable booking is kept, and is sound again if a later forecast allows it. Meanwhile its crew
  is free, unless they're in the middle of one of its stages, or the next is due at once (below).
  Confirming another job over it releases it, and the reply lists it as `released`.
- On a stopped turbine, a crew has one hour from a stage's booked end to report it. Until then the
  stage counts as being worked on. It keeps its time, and so does a later stage whose time has come,
  but no other stage can be moved into that hour. That hour's wind doesn't count against it.
- A booking is `missed` if its first hour ends before the turbine is stopped for it, or a stage's hour
  for its report ends without one. Reporting the stage late clears that. Until then the crew still counts
  as in the middle of any later stage whose time has come, up to the end of that stage's own hour.
- Each job needs its own stop. A controller may record one late if other jobs have had the turbine
  stopped from the booking's first hour until now, and the booking would be sound had it been in time. A
  breakdown doesn't count. The job keeps its booked times, and its stop counts from that first hour.
- For that, a stop covers the whole of any hour that it touches, and several jobs' stops may join up.
- A stage that's interrupted is booked again in full.
- A stage is reported after the fact, so its report is accepted whatever the time or the forecast.
- A late report doesn't mean late work, so the next stage keeps its booked hours. Until a missed
  stage is reported, a plan proposes doing it again, which takes the crew off the next stage if it's
  confirmed.

After a finished stage that allows no pause
- The next stage is due in the hour after the report, or at its booked time if that's in progress.
  Releasing the booking doesn't change that, and later times are refused as `forbidden_pause`.
- If the forecast is missing or too windy for going on then, up to the next pause that's allowed, the
  weather has forced a pause. Any workable time may be confirmed, and the stage is then due at that.
- If the hour has passed or is off shift, the stage gets the first one that's still workable. Another
  job of its crew's is no excuse: the plan says `crew_busy` until a controller releases that one.
- The crew is kept for those hours, up to the next pause that's allowed, even if they aren't booked.
  Only a job that's being worked on, or is due as soon, may be given them. Others get `crew_busy`.
- A plan that can't place such a job also keeps the crew's first free window for it, and gives those
  hours to no job that goes after it, even one that's due in them. That one is `crew_busy`, and has a
  window kept in turn, which can hold up a third. A controller may still confirm a job in them by hand.
- Nothing makes a controller confirm those hours, so a job with no booking can still be left waiting.
- A stage that's reported early can leave such a pause in its booking, which is then unworkable.

Breakdowns
- A breakdown's `since` is the current hour by default, is never later, and is at most 366 days earlier.
  Its `repair` is an open job on that turbine. Recording it again corrects just the fields that are sent.
- A `repair` of `null` is refused. To take one back, a controller names another job, cancels that one,
  or ends the breakdown and records it again.
- It ends when its repair's last stage is reported, or when a controller ends it, and in no other way.
  Canceling the repair, even under way, leaves the turbine broken with no repair.
- A job that's no longer the repair is an ordinary one again, and keeps its booking, even a late one.
- A broken turbine is stopped from `since` to the end of its repair's sound booking, and always in the
  current hour. With no such booking the stop is `open_ended`, as a dismantled turbine's is.
- An ended breakdown stays in the stops for good, through the hour in which it ended. A later one may
  reach back over its hours, which still count once.
- One that was recorded by mistake can't be wiped out. The least that it can cost is the current hour,
  by correcting `since` before ending it.
- `breakdown_kwh` is the part of `lost_kwh` that falls in a breakdown's hours, whatever jobs share them.
  A stop's `jobs` has a repair only for the hours that the job would stop the turbine for anyway.
- Other jobs add no loss to a plan in the hours when their turbine is broken.
- A broken turbine isn't isolated, so a controller still has to stop it for a job.

Forecasts and losses
- There is one forecast for the whole farm. A new one replaces every hour that's still to come, so an
  hour that it leaves out is missing.
- An upload's past hours are ignored, and the current hour keeps its wind if it's left out. Listing an
  hour twice is refused. The last upload to arrive is the latest forecast.
- Output is interpolated between a power table's points, and is zero outside them.
- A turbine counts as stopped from a job's first stage to its last, with the pauses. Work that leaves
  it whole in between should be two jobs.
- A stopped hour with no forecast costs the turbine's highest output, so a gap never looks cheap.
- Any hour that a recorded stop touches is charged whole. Past hours are priced by the last forecast
  that they had, and the turbine's current power table.
- A job with no sound booking loses nothing unless its turbine is already stopped. That stop is then
  `open_ended`, and runs to `until`. With no `until`, and in a plan's estimate, it ends with the
  forecast, but never before the end of the current hour or of the period's first hour.
- A controller who cancels a job that's under way is saying that the turbine can run again, unless
  it's broken.
- Turbines, closed jobs and ended breakdowns are never removed, and there's no limit on the last two.
