# Notes

## Open questions about the spec
The spec is silent on these, so each has the answer that seemed safest.

- **Does a turbine run while a job pauses?** No. It counts as stopped from the job's first stage
  to its last. Work that leaves the turbine whole in between should be two jobs.
- **When do crews work?** From 08:00 to 20:00 in mainland Spain's time, unless a job gives its own
  shift. Every day is a working day. A farm in the Canaries would need another time zone.
- **Can a crew be in two places?** No. It has one job at a time, from the first stage that's left
  to the last, and needs no time to travel. Different crews may share a stopped turbine.
- **What if work stops after a stage that allows no pause?** Only the weather excuses a later time.
  Otherwise the next stage gets the first workable hour, even if its crew has another booking then.
  Nothing makes a controller confirm that hour, so a job with no booking can still be left waiting.
- **Does the service move a booking by itself?** No. It proposes, and a controller confirms.
- **Does a new forecast add to the last one?** No. It replaces every hour that's still to come, so
  an hour that it leaves out is missing. There is one forecast for the whole farm.
- **What does a stopped hour cost if it has no forecast?** The turbine's highest output, so that a
  gap in the forecast never looks cheap.
- **Does a late report mean late work?** No. The next stage keeps its booked hours, although a crew
  that really overran will work past them, in hours whose wind nobody checked. And from the minute
  that a stage's time ends until it's reported, a plan proposes doing it again, which takes the crew
  off the next stage if it's confirmed. A report could give the time that the work ended, and a stage
  could have some minutes' grace.
- **Which of a crew's dismantled turbines goes first?** The oldest job, unless one can't pause, and
  the plan may still say `optimal`. Taking the one that loses the most would save electricity.
- **How long is a dismantled turbine with no booking counted as stopped?** To the end of the forecast.
  So a short forecast makes the loss look small, and `/stops` for a later period leaves it out. It
  could be charged to the end of the period that's asked for, at the highest output.
- **What if the weather pushes a job that hasn't begun past its `finish_by`?** It stays `no_window`
  until it's canceled and submitted again. The plan could propose a late window instead.
- **May a controller break off a stage that could go on?** Yes, by releasing its booking or replacing
  an unworkable one, since only they can know whether the crew has really begun.
- **May one crew take all 500 open jobs?** Yes, and the others are then refused. Closed jobs are kept
  without limit too. Each crew could have a quota.

## Rules that must always hold
1. No stage is confirmed in an hour whose forecast is missing or above its limit.
2. A booking keeps its stages in order, and pauses only where the crew said that it can. That holds
   after a finished stage too, unless the pause can't be avoided (below), and no crew is booked away
   from a job that has to go on.
3. A booking is never shown as sound once the latest forecast makes it unworkable.
4. A turbine counts as stopped for as long as it's dismantled, and each stopped hour is charged
   once, however many jobs share it.
5. No crew is booked for two jobs at once.
6. No work is recorded on a turbine until a controller has stopped it.
7. When a plan says that it loses the least electricity, no other times for its jobs lose less.

## Other rules
Planning
- Sound bookings are never moved. A controller has to release one before confirming other times.
- A dismantled turbine's job gets its crew's first free window, even after its `finish_by`. The
  waiting jobs are then fitted around that, and rule 7 is about them. If a crew has several, one
  that's being worked on goes first, then those whose next stage is due (below), with the earliest
  first, and then the oldest.
- If a crew can't do everything, the earliest `finish_by` goes first, and then the oldest job. A job
  is never left out to save electricity.
- Among plans that lose the same electricity, the one with fewer stopped hours wins.
- Nothing is booked in an hour that has begun, but a stage that's being worked on may keep its time.
  A plan breaks one off only for the weather. If the later stages have to wait for another booking of
  the crew's, the job is `crew_busy` until that stage is reported, and its next free window is kept.
- A job is refused if its work between two pauses is longer than its shift, if its shifts would take
  more than 31 days, or if it couldn't meet its `finish_by` even with no wind, from the next hour on.

Marks
- A wind equal to the limit is workable. The wind during a pause doesn't matter.
- An unworkable booking is kept, and is sound again if a later forecast allows it. Meanwhile its crew
  is free, unless they're in the middle of one of its stages, or the next is due at once (below).
  Confirming another job over it releases it, and the reply lists it as `released`.
- A booking is `missed` if its first hour ends before the turbine is stopped, or a stage's time ends
  before it's reported. Reporting the stage late clears that. Until then the crew still counts as in
  the middle of any later stage whose time has come.
- A stage that's interrupted is booked again in full.
- A stage is reported after the fact, so its report is accepted whatever the time or the forecast.

After a finished stage that allows no pause
- The next stage is due in the hour after the report, or at its booked time if that's in progress.
  Releasing the booking doesn't change that, and later times are refused as `forbidden_pause`.
- If the forecast is missing or too windy for going on then, up to the next pause that's allowed, the
  weather has forced a pause. Any workable time may be confirmed, and the stage is then due at that.
- If the hour has passed or is off shift, the stage gets the first one that's still workable. Another
  job of its crew's is no excuse: the plan says `crew_busy` until a controller releases that one.
- The crew is kept for those hours, up to the next pause that's allowed, even if they aren't booked.
  Only a job that's being worked on, or is due as soon, may be given them. Others get `crew_busy`.
- A stage that's reported early can leave such a pause in its booking, which is then unworkable.

Forecasts and losses
- An upload's past hours are ignored, and the current hour keeps its wind if it's left out. Listing an
  hour twice is refused. The last upload to arrive is the latest forecast.
- Output is interpolated between a power table's points, and is zero outside them.
- Any hour that a recorded stop touches is charged whole. Past hours are priced by the last forecast
  that they had, and the turbine's current power table.
- An unworkable booking loses nothing unless its turbine is already stopped. That stop is then
  `open_ended`, and is charged to the end of the forecast.
- A controller who cancels a job that's under way is saying that the turbine can run again.
- Turbines and closed jobs are never removed.
