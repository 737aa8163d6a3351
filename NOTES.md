# Notes

## Open questions about the spec
The spec is silent on these, so each has the answer that seemed safest.

- **Does a turbine run while a job pauses?** No. It counts as stopped from the job's first stage
  to its last. Work that leaves the turbine whole in between should be two jobs.
- **When do crews work?** From 08:00 to 20:00 in mainland Spain's time, unless a job gives its own
  shift. Every day is a working day. A farm in the Canaries would need another time zone.
- **Can a crew be in two places?** No. It has one job at a time, from the first stage that's left
  to the last, and needs no time to travel. Different crews may share a stopped turbine.
- **Does the service move a booking by itself?** No. It proposes, and a controller confirms.
- **Does a new forecast add to the last one?** No. It replaces every hour that's still to come, so
  an hour that it leaves out is missing. There is one forecast for the whole farm.
- **What does a stopped hour cost if it has no forecast?** The turbine's highest output, so that a
  gap in the forecast never looks cheap.

## Rules that must always hold
1. No stage is confirmed in an hour whose forecast is missing or above its limit.
2. A booking keeps its stages in order, and pauses only where the crew said that it can.
3. A booking is never shown as sound once the latest forecast makes it unworkable.
4. A turbine counts as stopped for as long as it's dismantled, and each stopped hour is charged
   once, however many jobs share it.
5. No crew is booked for two jobs at once.
6. No work is recorded on a turbine until a controller has stopped it.
7. When a plan says that it loses the least electricity, no other times for its jobs lose less.
