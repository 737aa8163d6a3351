# Turbine Weather Windows

An HTTP service that books wind turbine repairs into calm forecast periods, and chooses the times
that sacrifice the least electricity.

A **planner** uploads power tables and hourly forecasts. **Crews** submit jobs as stages. The service
proposes times, combines jobs on the same turbine and estimates the lost production. A **controller**
confirms the bookings, stops the turbines, records their breakdowns and hands jobs to other crews.
[NOTES.md](NOTES.md) has the rules, and the decisions that the spec left open.

## Running it

    stet build
    export CREW_TOKENS=norte:norte-0123456789ab,sur:sur-0123456789abcd
    export PLANNER_TOKENS=pilar:pilar-0123456789ab
    export CONTROLLER_TOKENS=carmen:carmen-0123456789a
    tmp/main

Each setting lists `name:token` pairs, so use random tokens of your own. A crew is known by its name.
`HOST` and `PORT` are 127.0.0.1 and 8080 unless they're set, the data goes in the folder `DATA`, or
else data/, and `HOSTS` lists any host names that it should answer to.

In another shell, with GNU `date`:

    call() { token=$1 method=$2 route=$3; shift 3
      curl -sS -X "$method" -H "Authorization: Bearer $token" "127.0.0.1:8080$route" "$@"; echo; }
    planner=pilar-0123456789ab crew=norte-0123456789ab controller=carmen-0123456789a
    day=$(date -u -d tomorrow +%F)

    call $planner PUT /turbines/T1 --json '{"power_table": [
      {"wind": 3, "kw": 0}, {"wind": 13, "kw": 2000}, {"wind": 25, "kw": 2000}]}'
    call $planner PUT /forecast --json '{"hours": [
      {"time": "'$day'T09:00:00Z", "wind": 7.5}, {"time": "'$day'T10:00:00Z", "wind": 5},
      {"time": "'$day'T11:00:00Z", "wind": 4},   {"time": "'$day'T12:00:00Z", "wind": 9}]}'
    call $crew POST /jobs --json '{"turbine": "T1", "title": "Replace a yaw motor", "stages": [
      {"name": "Lift", "hours": 1, "max_wind": 8, "can_pause_after": false},
      {"name": "Fit", "hours": 1, "max_wind": 12, "can_pause_after": true}]}'
    call $controller GET /plan | call $controller POST /bookings --json @-
    call $controller GET /stops

That books the job from 10:00 to 12:00 UTC, and loses 600 kWh.

## Routes

Wind is in m/s, with up to two decimals, and power is in kW, with up to three. A time is RFC 3339, on
the hour, with any offset, and is shown in Madrid's, except that a refusal's `message` gives UTC.
Anyone with a token may read everything.

| Route | Who | What it does |
|-|-|-|
| `PUT /turbines/:id` | planner | Adds a turbine, or replaces its `power_table` |
| `GET /turbines`, `GET /turbines/:id` | | Lists the `turbines` and those that are `broken`, or shows a power table and any open `breakdown` |
| `PUT /turbines/:id/breakdown` | controller | Records or corrects a breakdown. It may have `since`, the hour in which the turbine broke, and `repair`, the open job that will mend it |
| `DELETE /turbines/:id/breakdown` | controller | Ends a breakdown, as after a remote reset, or gets 409 `not_broken` |
| `PUT /forecast` | planner | Replaces the forecast. The reply marks each of the `bookings`, and has a plan's fields |
| `GET /forecast` | | Shows it from the current hour on |
| `POST /jobs` | crew | Submits a job, which may also have `not_before`, `finish_by` and a `shift` such as `{"from": 22, "until": 6}` |
| `GET /jobs`, `GET /jobs/:id` | | Shows jobs and their marks. The list is of open ones unless `closed=true`. It takes a `limit`, and the last page's `next` as `from` |
| `GET /plan` | | Has `proposals` for the jobs with no sound booking, those that are `unplaced`, and the farm's `estimate` if it's all confirmed |
| `POST /bookings` | controller | Confirms all of the `proposals` or none. Send a plan as it is, part of one, or your own times: `{"proposals": [{"job": ID, "stages": [{"start": TIME}]}]}` |
| `DELETE /jobs/:id/booking` | controller | Releases a booking, so that the job is planned again |
| `POST /jobs/:id/stop-turbine` | controller | Records that the turbine is stopped, for a job with a sound booking, or late for one that shares a stop |
| `POST /jobs/:id/stages/:number/done` | its crew | Reports the next stage, counting from 1. The last one ends the job and its stop, and a repair's breakdown |
| `PUT /jobs/:id/crew` | controller | Hands an open job to the `crew` that's named, as in `{"crew": "sur"}`. Nothing else about it changes |
| `POST /jobs/:id/cancel` | controller, or its crew before the stop | Closes a job unfinished |
| `GET /stops` | | Lists the stops, their `lost_kwh` and the `breakdown_kwh` that's part of it, from the current hour on, or between `from` and `until`. An `open_ended` stop runs to `until`, or else to the forecast's end |
| `GET /healthz` | no token | Says that the server is ready |

A booking's `mark` is `sound`, or `unworkable` with a `problem` of `too_windy`, `no_forecast`,
`missed` or `forbidden_pause`. A job is unplaced for `no_window`, `crew_busy` or `too_late`, which
means that it isn't a repair, its turbine isn't stopped for it, and even calm couldn't now meet its
`finish_by`. A refusal has an `error` code and a `message`. A write may have an `idempotency-key`
header, which makes it safe to repeat for a day. A repeat changes nothing, and any marks and crews in
its reply are the latest.

On a stopped turbine, a crew has one hour from a stage's booked end to report it, before it's `missed`.
The service can't tell a late report from late work. The next stage keeps its booked hours, so a crew
that really overran will work past them, in hours whose wind nobody checked.

Jobs that share a stop each need their own `stop-turbine`, and one is `missed` if its first hour ends
without it. It can still be recorded, and keep its times, if other jobs have had the turbine stopped ever
since and the booking would otherwise be sound. A breakdown doesn't count as such a stop.

A broken turbine counts as stopped until its repair's sound booking ends, and its stop is `open_ended`
if there's no such booking. It isn't isolated, so a controller still has to stop it for each job.

A plan first places the jobs that are being worked on or are due, then the repairs together with the
other dismantled jobs, and then the waiting ones. It has `"optimal": true` if the searches for both of
the last two groups finished, so that no other times for either lose less. That's usual for up to about
eight jobs in each that are linked by crews or turbines. For more, it's the best that a limited search
found, and every proposal in it is still workable. That takes a fraction of a second, or a few seconds
for a crew with hundreds of jobs too many, or for hundreds of crews and a forecast of a few hours.

Which of a crew's jobs are kept is settled before any price is looked at, and whatever other crews have
waiting. They're kept at least as well as by giving each in turn, most urgent first, its earliest free
window. These can still be left out as `crew_busy`:
- A job that only fits if a more urgent one is left out or loses hours that are kept for it, or if a
  sound booking is moved.
- A waiting job that only fits if the crew's repairs and dismantled jobs are given other times.
- In a plan that isn't `optimal`, a job that only fits if several of its crew's others change places, in
  a way that the limited search didn't find. The cheaper times that are then chosen can happen to leave
  it room, and it's proposed once those are confirmed.

A plan moves no sound booking, even for a repair or a job whose turbine is stopped for it. So such a
job's proposal, or its entry in `unplaced`, has `delayed_by`: the ids of the jobs whose sound bookings
hold its crew in the window that would end it soonest. A controller can release those and ask again, or
hand them or the job to another crew. If the job is due to go on and can't be placed, the plan keeps its
crew's first free window for it meanwhile.

A job keeps its booking when it's handed over, so the new crew has to be free for it. The request gets
409 `crew_busy` if that booking overlaps one of theirs, even an unworkable one, or if either job has to
go on in hours that the other is booked for or has to go on in. A controller can release a booking that's
in the way and ask again.

A farm may have 500 turbines, with 200 points in a power table, and 500 open jobs of 20 stages. A
forecast may reach 31 days ahead, and `/stops` covers up to 366 days at a time.

## What's proved, and what isn't

The numbers are those of the rules in NOTES.md. Proofs are about calls that return, and take the
store's word for its tables.

**Proved,** for every input to the function that decides it:
- (1, 2) Times suit a job exactly when all of these hold (`refusal`, `is_put_off`). A confirmation also
  needs a free crew, which is checked on every change (below).
  - Each hour of each stage has a forecast at or below that stage's limit.
  - The stages are in order, and pause only where they may.
  - They keep to the job's shift and dates. A repair or a dismantled job may pass its `finish_by`.
  - No stage is given an hour that has begun, unless it's keeping its booked time.
  - After a finished stage that allows no pause, the next isn't put off. It starts by the hour that it's
    due in, or else in the first workable one. If the weather rules out the due hour, it may wait longer.
- (1, 3) Saving a forecast replaces every hour to come and no past one, and reading it back gives each
  hour its stored wind (`replace_forecast`, `forecast_around`). A proposal that's accepted is stored
  with the times that it asked for, and the stored winds allow them (`book`).
- (3) A booking is sound exactly when the forecast allows each hour of each stage that's left, it isn't
  missed, and its next stage isn't put off (`mark`). A job's reply says `sound` just then (`job_reply`).
- (8) A booking is missed exactly when its first hour has ended and the job has no stop of its own, or
  an hour has passed since its next stage's booked end (`mark`). A stop for another job doesn't count,
  and nor does a breakdown.
- (6) A stop can be recorded exactly when the booking is sound, or when it's only missed for want of one
  and other jobs' stops cover every hour from its first to the current one. It then counts from that
  first hour (`first_stopped_hour`). Finding those other stops is only tested.
- (4) A sound booking stops its turbine from its first stage to its last, with the pauses, and for no
  longer. A dismantled turbine is stopped from its stop's first hour to the end of its sound
  booking, and always in the current hour. With no sound booking, it's stopped to the period's
  `until`, or if there's none, to the end of the forecast and in the period's first hour. A closed job
  keeps the stop that it had, and no other job has one (`stopped_hours`).
- (4) An open breakdown's hours run from its `since` to the end of its repair's sound booking, and at
  least to the end of the current hour. With no such booking they run as far as a dismantled
  turbine's. An ended one has the hours that it recorded (`broken_hours`). Finding a turbine's
  breakdowns and its repair is only tested.
- (4) A turbine's stops cover exactly the hours that its jobs and breakdowns need, and their losses
  add up to one charge for each of those hours (`combine`). An hour costs what the power table gives
  for its wind, or the highest output if it has no forecast (`hourly_loss`).
- (5) Two bookings whose stages are in order clash exactly when they need the same crew in the same
  hour (`clashes`).
- (2) If two jobs of one crew pass the test for a handover, neither is booked for, or has to go on in,
  an hour that the other has to go on in (`clashes_in_due_hours`). Those hours are taken from `due_run`,
  and that they're the right ones, up to the next pause, is only tested.
- (4) A job's stop, and the hours of a breakdown that it repairs, are the same whichever crew has it
  (`stop_ignores_crew`, `breakdown_ignores_crew`).

**Proved of every route:**
- (6) No stage is recorded, and no job is finished, until a controller has stopped the turbine for it.
- (4) From then on the job keeps its turbine, and no stage is dropped. The stop lasts until the last
  stage is reported or the job is canceled, and the job records all of it when it closes.
- (4) No breakdown is removed or moved to another turbine. One that ends keeps its `since`, lasts at
  least through the current hour, and never changes again.
- (9) Only a controller changes a job's crew, and only the crew that has a job records its stages.
- (4) A handover changes nothing else about any job, and no breakdown or forecast.

These proofs rely on src/access.stet, which is only tested. It decides who is a controller, whether a
caller is a job's crew, and that only a controller may cancel once the turbine is stopped.

**Checked on every change** to the stored data, whichever route makes it:
- (1, 2) A new booking's times suit its job, and only a controller makes or releases one.
- (5) No booking or handover puts a crew in two places.
- (2) No booking takes a crew from a job that has to go on, except for a job that's being worked on or
  is due as soon. Only a report or a new booking changes when a job is due.
- (2) No handover does so for any job.
- (4, 6) A stop is only recorded late if other jobs have had that turbine stopped ever since.
- (4) No job is removed, and a closed one never changes, so its stop is kept.
- (4) Only a controller records a breakdown or names its repair. Only a controller or the end of that
  repair ends it, and only a broken turbine has a repair.
- Each table is changed only by the roles that may change it.

**Only tested:**
- (7) That workable times are found, and that an optimal plan loses the least, for its repairs and
  dismantled jobs and for its waiting ones. Both are compared with trying every choice on small farms,
  which have sound and unworkable bookings, dismantled and broken turbines, nights and dates
  (src/plan.tests). So are `delayed_by`, and searches that are cut short (src/schedule.tests).
- (10) That crowded farms keep the same jobs at any prices and with or without other crews, and at least
  as well as by earliest windows (src/schedule.tests). Which jobs a crew keeps is also compared with
  trying every order (src/fit.tests).
- (3, 4) Which jobs, breakdowns, period, forecast and power table a list, a plan or an estimate is
  made from, `breakdown_kwh`, the marks in an upload's reply, the `problem` that a reply gives, and
  the JSON. Random days of work, breakdowns, handovers and late stops are compared with a logbook, hour by hour
  (src/logbook.tests). That a repeated write shows the latest marks and crews is tested in
  src/main.tests.
- Which handovers are accepted, and that plans and replies then treat the job as the new crew's
  (src/routes/handovers.tests).
- Which `since` and `repair` are accepted, and that a repair's last report does end its breakdown, in
  that hour (src/routes/breakdowns.tests).
- (2, 11) That a plan keeps a crew for a stage that's being worked on, is in the hour for its report or
  is due, that such a job gets the first window that the finished plan leaves free or has one kept for
  it, and that the stages that have begun keep their times (src/plan.tests).
- That a job is refused if no weather would let it be booked (src/routes/jobs.tests), and is
  `too_late` once none would let it meet its date (src/plan.tests).
- Which hours are in a shift, and which jobs count as open or under way. The proofs take those from
  `Shift.has`, `Job.is_open` and `Job.is_under_way`.
- Reading times, signing in, races, crashes, disk faults and the largest farm.
