# Turbine Weather Windows

This is an HTTP service for a Spanish wind farm. It books work on turbines into calm forecast periods,
and chooses the times that sacrifice the least electricity.

A **planner** uploads an hourly wind forecast, and a power table for each turbine, which gives its
output in each wind. **Crews** submit jobs. A job is a list of stages, each of which has a length, a wind
limit and a note on whether work can pause afterward. The service makes a **plan**, which proposes
times, combines jobs on the same turbine and estimates the lost production. A **controller** confirms
those times as a **booking**, and stops the turbine before the work begins. The crew then reports each
stage, and the last report ends the job and its stop. Controllers also record breakdowns, and hand jobs
to other crews.

This page uses these words:
- A booking is **sound** if it can go ahead: the latest forecast allows each hour of its work, nobody
  has missed its time, and it has no pause that the crew ruled out. Otherwise it's **unworkable**.
- A turbine is **dismantled** from when a controller stops it for a job until that job is finished or
  canceled, even overnight. That job is a dismantled job.
- A job is **due** if its crew has reported a stage that allows no pause, so that the next has to follow,
  usually in the next hour. If the weather rules that hour out, the job isn't due and may wait. Its **due
  hours** are those that the crew needs for going on, up to the next pause that's allowed.
- A **repair** is the job that a controller has named to mend a broken turbine.
- To a plan, a job is **waiting** if it has no sound booking, and is neither dismantled nor a repair.

## Running it

Build the server, give each person or crew a token, and start it:

    stet build
    export CREW_TOKENS=norte:norte-0123456789ab,sur:sur-0123456789abcd
    export PLANNER_TOKENS=pilar:pilar-0123456789ab
    export CONTROLLER_TOKENS=carmen:carmen-0123456789a
    tmp/main

Each setting lists `name:token` pairs, so use random tokens of your own. A crew is known by its name.
`HOST` and `PORT` are 127.0.0.1 and 8080 unless they're set, the data goes in the folder `DATA`, or
else data/, and `HOSTS` lists any host names that it should answer to.

In another shell, with `curl` and GNU `date`, add a turbine, a forecast for tomorrow and a job. Then
confirm the plan as it is, and ask what that will lose:

    call() { token=$1 method=$2 route=$3; shift 3
      curl -sS -X "$method" -H "Authorization: Bearer $token" "127.0.0.1:8080$route" "$@"; echo; }
    planner=pilar-0123456789ab crew=norte-0123456789ab controller=carmen-0123456789a
    day=$(date -u -d tomorrow +%F)

    call $planner PUT /turbines/T1 --json '{"power_table": [
      {"wind": 3, "kw": 0}, {"wind": 13, "kw": 2000}, {"wind": 25, "kw": 2000}]}'
    call $planner PUT /forecast --json '{"hours": [
      {"time": "'$day'T09:00:00Z", "wind": 7.5}, {"time": "'$day'T10:00:00Z", "wind": 5},
      {"time": "'$day'T11:00:00Z", "wind": 4},   {"time": "'$day'T12:00:00Z", "wind": 9}]}'
    call $crew POST /jobs --json '{"turbine": "T1", "title": "Replace a yaw motor", "stages": [
      {"name": "Lift", "hours": 1, "max_wind": 8, "can_pause_after": false},
      {"name": "Fit", "hours": 1, "max_wind": 12, "can_pause_after": true}]}'
    call $controller GET /plan | call $controller POST /bookings --json @-
    call $controller GET /stops

That books the job in the two calmest hours, from 10:00 to 12:00 UTC, and the last reply has
`"lost_kwh":600.000`.

## Routes

Wind is in m/s, with up to two decimals, and power is in kW, with up to three. A time is RFC 3339, on
the hour, with any offset, and is shown in Madrid's, except that a refusal's `message` gives UTC.
Crews work from 08:00 to 20:00 in Madrid, unless a job gives its own shift. Anyone with a token may read
everything.

| Route | Who | What it does |
|-|-|-|
| `PUT /turbines/:id` | planner | Adds a turbine, or replaces its `power_table` |
| `GET /turbines`, `GET /turbines/:id` | | Lists the `turbines` and those that are `broken`, or shows a power table and any open `breakdown` |
| `PUT /turbines/:id/breakdown` | controller | Records or corrects a breakdown. It may have `since`, the hour in which the turbine broke, and `repair`, the open job that will mend it |
| `DELETE /turbines/:id/breakdown` | controller | Ends a breakdown, as after a remote reset, or gets 409 `not_broken` |
| `PUT /forecast` | planner | Replaces the forecast. The reply marks each of the `bookings`, and has a plan's fields |
| `GET /forecast` | | Shows it from the current hour on |
| `POST /jobs` | crew | Submits a job, which may also have `not_before`, `finish_by` and a `shift` such as `{"from": 22, "until": 6}` |
| `GET /jobs`, `GET /jobs/:id` | | Shows jobs and their marks. The list is of open ones unless `closed=true`. It takes a `limit`, and the last page's `next` as `from` |
| `GET /plan` | | Has `proposals` for the jobs with no sound booking, those that are `unplaced`, and the farm's `estimate` if it's all confirmed |
| `POST /bookings` | controller | Confirms all of the `proposals` or none. Send a plan as it is, part of one, or your own times: `{"proposals": [{"job": ID, "stages": [{"start": TIME}]}]}` |
| `DELETE /jobs/:id/booking` | controller | Releases a booking, so that the job is planned again |
| `POST /jobs/:id/stop-turbine` | controller | Records that the turbine is stopped, for a job with a sound booking, or late for one that shares a stop |
| `POST /jobs/:id/stages/:number/done` | its crew | Reports the next stage, counting from 1. The last one ends the job and its stop, and a repair's breakdown |
| `PUT /jobs/:id/crew` | controller | Hands an open job to the `crew` that's named, as in `{"crew": "sur"}` |
| `POST /jobs/:id/cancel` | controller, or its crew before the stop | Closes a job unfinished |
| `GET /stops` | | Lists the stops, their `lost_kwh` and the `breakdown_kwh` that's part of it, from the current hour on, or between `from` and `until`. An `open_ended` stop runs to `until`, or else to the forecast's end |
| `GET /healthz` | no token | Says that the server is ready |

A refusal has an `error` code and a `message`. A write may have an `idempotency-key` header, which makes
it safe to repeat for a day. A repeat changes nothing, and any marks and crews in its reply are the
latest.

A farm may have 500 turbines, with 200 points in a power table, and 500 open jobs of 20 stages. A
forecast may reach 31 days ahead, and `/stops` covers up to 366 days at a time.

## Bookings and stops

A booking's `mark` is `sound`, or `unworkable` with a `problem` of `too_windy`, `no_forecast`, `missed`
or `forbidden_pause`. It's `missed` if its first hour ends before the turbine is stopped for it, or if a
stage isn't reported within an hour of its booked end. The service can't tell a late report from late
work. The next stage keeps its booked hours, so a crew that really overran will work past them, in hours
whose wind nobody checked.

Jobs that share a stop each need their own `stop-turbine`. A controller can record one late, if other
jobs have had the turbine stopped ever since the booking's first hour, and the booking would otherwise be
sound. A breakdown doesn't count as such a stop. The job keeps its times, and its stop counts from that
first hour.

A broken turbine counts as stopped until its repair's sound booking ends. It isn't isolated, so a
controller still has to stop it for each job. The stop of a broken or dismantled turbine is `open_ended`
while there's no sound booking to end it.

A job that's handed over changes only its crew, so the new crew has to be free for it. The request gets
409 `crew_busy` if the job's booking overlaps one of theirs, even one that's unworkable or past. It also
does if either job's due hours meet the other's booking or due hours, however urgent that job is. A
controller can release a booking that's in the way and ask again.

## Plans

A plan only proposes, and nothing is booked until a controller confirms it. It first places the jobs that
are being worked on or are due, then the repairs together with the other dismantled jobs, and then the
waiting ones. It has `"optimal": true` if the searches for both of the last two groups finished, so that
no other times for either lose less. That's usual for up to about eight jobs in each that are linked by
crews or turbines. For more, it's the best that a limited search found, and every proposal in it is still
workable. That takes a fraction of a second, or a few seconds for a crew with hundreds of jobs too many,
or for hundreds of crews and a forecast of a few hours.

A job that gets no times is `unplaced`. Its reason is `no_window` if the forecast has no time for it, and
`crew_busy` if its crew isn't free in any that it has. It's `too_late` if it's a waiting job, and even
calm couldn't now meet its `finish_by`.

Which of a crew's jobs are kept is settled before any price is looked at, and whatever other crews have
waiting. They're kept at least as well as by giving each in turn, most urgent first, its earliest free
window. These can still be left out as `crew_busy`:
- A job that only fits if a more urgent one is left out or loses hours that are kept for it, or if a
  sound booking is moved.
- A waiting job that only fits if the crew's repairs and dismantled jobs are given other times.
- In a plan that isn't `optimal`, a job that only fits if several of its crew's others change places, in
  a way that the limited search didn't find. The cheaper times that are then chosen can happen to leave
  it room, and it's proposed once those are confirmed.

A plan moves no sound booking, even for a repair or a dismantled job. So such a job's proposal, or its
entry in `unplaced`, has `delayed_by`: the ids of the jobs whose sound bookings hold its crew in the
window that would end it soonest, earliest first. A controller can release those and ask again, or hand
them or the job to another crew. If the job is due and can't be placed, the plan keeps its crew's first
free window for it meanwhile.

## What's proved, and what isn't

Proofs are about calls that return, and take the store's word for its tables. For a programmer, each line
ends with any of the rules in [NOTES.md](NOTES.md) that it checks, and the functions that have its claims.

**These are proved** for every input to the function that decides them.
- Times suit a job exactly when all of the following hold (rules 1 and 2; `refusal`, `is_put_off`). A
  confirmation also needs a free crew, which is checked on every change.
  - Each hour of each stage has a forecast at or below that stage's limit.
  - The stages are in order, and pause only where they may.
  - They keep to the job's shift and dates. A repair or a dismantled job may pass its `finish_by`.
  - No stage is given an hour that has begun, unless it's keeping its booked time.
  - A due job isn't put off. It goes on by the hour that it's due in, or else in the first workable one.
- Saving a forecast replaces every hour to come and no past one, and reading it back gives each hour its
  stored wind. A proposal that's accepted is stored with the times that it asked for, and the stored
  winds allow them (rules 1 and 3; `replace_forecast`, `forecast_around`, `book`).
- A booking is sound exactly when the forecast allows each hour of each stage that's left, it isn't
  missed, and it doesn't put off a due job. A job's reply says `sound` just then (rule 3; `mark`,
  `job_reply`).
- A booking is missed exactly when its first hour has ended and the job has no stop of its own, or an
  hour has passed since its next stage's booked end. A stop for another job doesn't count, and nor does
  a breakdown (rule 8; `mark`).
- A stop can be recorded exactly when the booking is sound, or when it's only missed for want of one and
  other jobs' stops cover every hour from its first to the current one. A late stop counts from that
  first hour. Finding those other stops is only tested (rule 6; `first_stopped_hour`).
- A sound booking stops its turbine from its first stage to its last, with the pauses, and for no longer.
  A dismantled turbine is stopped from its stop's first hour to the end of its sound booking, and always
  in the current hour. With no sound booking, it's stopped to the `until` that was asked for, or if
  there's none, to the end of the forecast and in the first hour that was asked for. A closed job keeps
  the stop that it had, and no other job has one (rule 4; `stopped_hours`).
- An open breakdown's hours run from its `since` to the end of its repair's sound booking, and at least
  to the end of the current hour. With no such booking they run as far as a dismantled turbine's. An
  ended one has the hours that it recorded. Finding a turbine's breakdowns and its repair is only tested
  (rule 4; `broken_hours`).
- A turbine's stops cover exactly the hours that its jobs and breakdowns need, and their losses add up
  to one charge for each of those hours. An hour costs what the power table gives for its wind, or the
  highest output if it has no forecast (rule 4; `combine`, `hourly_loss`).
- A job's stop, and the hours of a breakdown that it repairs, are the same whichever crew has it (rule 4;
  `stop_ignores_crew`, `breakdown_ignores_crew`).
- Two bookings whose stages are in order are found to clash exactly when they need the same crew in the
  same hour (rule 5; `clashes`).
- If two jobs of one crew pass the test for a handover, neither one's due hours meet the other's booking
  or due hours. That the right hours are taken as due, up to the next pause, is only tested (rule 2;
  `clashes_in_due_hours`, `due_run`).

**These are proved of every route.**
- No stage is recorded, and no job is finished, until a controller has stopped the turbine for it (rule 6).
- From then on the job keeps its turbine, and no stage is dropped. The stop lasts until the last stage is
  reported or the job is canceled, and the job records all of it when it closes (rule 4).
- No breakdown is removed or moved to another turbine. One that ends keeps its `since`, lasts at least
  through the current hour, and never changes again (rule 4).
- Only a controller changes a job's crew, and only the crew that has a job records its stages (rule 9).
- A handover changes nothing else about any job, and no breakdown or forecast (rule 4).

Those five proofs rely on src/access.stet, which is only tested. It decides who is a controller, whether
a caller is a job's crew, and that only a controller may cancel once the turbine is stopped.

**These are checked on every change** to the stored data, whichever route makes it.
- A new booking's times suit its job, and only a controller makes or releases one (rules 1 and 2).
- No booking or handover puts a crew in two places (rule 5).
- No booking takes a crew from a due job, except for a job that's being worked on or is due as soon, and
  no handover does so for any job. Only a report or a new booking changes when a job is due (rule 2).
- A stop is only recorded late if other jobs have had that turbine stopped ever since (rules 4 and 6).
- No job is removed, and a closed one never changes, so its stop is kept (rule 4).
- Only a controller records a breakdown or names its repair. Only a controller or the end of that repair
  ends it, and only a broken turbine has a repair (rule 4).
- Each table is changed only by the roles that may change it.

**These are only tested.**
- A plan finds workable times, and an optimal one loses the least, both for its repairs and dismantled
  jobs and for its waiting ones. That's compared with trying every choice on small farms, which have sound
  and unworkable bookings, dismantled and broken turbines, nights and dates. So are `delayed_by`, and
  searches that are cut short (rule 7; src/plan.tests, src/schedule.tests).
- Crowded farms keep the same jobs at any prices and with or without other crews, and at least as well as
  by earliest windows. Which jobs a crew keeps is also compared with trying every order (rule 10;
  src/schedule.tests, src/fit.tests).
- A plan keeps a crew for a stage that's being worked on, is in the hour for its report or is due. Such a
  job gets the first window that the finished plan leaves free, or has one kept for it, and the stages
  that have begun keep their times (rules 2 and 11; src/plan.tests).
- Each list, plan and estimate is made from the right jobs, breakdowns, period, forecast and power table.
  Replies have the right JSON, with its `breakdown_kwh`, `open_ended` and `problem`, and an upload's has
  the right marks. Random days of work, breakdowns, handovers and late stops are compared with a logbook,
  hour by hour (rules 3 and 4; src/logbook.tests, src/routes/).
- A repeated write shows the latest marks and crews (rule 3; src/main.tests).
- The right handovers are accepted, and plans and replies then treat the job as the new crew's
  (src/routes/handovers.tests).
- The right `since` and `repair` are accepted, and a repair's last report ends its breakdown in that hour
  (src/routes/breakdowns.tests).
- A job is refused if no weather would let it be booked, and is `too_late` once none would let it meet
  its date (src/routes/jobs.tests, src/plan.tests).
- The right hours are in a shift, and the right jobs count as open or dismantled. The proofs take those
  from `Shift.has`, `Job.is_open` and `Job.is_under_way`.
- Other tests cover reading times, signing in, races, crashes, disk faults and the largest farm.
