# Reviews

## 2027-01-07, of aa3e81a

Two bugs, both in what a plan proposes. No lost data, wrong charge, unsafe booking or panic was found.

The cases start on Monday 2027-03-01, just after 10:00 in Madrid. Every turbine makes 100 kW for each
m/s. Unless a case says otherwise, jobs are norte's, work the day shift and have a limit of 10.

### Bug 1: a plan leaves out jobs that would fit, and gives cheaper hours to the rest
- **Input.** Nine jobs, one on each of T1 to T9, each with one stage of 4 hours. The forecast covers
  Tuesday to Thursday. It's 4 m/s from 10:00 to 14:00 each day, and otherwise 8.
- **Right answer.** All nine are proposed, at 08:00, 12:00 and 16:00 on each day. NOTES.md says "A job
  is never left out to save electricity". `POST /bookings` accepts those times, and the plan itself
  places all nine if the wind is 8 throughout.
- **What it did.** It proposes seven, and calls T8's and T9's `crew_busy`. Tuesday and Wednesday each
  get just two jobs, at 10:00 and 14:00. The plan has `"optimal": false`, but README.md only warns that
  such a plan may lose more. Once it's confirmed, the next plan leaves out the same two and says
  `"optimal": true`. The same happens if all nine have to finish by the end of Thursday.
- **How far it goes.** With 21 such jobs and seven such days, it leaves out seven. With random weather
  and a realistic power table, 13 of 39 plans for a busy crew left out one to three jobs that fitted.
- **One crew's backlog also costs another crew its job.** The forecast covers the same three days, at
  8 m/s but for 4 from 10:00 to 14:00 on Tuesday. Norte submits 40 of those jobs, on 40 turbines. Sur
  then submits two of 4 hours on two other turbines: A, and B with a limit of 5. The right answer is B
  at 10:00 on Tuesday and A at 14:00, as it is when norte has 30 jobs. The plan gives A the only calm
  window, and calls B `crew_busy`.

### Bug 2: a job that's due is `crew_busy` in an hour that the same plan leaves free
- **Input.** The wind is 5 m/s to the end of Wednesday. A on T1 has two stages of 1 hour, with no pause
  between, booked at 11:00 and 12:00. B on T2 has stages of 1 and 3 hours, may pause between them, and
  is booked at 13:00 and 14:00. Both turbines are stopped at once. Nothing is reported until 15:10, when
  norte reports A's first stage, so its second is due at 16:00. Then `GET /plan`.
- **Right answer.** A is proposed at 16:00. B's first stage is `missed` and its second's time has come,
  and NOTES.md says that such a job "goes after the jobs that are due".
- **What it did.** A is unplaced as `crew_busy`, while B is moved to 17:00 and to 08:00 on Tuesday, so
  the crew has nothing at 16:00. The plan says `optimal`, and estimates 38,500 kWh. Once it's confirmed,
  the next plan proposes A at 16:00 and estimates 11,000. A controller who doesn't ask again before
  16:00 leaves A in a pause that its crew ruled out. It's rare, since it needs two overdue reports.

### For the owner to decide
README.md or NOTES.md allows each of these. Each was tried, and could hurt someone.
1. **A crew that overruns works on in wind that nobody checked.** Stages of 2 hours are booked at 11:00
   and 13:00, with no pause, and 25 m/s is forecast for 15:00. The first is reported at 14:50. The
   booking is then `sound`, though the second stage would run to 16:50 if the first really ended late.
2. **A report can't be taken back, and is accepted before the stage begins.** A repair is booked for
   Tuesday, and its turbine is stopped on Monday. One mistaken report on Monday finishes the job, and
   ends both the stop and the breakdown.
3. **Canceling a job that's under way counts its dismantled turbine as running** from the next hour,
   with no warning that only some of its stages are done.
4. **A shared stop has to be recorded for each job.** Norte's and sur's jobs are both booked on T1 at
   11:00, and T1 is stopped for norte's. From 12:00 sur's is `missed` although T1 is standing still, and
   stopping T1 for it gets 409 `not_sound`. Sur can't report its work until the job is booked again.
5. **A dead booking blocks a handover,** though the ticket says "any open job". In case 4, handing
   norte's job to sur at 12:10 gets 409 `crew_busy`, because of sur's missed booking. This is the open
   question in NOTES.md.
6. **A handover can force a pause that the crew ruled out.** A's next stage is due at 12:00, and sur is
   in a stage from 11:00 to 17:00. Handing A to sur gets 409. After A's booking is released, as
   README.md suggests, it gets 200 with no warning, and the plan then calls A `crew_busy`.
7. **Past losses aren't fixed.** Replacing a power table with one of half the output turned a past stop
   of 2,000 kWh into 1,000.
8. **A breakdown that's ended with a wrong `since` is charged for good.** That can be up to 366 days,
   at the turbine's highest output wherever there was no forecast.

### What else was tried, and held
- On the built server: a stranger, repeated writes, one idempotency key from eight callers at once, a
  handover racing a booking, a kill and restart, a crew whose token was withdrawn, paging, the order of
  jobs across a restart, odd ids, numbers and bodies, and times from the year 1 to 9999.
- 500 open jobs, with 1 to 500 crews and forecasts of 2 to 744 hours. The slowest plan took 2.2 s.
- 1,500 random runs of 120 steps, some across each clock change, on a copy whose hour could be set.
  Losses matched an independent count, no sound booking was windy, no crew was booked twice, no handover
  changed a stop, and every plan could be confirmed and lost what it said. Those runs led to bug 2,
  which was then seen in a scene of the unchanged program.
- In a copy, `is_by_its_crew` was made to let sur report any job, and `may_cancel` to let a crew cancel
  after the stop. All 78 claims were still proved, so README.md now says that those are only tested.

## 2027-01-07, of 80e3508

No new bug. The code is the same as above, so bugs 1 and 2 are still there. The cases start as those do.

### For the owner to decide
NOTES.md or README.md allows each of these, but each could hurt someone. The numbers go on from those
above. The first example in each of 9 to 12 was seen in a scene of the unchanged program, and the rest
on a copy whose hour could be set.

9. **A dismantled turbine can wait for days while plans give its crew routine work.** The wind is 5 all
   week. A on T1 has two stages of 2 hours with no pause between, booked at 11:00 and 13:00. The crew also
   has B from 16:00 to 20:00, and C all Tuesday. Only A's first stage is done. At 16:10 the plan calls A
   `crew_busy`, says `optimal`, and gives Wednesday, the crew's first free day, to a new 12-hour job.
   Booking A on Wednesday gets 409 `forbidden_pause`. Once that plan is confirmed, A is still `crew_busy`
   on Tuesday evening. Releasing a booking is the way out, but only a repair is told which one.
10. **A stop can't be undone without canceling the job.** T1 is stopped for a 2-hour job at 11:00, and
    before any work the forecast changes to 15 m/s until 08:00 on Thursday. The turbine is whole, but
    counts as dismantled, and the plan estimates 105,000 kWh. To let it run, the job has to be canceled
    and typed in again.
11. **A forecast has no age.** Sending an older, calm one after one of 25 m/s makes a booking `sound`
    again, and its turbine can be stopped. If uploads cease, a job is still confirmed as `sound` on a
    forecast that's 20 days old, and no reply says when it was made. Uploading yesterday's hours alone
    gets 200, and wipes every hour to come.
12. **A repair starts days early for no gain, and costs another job its date.** The wind is 12, but 9
    from 11:00 to 13:00 on Monday, and 5 from 08:00 on Thursday. T1's repair has 1 hour with a limit of
    15, a pause, and 2 hours with a limit of 8. B on T2 takes 2 hours, and has to finish by the end of
    Wednesday. The plan starts the repair at 11:00, calls B `crew_busy` and says `optimal`. Starting it on
    Wednesday evening ends it in the same hour, at the same loss, and leaves B its only window. With such
    a repair, four dated jobs and random weather, 18 of 59 plans left out a job that a later start
    would have let in. The crew is free again once the first stage is reported, which may be too late.
13. **Two jobs on one turbine keep no order,** though NOTES.md says that work which leaves it whole in
    between should be two jobs. If the second needs Tuesday's calm, the first can be put on Wednesday.
14. **A power table that ends at the rated wind makes a gale look free.** With the points (3, 0) and
    (13, 2000), a job with a limit of 15 is put in two hours of 14 m/s rather than 5, at 0 kWh.

### What else was tried, and held
- On the built server: data saved by 67452b6 and 347cc87 and opened by this version, each of the store's
  files cut short, damaged or removed, two servers on one folder, 40 plans at once, and plans during
  uploads. Also winds such as 10.004 and 1e1, other spellings of a time, odd turbine ids, and one name
  in two roles.
- 80 farms of 500 jobs, with repairs, dismantled jobs or a mixture. Each plan took under a second, and
  could be confirmed. A confirmation whose reply is over 1 MiB, as for 500 jobs of 20 stages, gets 409
  `already_done` when it's repeated under its idempotency key. That's the server library's limit.
- The rest ran on the copy. For 994 small farms, some across a clock change, a separate search of every
  choice agreed with the plan on the jobs kept, the loss, the ties, `delayed_by` and the estimate.
- For 20 to 80 jobs, plans that weren't `optimal` were usually within 5% of the best that a longer
  search found. The worst lost 1,375 kWh where 1,087 was possible.
- 1,800 random runs, 300 of them with the clock set back, tried to book by hand what a plan had left
  out, and to confirm parts of plans. They found only bug 2, three times.
- A year of 10,980 finished jobs. Its losses matched a separate count, whole and in pieces, and paging
  gave each job once.
