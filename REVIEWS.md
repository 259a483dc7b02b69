# Reviews

## 2027-01-09, at acf92f9

I read the code and ran the built program. These went well:
- 4,000 random households, with pins, price changes, weekly seasons, departures and shows put off. None
  crashed or took over 4 s.
- 1,200 of them followed the advice for up to 30 weeks. Those without pins never went over the budget
  in a later month, and a late note with its `undo` left `status` and `plan` as they were.
- Names in other scripts, with emoji, accents or a leading dash. A list piped from `status`.
- A saved file that's cut short, empty or behind a link, and 40 commands at once. Nothing was lost.
- 200,000 episodes in one show, 150 wishes on 12 services, and test/large.sh. No plan took over 3 s
  in the first two, and the script passed.

Each case below starts with an empty `--data` folder, `update` with the list shown, and `budget 15`. All
commands have `--date 2027-01-08` unless another is given. Hours are 7 a week unless they're set.

### Bugs, worst first

**1. A favorite is lost, though there's time and money for it, when a show's seasons leave on different
days.**

    service Acorn, 10.00
    show Moor
    S1E1-8 60m from 2026-01-01 until 2027-01-31
    S2E1-30 60m from 2026-01-01 until 2027-12-31
    show Fen
    S1E1-20 60m from 2026-01-01 until 2027-02-15

Run `favorite Moor`, `favorite Fen` and `plan`.

- Right: all 58 episodes are planned, with no warning. Moor's first season fits on January 8 to 15, Fen
  by February 4, and Moor's second season by March 6, for the same two payments. NOTES.md says that a
  show that leaves "goes ahead of others if that saves it". The program prints just this plan if
  `until 2027-12-31` is left out.
- Seen: all of Moor goes first, and 19 of Fen's 20 episodes are lost: "WARNING: Fen leaves Acorn after
  2027-02-15, before you finish it. By then the plan covers 1 of the 20 left."
- With Fen made a favorite first, Moor loses 34 of its 38. With both as plain wishes, Fen loses the same
  19.

**2. Our hours are blamed for a show that the budget stops.**

    service Acorn, 20.00
    show Moor
    S1E1-30 60m from 2026-01-01

Run `hours 2`, `subscribed Acorn`, `wish Moor` and `plan --months 12`.

- Right: "Moor S1E10 isn't planned: Acorn costs more than the budget." After the paid month there's
  nothing to watch for eleven months, and with `budget 20` the same hours finish the show in April.
- Seen: "Moor S1E10 isn't planned: your viewing hours don't reach it sooner." With `hours` 1 or 4 it's
  wrong in the same way, and with 3, 5 or 6 it gives the right reason.

**3. An episode that's out already is said not to be.**

    service Acorn, 20.00
    show Moor
    S1E1-8 60m from 2026-01-01
    service Birch, 5.00
    show Moor
    S1E1-8 60m from 2028-06-01

Run `wish Moor` and `plan`.

- Right: "Moor S1E1 isn't planned: Acorn costs more than the budget." It has been out for a year, and
  with `budget 20` it's planned for today.
- Seen: "Moor S1E1 isn't planned: it comes out on 2028-06-01." No service is named.

### For the owner to decide

README.md, NOTES.md or a test allows each of these, but they could hurt. I saw each one.

1. **Putting a show off can bring our hours to zero, and then lose it** (the open question in NOTES.md).
   Acorn costs 10.00, and has Moor S1E1-30, 60m, until 2027-03-31. On 2026-10-01, set up, subscribe,
   `pin Acorn` and `favorite Moor`. On 2026-10-08, `watched Moor S1E7` and `postpone Moor 2027-01-08`.
   When that day comes, the plan has "0m a week", plans nothing, and warns that Moor will be lost. It
   doesn't say that `hours` would mend it.
2. **Saving 1.00 can cost half of a favorite** ("a fuller plan may exist"). Birch, at 10.00, has Moor
   S1E1-8 and S2E1-8, 60m, until 2027-01-31. Acorn, at 9.00, has just season 1. The plan pays for Acorn,
   has no money left for Birch, and warns. Birch alone would finish the show.
3. **A lesser favorite can take everything from a greater one that can't quite be finished.** Moor has
   30 hours on Acorn, and Film has 90 minutes on Birch. Each service costs 10.00, and both shows leave
   after 2027-01-31. Making Film the second favorite takes Moor from 24 episodes to none. A test asks
   for this trade, but NOTES.md says "never at the cost of a more important one".
4. **A long weekly season holds up its whole service.** Acorn, at 10.00, has Talk S1E1-52, 20m, weekly
   from 2027-01-08, and all 8 hours of Fen. With `wish Talk` and `wish Fen`, nothing is planned until
   December, and Fen waits until 2027-12-17. With 60 episodes of Talk, Fen isn't planned at all.
5. **A show can be "left for a later month" that never comes.** Acorn rises from 10.00 to 22.00 on
   2027-02-01, and has the favorite Moor, 8 hours. Birch, at 5.00, is subscribed today, and has the wish
   Fen, 26 hours. Fen takes January, and the plan says "Moor S1E1 isn't planned: it's left for a later
   month of Acorn." No later month is affordable, and nothing mentions the rise.
6. **Part of a season can be skipped without a word** ("where a season ends is taken from the list").
   If Moor's S1E4-8 left and were dropped from the list before we wished for it, the plan goes from
   S1E3 straight to S2E1. A list that has `S1E1` by a slip for `S1E1-8` skips likewise, even for a
   favorite.

## 2027-01-09, a second look, at 2eef336

The program hasn't changed since the review above, so its findings stand and aren't repeated. I looked
at whether one plan agrees with another, and at the input and settings that it didn't try:
- 6,000 small households, planned again without their last wish, with more money and with more hours.
  In 8,000 more, I checked each reason under "Has to wait" against plans with money or hours to spare.
- 1,500 that followed the advice to the end. With their hours held fixed, each finished every show
  that its first plan did and used every month that it paid for, but 16 paid more than first planned.
  With their hours learned, 6 lost such a favorite and 79 paid more.
- About 1,500 with up to 60 shows and 60 hours a week. None crashed. The slowest plans took 17 s, for
  about 10,000 episodes.
- Dates in the years 0000 and 9999, notes and plans centuries away, odd amounts, CRLF and odd spaces in
  a list, time zones, `XDG_DATA_HOME`, and a save that fails partway. Nothing was lost or misread.

The cases start as in the review above: an empty folder, `update`, `budget 15` and `--date 2027-01-08`.

### Bugs, worst first

**1. A wish that's leaving is lost, though there's time and money for it, when the favorites run past
the plan's end.**

    service Acorn, 10.00
    show Moor
    S1E1-120 60m from 2026-01-01
    service Birch, 5.00
    show Film
    S1E1 90m from 2026-01-01 until 2027-01-31

Run `hours 2`, `favorite Moor`, `wish Film` and `plan`.

- Right: Film is planned in January, which has just the 5.00 to spare. Moor never leaves, so it's only
  five days later and loses nothing. NOTES.md says that a show that leaves "goes ahead of others if that
  saves it". The program does so if Moor has 100 episodes, or is a plain wish, or with `hours 2.5`.
- Seen: "Film S1E1 isn't planned: it leaves Birch after 2027-01-31." A household that follows the plan
  is told so each week, until Film has gone.

**2. A lesser show that's leaving is saved at the cost of a more important one, when a price rises.**

    service Acorn, 10.00
    price 20.00 from 2027-03-01
    show Moor
    S1E1-56 60m from 2026-01-01
    show Fen
    S1E1-20 60m from 2026-01-01 until 2027-02-28

Run `favorite Moor`, `favorite Fen` and `plan`.

- Right: Moor is finished on March 4, as it is without Fen, and we're warned about Fen. The two months
  that we can afford hold 59 hours, so only one show can be finished. NOTES.md says that a leaving show
  goes ahead "never at the cost of a more important one".
- Seen: all of Fen goes first, and the top favorite loses its last 17 episodes: "Moor S1E40 isn't
  planned: Acorn costs more than the budget." There's no warning. Two plain wishes fare the same.
- Unlike case 3 for the owner above, the greater show could have been finished.

**3. We're told that a season is being saved up when it isn't.**

    service Acorn, 10.00
    show Fen
    S1E1-200 60m from 2026-01-01
    service Birch, 5.00
    show Moor
    S1E1-8 60m from 2027-01-08 weekly

Run `favorite Fen`, `wish Moor` and `plan`.

- Right: "Moor S1E1 waits until 2027-07-27: your viewing hours don't reach it sooner." The season is all
  out on February 26, and Fen takes every hour until July. Without `weekly`, the program gives the same
  day and this reason.
- Seen: "Moor S1E1 waits until 2027-07-27: it's cheaper to let the season pile up first."
- It says the same if Birch costs 0.00, though NOTES.md says that a free service's season isn't saved
  up. With `hours 3`, it says "Moor S1E1 isn't planned: it's cheaper to let the season pile up first."

**4. Our hours are blamed for a month that the plan leaves empty to save money.** This may go with bug 2
of the review above, but here the budget plays no part.

    service Acorn, 10.00
    show Moor
    S1E1-120 60m from 2026-01-01
    show Film
    S1E1 90m from 2026-01-01 until 2027-01-31

Run `hours 2.5`, `favorite Moor`, `wish Film` and `plan`.

- Right: "Moor S1E11 waits until 2027-03-08: it's left for a later month of Acorn." We're told to cancel
  by February 7, and have nothing to watch for four weeks.
- Seen: "Moor S1E11 waits until 2027-03-08: your viewing hours don't reach it sooner."

### For the owner to decide

README.md or NOTES.md allows each of these, but they could hurt. I saw each one.

1. **We can be told to buy a show that a paid service has tomorrow** (rule 8 leaves out a month that's
   paid already). Acorn, at 10.00, has Moor S1E1-8, 60m. Birch, at 5.00, has it from 2027-01-09. After
   `subscribed Birch` and `wish Moor`, the plan starts Acorn for all eight, and Birch's month goes
   unused. With `pin Birch`, it waits the day and pays nothing more.
2. **Reading the plan on another day can double the cost** ("the shared month never starts sooner").
   Acorn, at 10.00, has the favorite Moor: S1E1-10, 60m, and S2E1-10 weekly from 2027-02-01, both until
   2027-04-12. Today's plan starts one month on March 6, and so does that day's. The plans for February
   26, March 3 and March 5 each say to start at once and renew, for 20.00. So a weekly reader pays twice.
3. **Watching all there is can shrink our hours** ("a week with only a little to watch still looks like
   a light week"). Acorn, at 10.00, has Talk S1E1-8, 30m, weekly from 2026-11-13. On that day, set up,
   subscribe, `pin Acorn` and `wish Talk`, and then note each episode on its day. On 2027-01-08 we have
   "30m a week". An 8-hour favorite on Birch, at 5.00, which was to take one month, now takes three.
4. **A slip in a price outlasts its correction** ("a new list never lowers a charge"). Subscribe to Acorn
   at 10.00 and cancel. `update` with 1000 by mistake, and at once with 10.00. January stays at "1000.00
   paid already", and a favorite that leaves a 5.00 service that month is given up. `subscribed Acorn
   --renews 2027-02-08` and a second `canceled` mend it, but README.md doesn't say so.
5. **A show that's too dear is only said to be leaving.** Acorn, at 20.00, has the favorite Moor, 8 hours,
   until 2027-12-31. The plan is empty all year, and its reason is "it leaves Acorn after 2027-12-31".
   Nothing says that a higher budget would save it.
6. **An episode that isn't out can be noted as seen.** Moor's first season leaves after 2027-01-10, and
   its second comes on 2027-06-01. `watched Moor S2E3`, a slip for S1E3, notes 11 episodes. That raises
   our hours, and the favorite's warning goes.
7. **A late `resume` undoes a later one.** After `resume Moor S2E1` today, `resume Moor S1E2 --date
   2027-01-02` is accepted, and we're told to watch season 1 again. A later `watched` would have been safe.
8. **A favorite that's only started on its last day gets no warning** ("an episode may run over"). With
   `hours 1`, a 180m film that leaves after today is planned and paid for, as if it could be finished.
