# Reviews

## 2027-01-09, at acf92f9

I read the code and ran the built program. These went well:
- 4,000 random households, with pins, price changes, weekly seasons, departures and shows put off. None
  crashed or took over 4 s.
- 1,200 of them followed the advice for up to 30 weeks. Those without pins never went over the budget
  in a later month, and a late note with its `undo` left `status` and `plan` as they were.
- Names in other scripts, with emoji, accents or a leading dash. A list piped from `status`.
- A saved file that's cut short, empty or behind a link, and 40 commands at once. Nothing was lost.
- 200,000 episodes in one show, 150 wishes on 12 services, and test/large.sh. No plan took over 3 s
  in the first two, and the script passed.

Each case below starts with an empty `--data` folder, `update` with the list shown, and `budget 15`. All
commands have `--date 2027-01-08` unless another is given. Hours are 7 a week unless they're set.

### Bugs, worst first

**1. A favorite is lost, though there's time and money for it, when a show's seasons leave on different
days.**

    service Acorn, 10.00
    show Moor
    S1E1-8 60m from 2026-01-01 until 2027-01-31
    S2E1-30 60m from 2026-01-01 until 2027-12-31
    show Fen
    S1E1-20 60m from 2026-01-01 until 2027-02-15

Run `favorite Moor`, `favorite Fen` and `plan`.

- Right: all 58 episodes are planned, with no warning. Moor's first season fits on January 8 to 15, Fen
  by February 4, and Moor's second season by March 6, for the same two payments. NOTES.md says that a
  show that leaves "goes ahead of others if that saves it". The program prints just this plan if
  `until 2027-12-31` is left out.
- Seen: all of Moor goes first, and 19 of Fen's 20 episodes are lost: "WARNING: Fen leaves Acorn after
  2027-02-15, before you finish it. By then the plan covers 1 of the 20 left."
- With Fen made a favorite first, Moor loses 34 of its 38. With both as plain wishes, Fen loses the same
  19.

**2. Our hours are blamed for a show that the budget stops.**

    service Acorn, 20.00
    show Moor
    S1E1-30 60m from 2026-01-01

Run `hours 2`, `subscribed Acorn`, `wish Moor` and `plan --months 12`.

- Right: "Moor S1E10 isn't planned: Acorn costs more than the budget." After the paid month there's
  nothing to watch for eleven months, and with `budget 20` the same hours finish the show in April.
- Seen: "Moor S1E10 isn't planned: your viewing hours don't reach it sooner." With `hours` 1 or 4 it's
  wrong in the same way, and with 3, 5 or 6 it gives the right reason.

**3. An episode that's out already is said not to be.**

    service Acorn, 20.00
    show Moor
    S1E1-8 60m from 2026-01-01
    service Birch, 5.00
    show Moor
    S1E1-8 60m from 2028-06-01

Run `wish Moor` and `plan`.

- Right: "Moor S1E1 isn't planned: Acorn costs more than the budget." It has been out for a year, and
  with `budget 20` it's planned for today.
- Seen: "Moor S1E1 isn't planned: it comes out on 2028-06-01." No service is named.

### For the owner to decide

README.md, NOTES.md or a test allows each of these, but they could hurt. I saw each one.

1. **Putting a show off can bring our hours to zero, and then lose it** (the open question in NOTES.md).
   Acorn costs 10.00, and has Moor S1E1-30, 60m, until 2027-03-31. On 2026-10-01, set up, subscribe,
   `pin Acorn` and `favorite Moor`. On 2026-10-08, `watched Moor S1E7` and `postpone Moor 2027-01-08`.
   When that day comes, the plan has "0m a week", plans nothing, and warns that Moor will be lost. It
   doesn't say that `hours` would mend it.
2. **Saving 1.00 can cost half of a favorite** ("a fuller plan may exist"). Birch, at 10.00, has Moor
   S1E1-8 and S2E1-8, 60m, until 2027-01-31. Acorn, at 9.00, has just season 1. The plan pays for Acorn,
   has no money left for Birch, and warns. Birch alone would finish the show.
3. **A lesser favorite can take everything from a greater one that can't quite be finished.** Moor has
   30 hours on Acorn, and Film has 90 minutes on Birch. Each service costs 10.00, and both shows leave
   after 2027-01-31. Making Film the second favorite takes Moor from 24 episodes to none. A test asks
   for this trade, but NOTES.md says "never at the cost of a more important one".
4. **A long weekly season holds up its whole service.** Acorn, at 10.00, has Talk S1E1-52, 20m, weekly
   from 2027-01-08, and all 8 hours of Fen. With `wish Talk` and `wish Fen`, nothing is planned until
   December, and Fen waits until 2027-12-17. With 60 episodes of Talk, Fen isn't planned at all.
5. **A show can be "left for a later month" that never comes.** Acorn rises from 10.00 to 22.00 on
   2027-02-01, and has the favorite Moor, 8 hours. Birch, at 5.00, is subscribed today, and has the wish
   Fen, 26 hours. Fen takes January, and the plan says "Moor S1E1 isn't planned: it's left for a later
   month of Acorn." No later month is affordable, and nothing mentions the rise.
6. **Part of a season can be skipped without a word** ("where a season ends is taken from the list").
   If Moor's S1E4-8 left and were dropped from the list before we wished for it, the plan goes from
   S1E3 straight to S2E1. A list that has `S1E1` by a slip for `S1E1-8` skips likewise, even for a
   favorite.
