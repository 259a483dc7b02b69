# rotate

Follows a household's progress through its shows, and says which streaming service to keep, cancel
or restart before each renewal date. It learns how many hours you really watch, and sketches the
coming months within your budget.

Build it with `stet build`, which writes tmp/main.

## Try it

    rotate() { tmp/main --data tmp/demo --date 2027-01-08 "$@"; }
    rotate update example/list.txt
    rotate budget 25
    rotate hours 6                                  # a first guess at your week
    rotate subscribed Prism --renews 2027-01-12
    rotate subscribed Flixly --renews 2027-01-20
    rotate favorite "Orbit Nine"
    rotate wish "The Cartographer"
    rotate resume "Harbor Lights" S2E1              # you saw season 1 long ago
    rotate watched "Orbit Nine" S1E2                # and these two episodes this week
    rotate plan --months 2

The plan looks like this:

    Plan for Fri 2027-01-08, from the list of 2027-01-08
    Viewing: 4h 52m a week (from a guess and 7 days of notes)

    WARNING: Orbit Nine leaves Prism after 2027-01-24, before you finish it.
      By then the plan covers 16 of the 20 left.

    Watch next
      Fri 2027-01-08  Orbit Nine S1E3  45m  Prism
      Sat 2027-01-09  Orbit Nine S1E4  45m  Prism
      Sun 2027-01-10  Orbit Nine S1E5  45m  Prism
      Mon 2027-01-11  Orbit Nine S1E6  45m  Prism
      Tue 2027-01-12  Orbit Nine S1E7  45m  Prism
      Wed 2027-01-13  Orbit Nine S1E8  45m  Prism
      Thu 2027-01-14  Orbit Nine S1E9  45m  Prism

    Subscriptions
      Keep     Prism   on 2027-01-12  9.99 for 9h of Orbit Nine
      Cancel   Flixly  by 2027-01-19  or it charges 15.49 the next day
      Restart  Flixly  on 2027-02-01  15.49 for 6h 56m of Harbor Lights
      Cancel   Prism   by 2027-02-11  or it charges 9.99 the next day
      Cancel   Flixly  by 2027-02-28  or it charges 17.99 the next day
      Start    Maple+  on 2027-03-01  11.99 for 8h 15m of The Cartographer
      Cancel   Maple+  by 2027-03-31  or it charges 11.99 the next day

    Has to wait
      Orbit Nine S2E9 isn't planned: it leaves Prism after 2027-01-24.
      The Cartographer S1E1 waits until 2027-03-01: it's cheaper to let the season pile up first.
      Harbor Lights S2E1 waits until 2027-02-01: your viewing hours don't reach it sooner.

    January 2027: 9.99 planned, of 25.00
      Orbit Nine  S1E3 to S2E8  12h  Prism

    February 2027: 15.49 planned, of 25.00
      Harbor Lights  S2E1 to S2E8  6h 56m  Flixly

    March 2027: 11.99 planned, of 25.00
      The Cartographer  S1E1 to S1E9  8h 15m  Maple+

A month isn't paid for if its episodes can all wait for the same service's next month, and that one
starts at most 31 days after it would end. They're listed under "Has to wait", favorites too. A month
is never shared if that would lose an episode, add a payment, bring a new warning, or have you cancel
for less than a week when the budget has room to renew.

Each week, note what you've `watched`, `update` the list, and read the `plan`. When you act on it,
say so with `canceled SERVICE` or `subscribed SERVICE`, since a subscription is taken to renew until
you do. `drop SHOW` stops planning a show, `--first` puts a wish or a favorite ahead of the others,
and `status` prints what's remembered. To undo a wrong `watched`, `resume` at the first episode that
you haven't seen.

Your hours are learned from the last 56 days that count. A day counts if a note covers it, which is
the note's day and the six before, or if you had something to watch: a wish's or a favorite's next
episode, on a service that was paid for that day. That's judged by your present list and wishes, so
changing them can change your hours. Waiting with nothing to watch doesn't lower them, but a week with
only a little to watch still looks like a light week. `hours` starts the learning afresh.

Without `--date`, it's today. Without `--data`, everything is kept in $XDG_DATA_HOME/rotate, or else
~/.local/share/rotate. The exit code is 1 for a command that's refused, and 2 for a wrong command
line or a file that can't be read or written.

## The weekly list

    # A comment has a line of its own. Indentation is optional.
    service Flixly, 15.49
      price 17.99 from 2027-03-01
      show Harbor Lights
        S1E1-8  52m from 2025-10-03 until 2027-06-30
        S2E1-7  52m from 2027-02-05 weekly
        S2E8    75m from 2027-03-26

A service has its monthly price, any dated changes to it, and its shows. `from` is the day when
episodes come out there, all at once or `weekly`, and `until` is the last day to watch them. A show
may be listed under several services. List a film as S1E1.

## What's proved, and what's only tested

Proved, for every plan:
- A show's episodes are planned in order from your place, with no gap in their numbers. Where a
  season ends is taken from the list.
- Each episode is planned on a service that has released it and still has it, on a day that one of
  that service's payments covers.
- A month's planned spending is never more than your budget, less the payments that the plan was
  told of for that month.
- No planned payment covers a day that another payment to that service covers.
- Every favorite is considered. If one of its remaining episodes leaves a service, today or later,
  before the plan reaches it, the report has a warning for that show and service.
- Sharing months leaves every show with at least as many episodes planned, and never raises the
  plan's total. This is checked on every call: a shared plan that fails the check isn't used.

Proved about your hours: of the days that were found to count, just the latest 56 are used, or all of
them if there are fewer. Finding those days, and taking their average, are only tested.

Only tested:
- That no needless month is left, and that sharing adds no payment, warning or break of less than a
  week. Small households are compared with a search of every order of their episodes. The planner's
  own search has a limit, so with many shows at once and a tight fit, it can miss a month that could
  be shared.
- Reading the list, keeping your place, and passing the right episodes and past payments to the
  planner.
- Each payment's dates and price, and that following the advice leads to just the planned charges.
- That every month that's planned to be paid for is used, and that the plan fits your hours.
- Learning your hours: that waiting never lowers them, and that idle days do count. Generated
  histories are compared with a slow count of every day.
- The reasons for waiting, and the words and figures that are printed.
- That what you've noted survives crashes and commands that run at once.
- How good the plan is. The planner follows rules of thumb, so a cheaper or fuller plan may exist.
