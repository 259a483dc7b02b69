# rotate

`rotate` is a command for a household that pays for more streaming services than it watches. It follows
your progress through your shows, and says which service to keep, cancel or restart before each renewal
date. It learns how many hours you really watch, and sketches the coming months within your budget.

Build it with `stet build`, which writes tmp/main. This page calls that program `rotate`.

## The weekly routine

1. Note what you've seen, with `rotate watched SHOW EPISODE`.
2. Bring [your list](#the-weekly-list) of releases, departures and prices up to date, and read it in
   with `rotate update FILE`.
3. Run `rotate plan`, which says what to watch next, what to cancel and which wish has to wait.
4. When you act on it, say so with `rotate canceled SERVICE` or `rotate subscribed SERVICE`. A
   subscription is taken to renew until you do.

Before your first plan, you also set a budget, and say what you pay for and what you want to see.

## Try it

Run these from the project's folder, once it's built. They set up a household and print its first plan.

    rotate() { tmp/main --data tmp/demo --date 2027-01-08 "$@"; }
    rotate update example/list.txt
    rotate budget 25
    rotate hours 6                                  # a first guess at your week
    rotate subscribed Prism --renews 2027-01-12
    rotate subscribed Flixly --renews 2027-01-20
    rotate favorite "Orbit Nine"
    rotate wish "The Cartographer"
    rotate resume "Harbor Lights" S2E1              # you saw season 1 long ago
    rotate watched "Orbit Nine" S1E2                # and these two episodes this week
    rotate plan --months 2

The plan looks like this:

    Plan for Fri 2027-01-08, from the list of 2027-01-08
    Viewing: 4h 52m a week (from a guess and 7 days of notes)

    WARNING: Orbit Nine leaves Prism after 2027-01-24, before you finish it.
      By then the plan covers 16 of the 20 left.

    Watch next
      Fri 2027-01-08  Orbit Nine S1E3  45m  Prism
      Sat 2027-01-09  Orbit Nine S1E4  45m  Prism
      Sun 2027-01-10  Orbit Nine S1E5  45m  Prism
      Mon 2027-01-11  Orbit Nine S1E6  45m  Prism
      Tue 2027-01-12  Orbit Nine S1E7  45m  Prism
      Wed 2027-01-13  Orbit Nine S1E8  45m  Prism
      Thu 2027-01-14  Orbit Nine S1E9  45m  Prism

    Subscriptions
      Keep     Prism   on 2027-01-12  9.99 for 9h of Orbit Nine
      Cancel   Flixly  by 2027-01-19  or it charges 15.49 the next day
      Restart  Flixly  on 2027-02-01  15.49 for 6h 56m of Harbor Lights
      Cancel   Prism   by 2027-02-11  or it charges 9.99 the next day
      Cancel   Flixly  by 2027-02-28  or it charges 17.99 the next day
      Start    Maple+  on 2027-03-01  11.99 for 8h 15m of The Cartographer
      Cancel   Maple+  by 2027-03-31  or it charges 11.99 the next day

    Has to wait
      Orbit Nine S2E9 isn't planned: it leaves Prism after 2027-01-24.
      The Cartographer S1E1 waits until 2027-03-01: it's cheaper to let the season pile up first.
      Harbor Lights S2E1 waits until 2027-02-01: your viewing hours don't reach it sooner.

    January 2027: 9.99 planned, of 25.00
      Orbit Nine  S1E3 to S2E8  12h  Prism

    February 2027: 15.49 planned, of 25.00
      Harbor Lights  S2E1 to S2E8  6h 56m  Flixly

    March 2027: 11.99 planned, of 25.00
      The Cartographer  S1E1 to S1E9  8h 15m  Maple+

## Commands

| Command | What it does |
|-|-|
| `plan` | It prints [the plan](#how-the-plan-is-made) for this month and three more, or as many as `--months N` says. |
| `status` | It prints what's remembered. |
| `update FILE` | It reads a new [list](#the-weekly-list), from standard input if FILE is `-`. |
| `budget AMOUNT` | It sets the most to spend in a calendar month. |
| `hours N` | It sets a guess at [your hours](#hours) in a week, and starts learning them afresh. |
| `wish SHOW` | It adds a show to the plan. `--first` puts it ahead of the other wishes. |
| `favorite SHOW` | It adds a show that matters more, and you're warned if it leaves. It takes `--first` too. |
| `drop SHOW` | It stops planning a show, and keeps your place in it. |
| `postpone SHOW DATE` | It [puts a show off](#postpone) until that day. |
| `watched SHOW EPISODE` | It notes that you've [seen a show](#watched-and-resume) through that episode. |
| `resume SHOW EPISODE` | It sets your [next episode](#watched-and-resume), without adding any hours. |
| `subscribed SERVICE` | It notes that you pay for a service. If that didn't start today, give its next renewal with `--renews DATE`. |
| `canceled SERVICE` | It notes that you've canceled a service. |
| `undo SERVICE` | It [takes back](#undo) the last `subscribed` or `canceled` for a service. |
| `pin SERVICE` | It [keeps a service's renewals](#pin-and-unpin), and budgets for them. |
| `unpin SERVICE` | It lets a pinned service be rotated again. |

Without `--date`, it's today. Without `--data`, everything is kept in $XDG_DATA_HOME/rotate, or else
~/.local/share/rotate. The exit code is 1 for a command that's refused, and 2 for a wrong command
line or a file that can't be read or written.

### Noting something late

To note something late, give its day with `--date`. A late `subscribed` or `canceled` takes its place
among the others, and never undoes one for a later day. A late `resume` is refused if it would take back
an episode that you noted for a later day, and so is an `update` or `hours` that's dated before the
present list or guess.

### `watched` and `resume`

`watched` notes every unseen episode through the one that you name, and they count toward your hours.
`resume` just moves your place, as when you saw the first season long ago. To undo a wrong `watched`,
`resume` at the first episode that you haven't seen.

### `undo`

`undo SERVICE` takes back the `subscribed` or `canceled` that you entered last for that service,
whatever its date. Repeat it to go further back.

    $ rotate subscribed Maple+
    Maple+ charged 11.99 on 2027-01-08, and renews on 2027-02-08.
    $ rotate undo maple+
    Took back "subscribed Maple+" of 2027-01-08.

### `postpone`

`postpone SHOW DATE` puts a wish or a favorite off. None of its episodes is planned before that day, and
other shows may use the time and money. From then on it takes its usual turn, and is as important as
before.

    $ rotate postpone "harbor lights" 2027-03-10
    Harbor Lights is put off until 2027-03-10.

Until then, `status` and "Has to wait" say so, and any further wait is measured from that day. A new
date replaces the old, today's date takes it off, and one that has passed is refused. `drop` forgets
the date, and the other commands keep it. A favorite that would leave in the meantime stays put off,
and you're warned. A `postpone` that's noted late replaces any wait from its day on.

### `pin` and `unpin`

`pin SERVICE` is for a service that you don't rotate. It pins all the coming renewals, or with
`--through DATE`, those on or before that day. A new pin replaces the old, and `unpin SERVICE` takes it
off. Until then, a `canceled` or `undo` that would stop a pinned renewal is refused.

Pinned renewals are set aside first in each month's budget, even where they're over it, and only what's
left is planned. They get no advice under "Subscriptions". A "Pinned" section says what they cost in the
months printed, and what's planned on their days. While a pinned renewal is still to come, that
service's shows take their turn by importance and fill the time that's spare. Its last pinned month is
used up like any paid month. Episodes may wait for a pinned month, as for another service's planned one.

If pins keep another service out of the budget for the last two months of a wait, "Has to wait" says so:

    Moor S1E1 isn't planned: what's pinned leaves no room for Acorn.

To enter a yearly plan, put a twelfth of its price in the list, and pin it through the year. For 119.88
a year from 2027-01-08, the list has `service Arena, 9.99`:

    $ rotate subscribed Arena
    Arena charged 9.99 on 2027-01-08, and renews on 2027-02-08.
    $ rotate pin Arena --through 2028-01-07
    Arena is pinned through 2028-01-07.

### `hours`

Your hours are learned from the last 56 days that count. A day counts if a note covers it, which is
the note's day and the six before, or if you had something to watch: a wish's or a favorite's next
episode, on a service that was paid for that day. A show only counts from the day you wished for it,
and not from the day of a `postpone` through the day before its date, unless an older version saved
that `postpone`. The past is judged by your present list, and without the shows that you've dropped, so
`update` and `drop` can change your hours. Waiting with nothing to watch doesn't lower them, but a week
with only a little to watch still looks like a light week. `hours` starts the learning afresh.

## The weekly list

The list is a text file that you keep yourself, and example/list.txt is a whole one.

    # A comment has a line of its own. Indentation is optional.
    service Flixly, 15.49
      price 17.99 from 2027-03-01
      show Harbor Lights
        S1E1-8  52m from 2025-10-03 until 2027-06-30
        S2E1-7  52m from 2027-02-05 weekly
        S2E8    75m from 2027-03-26

A service has its monthly price, any dated changes to it, and its shows. `from` is the day when
episodes come out there, all at once or `weekly`, and `until` is the last day to watch them. A show
may be listed under several services. List a film as S1E1.

Episodes that have left may be dropped from the list. A show that you follow then stops there and says
so, until you `resume` past them. But if a service's season just gets shorter, with no `until` that has
passed, that's taken as a correction, and the plan goes on to the next season.

## How the plan is made

Favorites come before the other wishes, and each kind is in the order that `status` shows. NOTES.md has
the finer rules.

### Sharing a month

A month isn't paid for if its episodes can all wait for the same service's next month, or for a planned
month of another service that has them, and that one starts at most 31 days after it would end. The
other service then starts sooner if it can. Episodes that wait are listed under "Has to wait",
favorites too. A month is never shared if that would lose an episode, add a payment, bring a new
warning, or have you cancel for less than a week when the budget has room to renew.

### Shows that are leaving

A show that's leaving goes ahead of others if that saves it, and may be watched between another's
seasons. A show that's only made later loses nothing by that, even past the plan's last day. But a more
important show that could be finished isn't given up for it, as it would be if its episodes then left
or couldn't be afforded. A lesser favorite may take from a greater one that couldn't be finished anyway.

## Limits

- The planner follows rules of thumb, and can miss a cheaper or fuller plan, even one that would save a
  favorite. It takes the cheapest service for the next episode, though another may have the whole show.
  It doesn't start a month early to beat a price rise. Where a show only fits with just the right
  billing days or order of episodes, it can miss that, and finish a lesser one.
- A plan covers this month and twelve more. A show that leaves later than that, or whose service gets
  too dear, doesn't go ahead of others, except to win back its time from a lesser one that's leaving.
  A favorite that a price rise stops has a line under "Has to wait", but no warning.
- What happens after the plan's end is an estimate. Your hours, your budget and its last month's pins
  are taken to go on for good, even a pin that has a date. Each service may have all the money that
  those pins leave, and each episode is taken to come out in time.
- A show that isn't leaving may wait for a more important weekly season that's saved up on its service,
  however long the season is.
- The search for a month to share has a limit, so with many shows and a tight fit it can miss one.
- The reason under "Has to wait" is one of several that may apply. Your hours can be named for a show
  that the budget stops, or for a month that's left empty to save money. An episode can be said to come
  out later on a cheaper service, though one that's over the budget has it already.
- A `postpone` that an older version saved still lets idle days lower your hours. To mend that, enter
  it again with its own day as `--date`, or use `hours`. Once this version has saved your notes,
  older ones refuse them.
- Seasons and episodes are numbered from 1 to 99,999, and an episode lasts from 1m to 1440m. A price or
  a budget is from 0 to 1,000,000,000, with two decimals. `hours` is from 0 to 168, with one. `--date`
  is in the years 1000 to 9000, and `--months` is from 1 to 12.
- Lists and wishes have no limit. A plan for 200 wishes that are all leaving takes a second or two, or
  about 15 seconds with 20 services pinned.

## What's proved, and what's only tested

It's proved that episodes are planned in order, after their release, and only on days when their service
is paid for. It's also proved that planned spending never takes a month over your budget, and that you're
warned about a favorite that leaves before the plan finishes it.

The proofs say what a plan never gets wrong, and not how good it is: an empty plan would keep every
proved rule. So it's only tested that your shows get planned, that they fit your hours, and that one
that's leaving is finished in time. Reading the list and saving your notes are only tested too.

`stet prove` checks the proofs, and `stet test --scripts` runs the tests. The proofs start from what's
saved, and are about the runs that don't crash. The sections below give the details.

### The plan

These are proved:
- Each wish and favorite is planned from your place in it, with just the list's own unseen episodes.
  They're planned in order, with no gap in their numbers. Where a season ends is taken from the list.
- Each episode is planned on a service that has released it and still has it, on a day that a saved,
  pinned or planned payment to that service covers.
- No episode is planned before the day that its show is put off until, while that's still to come.
- A month's planned spending is never more than what your budget has left. All of this month's charges
  so far count, as do each month's pinned renewals, and renewals are brought up to date first.
- Every planned payment is used, for at least one episode that no pinned service has that day.
- No planned payment is for a day of a service that's already covered by another planned payment, a
  pinned one, or one that was charged this month.
- If a listed service is paid for today, the plan counts all of its pinned renewals up to the plan's
  end, each at the list's price for its day.
- After an `update`, no past charge counts for less than a dated price that the list gives for its day.

These are only tested:
- That the plan knows of a subscription that was last charged in the previous calendar month, and is
  still running. Not paying twice for its days depends on this, and so does being told to cancel it.
- The price of past charges otherwise, and the price and length of each planned payment.
- Which renewals a pin covers, and that no others are set aside.

### The page that `plan` prints

These are proved:
- If a favorite's episode leaves a service, today or later, before the plan reaches it, a warning names
  the show, the service, and that day or an earlier one.
- "Watch next" has just the episodes of seven days, starting with the first that's planned. Each has its
  day and service, and none is above one that leads up to it.
- Up to the last month shown, you're told to make each planned payment, once, with its day and price.
  Of the subscriptions that the plan knows of, you're told to cancel just those whose renewal isn't
  planned and that have no pinned one to come, by the day before. A payment only counts as a renewal if
  it keeps the service's billing day.
- You're never told to cancel a service before one of the plan's pinned renewals, or to pay for it
  until they've run out.
- Each month's heading has the sums of the plan's own payments.
- A month's budget is only blamed for a wait if the service's price doesn't fit beside what's paid or
  pinned that month and what's planned for other services. So it's never blamed in a month when the
  plan pays that price for the service.
- Pins are only blamed for a wait if, all through its last two calendar months, the service's price
  doesn't fit beside what's paid and pinned. The wait also has to run into a later month that has a
  pinned cost, and end on a day when the service isn't paid for.
- You're only told to let a season pile up if its service costs something, and some of the season comes
  out there on or after the day that the episode is planned for, or the plan's last day if it isn't.

These are only tested:
- The rest of "Has to wait". Those three reasons are proved to be given only as above, but another
  could be given in their place. The others, such as your hours or a release date, aren't proved. Nor
  are the words, the days that a wait begins and ends, the day whose price counts, or the line that
  says a show is put off.
- The columns, the viewing times, the price in a "Cancel" row, and "Start" as against "Restart".
- The episodes under each month, the rows under "Pinned", and what `status` prints.

### Sharing months and closing breaks

Sharing months, within a service or between two, and closing short breaks, never loses an episode or
raises the total, and adds no payment, no warning about a favorite, and no break of under a week that
the budget could avoid. That's checked on every call, and a changed plan that fails isn't used. The
checks are proved to mean this, however many months are changed.

### Your hours

These are proved:
- They're the average of just the latest 56 days that count, as described above, with the guess
  filling in up to 28.
- Once you've had nothing to watch and noted nothing for a week, more waiting never changes them,
  however long it lasts and whatever renews meanwhile. Changing your list or wishes can.
- A wish never changes whether you had something to watch on an earlier day. That it counts from its
  own day, and keeps that day until it's dropped, is only tested.
- A show gives you nothing to watch from the day of a `postpone` until its date, and a `postpone` never
  changes whether you had something to watch on an earlier day. That other commands keep those days,
  and that `drop` ends them, is only tested.
- Idle days count, and add no minutes. If you've noted anything since your last `hours`, then 56 idle
  days in a row bring your hours to zero, once the last is a week old with no note since.

### Your notes

These are proved:
- A `subscribed` or `canceled` keeps all earlier notes, and a note for the latest day decides whether
  the service renews. If that day has several, it's only tested that the last one entered wins.
- A day when you said that a service started stays paid for, unless a `--renews` for that day or a later
  one corrects it.
- `undo` takes back just the last note that's saved for that service, and the two rules above hold for
  the rest. It changes no other service's notes or charges, nor your place, wishes, budget or guess.
- Noting an episode takes back no other, and `resume` takes back only those from its episode on.
- A new list changes none of those notes, nor your pins, place, wishes, the days that they're put off
  until, budget or guess.
- `postpone` is refused just for a day that has passed, or a show that isn't found among your wishes and
  favorites. Otherwise it sets that show's date, or takes it off, and changes no show in any other way.
- After a `canceled` or `undo` that's accepted, each service whose next renewal was pinned still has a
  pinned one next. That's checked on every call, and when they're accepted is only tested.
- A well-formed list or guess of hours is refused just if the present one is newer, and then nothing
  changes.

These are only tested:
- That the commands pass on what you typed.
- That starts and cancellations lead to the same charges in whatever order they're noted, and that
  `undo` leaves the charges as if its note had never been made.
- That a `--renews` which confirms a date keeps the billing day.
- That a late `resume` takes back no later note, and `hours` sets aside the notes made earlier that day.
- That `drop` forgets the day that a show is put off until, while `wish`, `favorite`, `watched` and
  `resume` keep it.

### The rest

These are only tested:
- All of it together. Generated households run the real commands, some backdated, through the saved
  file. They then follow the printed advice, and are charged just as the page said.
- That shows are finished in order of importance wherever there's time, that none is left unfinished
  to save a lesser one, and that being made later isn't taken for a loss. Generated households with one
  service are judged by counting days, and by their plans without the lesser shows.
- That no needless month is left. Small households are compared with a search of every order of their
  episodes.
- That a pinned service's shows take their turn by importance, and delay no more important show. The
  exceptions are a show that's leaving, and a month that can only be shared in another order.
- That a show that's put off takes its usual turn from its day. First drafts are compared with those
  for a list in which it comes out on that day.
- That a service moves up once its month is shared by another's episodes.
- That no break of under a week is left where renewing would cover the same episodes at no more cost.
- Reading the list, matching names whatever their case, and remembering episodes that drop off it.
- That the plan fits your hours.
- Saving and reading back what you've noted, despite crashes and commands that run at once.
