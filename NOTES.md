# Notes

## Rules that must always hold
1. We're never told to watch an episode before the ones that lead up to it, or one that we've seen.
2. We're never told to watch an episode before it's out, before the day that its show is put off until, or after it has left.
3. We're never told to watch on a day when that service isn't paid for. A pinned renewal's days are paid days.
4. If a favorite will leave a service before we've finished it, we're told, even if it can be finished on another.
5. A show that we could have finished is never left unfinished to save a less important one. There are two exceptions:
   - Shows are saved by rules of thumb. If one only fits with billing days or an order of episodes that they don't try, a lesser show may be finished in its place.
   - A show that a price rise will stop, or that leaves after the plan's end, only goes ahead if it would be finished but for lesser shows that leave during the plan.
6. Paid, pinned and planned spending together never take a month over our budget, even by a cent, unless paid and pinned alone do. Then the plan says so, and adds nothing.
7. We're never told to pay twice for the same day, to pay for a month that we won't use, or to pay for one whose episodes could all be watched on pinned services on the same days. A pinned month may go unused.
8. We're never told to pay for a month that another makes needless. The other may be the same service's next planned month, or another service's, planned or pinned, that starts on or after its first day. It has to start at most 31 days after the first one ends, and all of that one's episodes have to fit in it, in order and within our hours, without breaking rule 9. There are three exceptions:
   - A month that's free, pinned or already paid for is never shared away.
   - The episodes have to fit the shared month on that one's planned days. It never starts sooner to catch an episode that leaves before it.
   - The search for an order that fits has a limit. If it finds none by then, the month stays.
9. Sharing a month never costs us an episode, adds a payment or raises the plan's total, even by moving later months to dearer billing days. Nor does it bring a new break of less than a week that the budget could avoid, or a new warning, which is one that names another service than before, or an earlier day.
10. A pinned renewal is never stopped. We're never told to cancel before one, and a `canceled` or `undo` never stops one.
11. What we've noted is never lost, even in a crash or when two of us note things at once. `undo` takes back just one note, and changes nothing else that we've noted.
12. Days when we had something to watch and noted nothing count as idle in our hours. Waiting never lowers them, however long it lasts, whether we have nothing to watch or only a show that's put off. Neither a wish nor a `postpone` changes what the days before it count for.
13. The budget is only blamed for a wait if the service's price really doesn't fit beside that month's other payments, which include its pinned renewals. Pins are only blamed if it really doesn't fit beside what's paid and pinned.
14. We're only told that a season is piling up while it's still coming out.

## Other rules
These are the rules that neither SPEC.md nor README.md gives.

### Charges
- The budget is for a calendar month, and a payment counts in full in the month when it's charged.
- A service charges monthly in advance, on the same day of the month, or on the last day of a shorter one. Canceling is due the day before a renewal. After it's canceled, it can be watched until its month is over.
- A renewal between two lists counts at the higher of their prices. A rise with a date applies to every charge from that date, however late it's listed. A new list never lowers a charge.
- A service that drops off the list keeps its last known prices while it's still renewing. If `undo` makes one renew again, it comes back at the price of its last charge.

### `subscribed`, `canceled` and `undo`
- Notes take effect in order of date, and within a day in the order made. The reply to a late one says how things now stand. A charge that's already known keeps its price.
- `subscribed --renews` replaces the current payment, which corrects its date or price. If it names the day when the running month was already due to renew, or would have been but for a cancellation, that month keeps its first day and billing day, and only its price is corrected.
- After `undo`, paid days and renewals are as if that note had never been entered. A charge for the same days keeps its price, even one that the note corrected, and any other has the list's price for its day. With no note left, it's a service that we never subscribed to. With nothing to take back, `undo` is refused.

### Pins
- A `canceled` or `undo` is refused if the service's next renewal is pinned and wouldn't be afterwards, because it stops or moves past the pin's date. One that leaves it pinned is accepted. For these and for `pin`, the next renewal is the first that isn't known to have been charged, whatever `--date` says.
- A pin outlasts a new list, and any `subscribed`, `canceled` or `undo` that's accepted, unless no note is left. Once the last renewal of a `--through` pin has been charged, it no longer affects `status`, the plan or a cancellation, but `unpin` still clears it.
- An episode is planned on a pinned service if one has it that day, in the month that's running or a pinned one.
- While a service has a pinned renewal to come, it doesn't count as running out, and nor does an episode that it has. Its shows take their turn among the wishes that a service could be started for. They never delay a more important show that's paid for or affordable, even by running over into its day, unless they're leaving or a month can't be shared otherwise. Even its favorites wait while another service's month runs out, but a show that leaves before that month ends goes ahead of the month's lesser shows.
- A pinned renewal that's free has its row under "Pinned", and doesn't change its month's heading.

### The list and our shows
- A list with any mistake, or with no service, is refused whole. Names match whatever their case.
- A followed show's episodes that drop off the list are remembered as unavailable, unless that corrects their season's end. It does if the season now ends earlier, and is still listed on a service that they weren't yet due to have left. A show stops at an unlisted episode, as it does at an unavailable one.
- `watched` and `resume` make a new show a wish. `wish` turns a favorite back into a wish.
- A `watched` for an episode that's already noted keeps the first note's date. `resume` at an earlier episode takes back the notes from there on, and their hours, even to watch a show again.

### Dates
- Nothing can be noted for a future date, but `plan` and `status` can look at one. For a past date, they still use the present list, wishes and places, the days that shows are put off until, whether each service renews now, and its present pin.
- A budget, a pin or a `postpone` replaces the previous one, whatever their dates. A list or a guess of hours replaces one of the same day or earlier.

### Our hours
- Days count from the first note's week on, and those since the last note only once they're a week old. The guess, at first 7 hours, fills in until there are 28. `hours` leaves out the notes made before it, even on the same day.
- A show is something to watch from the day of the command that made it a wish or a favorite. Changing between the two, or `--first`, keeps that day, even with an earlier `--date`. Wishing again after `drop` starts a new one.
- The days that a show was put off for stay left out after a new date, taking it off, `drop` or the date's passing.
- An episode is unseen until the day it's noted, and one that `resume` skipped is never the next. A show that's stopped by a gap in the list has nothing to watch. A dropped show's notes still count, but the days when it was only there to watch don't, so `drop` can raise our hours.

### The order of watching
- The plan is the same whatever `--months` says. That limits only the months and the subscription advice that are printed.
- Hours are spread evenly over the days. An episode may run over into the next days' time, and unused time isn't saved up.
- What's paid for is used up first, even for a lesser wish, starting with what ends soonest. Only then is a service started, for the most important wish that's ready.
- A season that's still coming out is saved up for one month, unless the service is free or would be fully used anyway.
- A show that's put off takes its turn as if its episodes came out on that day. So a month that's already been started for a lesser wish is used up first, and other shows on its service may wait to share its month. It has no part in saving up a season for a month that ends before that day.

### Shows that are leaving
- A lesser favorite may take episodes from a greater one that couldn't be finished anyway, even all of them, and so may a lesser wish from a greater wish. A plain wish never goes ahead at the cost of such a favorite's episodes, beyond its usual turn in a month that's paid for. A show that can't be finished is still planned as far as it goes.
- If a show would still lose episodes after going ahead, the shows take turns, earliest last day first, and each goes ahead only as far as it has to.
- After the plan's last day, the more important shows have first call on the time.
- A show stays put off even if it leaves before that day. The reason given is then that it leaves, unless the day is after the plan's end.

### Sharing a month, and short breaks
- A needless month's episodes may push the shared month's own into later ones. They're watched in the usual order, except where that would lose one. An episode that a pinned service has sooner needn't wait for the shared month.
- Months are tried in order of date, and a shared month may be left out in its turn. Another service's months are only tried, earliest first, once each service's own have been shared and its short breaks closed.
- Services other than the one that's left out move up into the time and money that are freed, if that loses nothing and costs no more. That includes the shared month's, if it's another service. A pinned month stays where it is. A service that has a free month, or one in which episodes come out, moves only to close a short break. A month that's left with nothing to watch is dropped.
- A service isn't canceled for a break of less than a week, if the budget has room for its renewal. Where sharing would leave such a break, by ending a month sooner or by freeing the money for a renewal, the payment after it moves up. If that would lose an episode or cost more, both months are kept.
- A leaving show's month is fixed first, so an earlier month of that service can end a few days before it. The service renews instead if every episode can stay on its day, at no more cost and with no new break. If not, the short break stays. It may even be a restart on the renewal day itself, which changes the billing day.

### "Has to wait"
- A wait begins on the day that the episode could first have been watched. That's the day after the one before it, or for the next unseen one, today or the day that its show is put off until. It's the day it comes out there if that's later. The wait ends with the month before the one that the episode is planned in, or if it isn't planned, on the plan's last day, or the day it leaves if that's sooner.
- Room in a month's budget is judged by the service's price on the day that the wait begins. The month's other payments are all those made or pinned, and those planned for other services. An exact fit is room, and a price that only fits after a later cut isn't. Where there's room, the reason is our hours or a later month of the service.
- "What's pinned leaves no room" is the reason just when the wait touches two calendar months or more and the last has a pinned cost, the service's price doesn't fit beside the month's paid and pinned charges on any day of the wait in its last two months, and no paid, pinned or planned month of the service covers the wait's last day. An exact fit is room, and a free service always has room. It goes ahead of every reason but "it comes out on". It isn't given for a service that alone costs more than the budget when the wait begins. It is for one that only rises above the budget later, though unpinning would then only help before the rise.
- Letting a season pile up is never the reason if the service is free on the day that the wait begins. Nor is it if the season is all out on that service before the day that the episode is planned for, or before the plan's last day if it isn't planned.
- A show that's put off has its line even if it has no episode left.

### Saved files
- A damaged file is refused by every command, with exit code 1, and is never overwritten.
- A file from before `subscribed` and `canceled` notes were saved has only payments. Each start and cancellation in it is taken to be on the earliest day that fits them, and `undo` takes those back too, latest first. So their days may be earlier than the ones that were entered, and a `--renews` that changed the billing day shows up as a cancellation and a start.
- If a file has lost a billing day to an earlier `--renews`, it comes back at that service's next `subscribed` or `canceled`. Until then, `status` and `plan` go by the saved day.
- A wish in a file from before its day was saved is something to watch on all days.
