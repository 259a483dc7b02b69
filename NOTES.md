# Notes

## Open questions about the spec
- **What is a month of the budget?** We take it as a calendar month. A payment counts in full in the month when it's charged, and what was already charged that month counts too. If that alone is over the budget, the plan says so and adds no spending to that month.
- **Is a favorite pointed out if it leaves one service but can be finished on another?** We say yes, since the spec says "always".
- **Can a service be canceled on its renewal date?** We assume that it has charged by then, so the advice is to cancel by the day before.

## Rules that must always hold
1. We're never told to watch an episode before the ones that lead up to it, or one that we've seen.
2. We're never told to watch an episode before it's out, or after it has left.
3. We're never told to watch on a day when that service isn't paid for.
4. The plan never takes a month over our budget, even by a cent.
5. If a favorite will leave a service before we've finished it, we're told.
6. We're never told to pay for a month that we won't use, or twice for the same day.
7. What we've noted is never lost, even in a crash or when two of us note things at once.

## Other rules
- A service charges monthly in advance, on the same day of the month, or on the last day of a shorter one. After it's canceled, it can be watched until its month is over.
- A renewal between two lists counts at the higher of their prices. `subscribed --renews` replaces the current payment, which corrects its date or price.
- A service that drops off the list keeps its last known prices while it's still renewing.
- A followed show's episodes that drop off the list are remembered as unavailable, unless their season is now listed with an earlier end. A show stops at an unavailable or unlisted episode, and `resume` skips past it.
- A list with any mistake, or with no service, is refused whole. Names match whatever their case.
- `watched` and `resume` make a new show a wish. `wish` turns a favorite back into a wish.
- Nothing can be noted for a future date, but `plan` and `status` can look at one.
- Weekly hours are the average of up to eight weeks of notes. The guess, at first 7 hours, fills in until there are four weeks. Days without a note count as idle once they're a week old. `hours` starts the learning again.
- Hours are spread evenly over the days. An episode may run over into the next days' time, and unused time isn't saved up.
- What's paid for is used up first, starting with what ends soonest. Only then is a service started, for the most important wish that's ready.
- A season that's still coming out is saved up for one month, unless the service is free or would be fully used anyway.
- A show that leaves during the plan goes ahead of others if that saves it, but never at the cost of a more important one. A show that can't be finished is still planned as far as it goes.
- A service isn't canceled for a break of less than a week, if the budget has room for its renewal.
- The plan always covers this month and twelve more. `--months` limits only the months and the subscription advice that are printed.
- A damaged saved file is refused by every command, with exit code 1, and is never overwritten.
