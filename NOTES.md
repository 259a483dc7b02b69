# Notes

## Open questions about the spec
- **What is a month of the budget?** We take it as a calendar month. A payment counts in full in the month when it's charged, and what was already charged that month counts too. If that alone is over the budget, the plan says so and adds no spending to that month.
- **Is a favorite pointed out if it leaves one service but can be finished on another?** We say yes, since the spec says "always".
- **Can a service be canceled on its renewal date?** We assume that it has charged by then, so the advice is to cancel by the day before.

## Rules that must always hold
1. We're never told to watch an episode before the ones that lead up to it, or one that we've seen.
2. We're never told to watch an episode before it's out, or after it has left.
3. We're never told to watch on a day when that service isn't paid for.
4. The plan never takes a month over our budget, even by a cent.
5. If a favorite will leave a service before we've finished it, we're told.
6. We're never told to pay for a month that we won't use, or twice for the same day.
7. What we've noted is never lost, even in a crash or when two of us note things at once.
