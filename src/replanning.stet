// Plans the episodes again, once a month has been left out.
import ./billing { Payment }
import ./comparison { is_no_worse, may_replace }
import ./draft { Given }
import ./goals { Goal }
import ./money { Amount }
import ./names { Name }
import ./packing
import ./packing_tasks { tasks_of }
import ./plan { Plan, Track }
import ./situation { Situation }

// The episodes of `dropped` are to be watched in `shared`, for at least `saving` less.
pub data Sharing { dropped: Payment, shared: Payment, saving: Amount }

// Tries the usual draft, in which other services may move up into the time and money that are
// freed. Failing that, it searches for an order of episodes that fits the payments as they are.
pub fn replan(
  situation: Situation,
  rushes: [Goal],
  plan: Plan,
  payments: [Payment],
  sharing: Sharing,
) -> Plan? {
  proved require situation.is_basis_of(plan)
  claim if result is some(new) { may_replace(situation, new, plan) }

  settled = services_that_stay(plan) + [sharing.dropped.service, sharing.shared.service]
  usual = draft_around(situation, rushes, payments, settled)
  if sharing.is_carried_out(situation, plan, usual) { return usual }

  tasks = plan.tracks.map(
    track => tasks_of(situation, plan.ledger, track, payments, sharing.dropped, sharing.shared)
  )
  packed = draft.make_without_waste(situation, rushes, Given {
    services: situation.services.map(service => service.name),
    payments,
    bookings: try packing.fit(tasks, situation.today, situation.weekly_minutes),
  })

  if sharing.is_carried_out(situation, plan, packed) { packed } else { none }
}

// Whether the new plan makes the whole saving, gives up nothing for it, and moves the episodes.
fn Sharing.is_carried_out(self, situation: Situation, before: Plan, after: Plan) -> Bool {
  proved require situation.is_basis_of(before) and situation.is_basis_of(after)
  claim if result { is_no_worse(situation, after, than: before) }

  comparison.is_as_good(situation, before, after, saving: @saving)
    and @moves_episodes(before, after)
}

// Whether each of the dropped month's episodes is now in the shared one, or on a pinned service by
// the time that it ends.
fn Sharing.moves_episodes(self, before: Plan, after: Plan) -> Bool {
  for wish, track in before.tracks {
    for index, was in track.sittings {
      now = after.tracks[wish].sittings[index]
      if not @dropped.covers(was.service, was.day) { continue }
      is_on_pin = now.day <= @shared.last and after.ledger.is_pinned_on(now.service, now.day)
      if not is_on_pin and not @shared.covers(now.service, now.day) { return false }
    }
  }

  true
}

// The usual draft, in which the settled services keep their payments and the others start afresh.
pub fn draft_around(
  situation: Situation,
  rushes: [Goal],
  payments: [Payment],
  settled: [Name],
) -> Plan {
  claim situation.is_basis_of(result) and result.wastes_nothing()

  draft.make_without_waste(situation, rushes, Given {
    services: settled,
    payments: payments.filter(payment => settled.has(payment.service)),
  })
}

// The services with a month that's free, or in which a season is still coming out.
pub fn services_that_stay(plan: Plan) -> List<Name> {
  plan.ledger.planned
    .filter(month => month.price == 0 or plan.tracks.any(track => has_release_in(track, month)))
    .map(month => month.service)
}

fn has_release_in(track: Track, month: Payment) -> Bool {
  track.wish.episodes[..track.sittings.size].any(
    episode => episode.offers.any(
      offer => offer.service == month.service and month.first < offer.first <= month.last
    )
  )
}
