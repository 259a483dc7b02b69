// Leaves out a month whose episodes can wait for the same service's next month, or for another
// service's planned or pinned one, and closes the short breaks between those that are left.
import time { Date }
import ./billing { Payment }
import ./breaks
import ./comparison { is_no_worse, may_replace, total }
import ./departures { Departure }
import ./draft { Given }
import ./goals { Goal }
import ./ledger { Ledger }
import ./money { Amount }
import ./names { Name }
import ./packing { Task, Window }
import ./plan { Plan, Track, Wish }
import ./rebilling { rebilled, without }
import ./situation { Situation }

// Episodes don't wait for a month that starts longer than this after their own has ended.
const longest_gap_days = 31

// The episodes of `dropped` are to be watched in `shared`, for at least `saving` less.
type Sharing { dropped: Payment, shared: Payment, saving: Amount }

// Whose month may be shared.
type Host = same_service | other_service

pub fn share_months(situation: Situation, rushes: [Goal], take plan: Plan) -> Plan {
  proved require situation.is_basis_of(plan)
  claim situation.is_basis_of(result) and is_no_worse(situation, result, than: old plan)
  claim if (old plan).wastes_nothing() { result.wastes_nothing() }

  // Leaving out one month can make another needless, so go on until nothing changes. Closing a
  // break comes second, since it can move a month too far from the one it might share. So can
  // sharing another service's, which comes last so that it only ever adds to the savings.
  loop {
    invariant situation.is_basis_of(plan) and is_no_worse(situation, plan, than: old plan)

    plan = leave_out_each(situation, rushes, plan, :same_service)
      else close_a_break(situation, plan)
      else leave_out_each(situation, rushes, plan, :other_service)
      else return plan
  }
}

// Tries the months in order of date. This is none if they're all needed.
fn leave_out_each(situation: Situation, rushes: [Goal], plan: Plan, host: Host) -> Plan? {
  proved require situation.is_basis_of(plan)
  claim if result is some(new) { may_replace(situation, new, plan) }

  var cheaper: Plan? = none
  for month in plan.ledger.planned.sorted_by(month => month.first) {
    invariant if cheaper is some(new) { may_replace(situation, new, plan) }

    cheaper = leave_out(situation, rushes, cheaper else plan, month, host) else continue
  }

  cheaper
}

// A draft fixes some months before the ones that lead up to them, so they may not quite meet. This
// renews in place of one short break, if every episode can stay on its day at no more cost.
fn close_a_break(situation: Situation, plan: Plan) -> Plan? {
  proved require situation.is_basis_of(plan)
  claim if result is some(new) { may_replace(situation, new, plan) }

  months = (copy plan.ledger.planned).sorted_by(month => month.first)
  for short in breaks.too_short(situation, months) {
    renewed = rebilled(situation, months, was: short.restart, now: short.renewal)
    closed = rebilling.paid_by(situation, plan, renewed) else continue
    if comparison.has_payments_as_good(situation, plan, closed) { return closed }
  }

  none
}

// The plan without this month, if it still has it and it's needless.
fn leave_out(
  situation: Situation,
  rushes: [Goal],
  plan: Plan,
  dropped: Payment,
  host: Host,
) -> Plan? {
  proved require situation.is_basis_of(plan)
  claim if result is some(new) { may_replace(situation, new, plan) }

  months = plan.ledger.planned.sorted_by(month => month.first)
  if dropped.price == 0 or not months.has(dropped) { return none }
  others = months.filter(month => month != dropped)
  for month in (situation.pinned + others).sorted_by(month => month.first) {
    if not may_share(month, dropped, others, host) or not has_episodes_of(month, dropped, plan) {
      continue
    }

    saving = saving_without(situation, months, dropped)
    for payments in ways_to_drop(situation, months, dropped) {
      shared = if others.find(month) is some(index) { payments[index] } else { month }
      sharing = Sharing { dropped, shared, saving }
      cheaper = replan(situation, rushes, plan, payments, sharing) else continue
      if host == :same_service { return cheaper }
      return move_up(situation, rushes, plan, cheaper, sharing) else cheaper
    }
  }

  none
}

fn may_share(month: Payment, dropped: Payment, others: [Payment], host: Host) -> Bool {
  is_hosts = match host {
    :same_service => others.first_where(
      next => next.service == dropped.service and next.first > dropped.first
    ) == month
    :other_service => month.service != dropped.service and month.first >= dropped.first
  }

  is_hosts and time.days_between(dropped.last, month.first) <= longest_gap_days
}

// This rules out most months before anything is drafted.
fn has_episodes_of(month: Payment, dropped: Payment, plan: Plan) -> Bool {
  for track in plan.tracks {
    for index, sitting in track.sittings {
      if dropped.covers(sitting.service, sitting.day)
          and windows_of(track.wish, index, [month], month.last, plan.ledger).is_empty() {
        return false
      }
    }
  }

  true
}

// The month's price, less what the service's later months would cost extra on their new days.
fn saving_without(situation: Situation, months: [Payment], dropped: Payment) -> Amount {
  (total(months) - total(without(situation, months, dropped))).clamp(0, dropped.price)
}

// The money that's freed may pay for a renewal that was put off for a few days. Unless something
// else takes that money, the service has to renew.
fn ways_to_drop(situation: Situation, months: [Payment], dropped: Payment) -> List<List<Payment>> {
  var kept = without(situation, months, dropped)
  var ways: List<List<Payment>> = [kept]
  while breaks.first_added(situation, kept, earlier: months) is some(short) {
    kept = rebilled(situation, kept, was: short.restart, now: short.renewal)
  }

  ways.push_unique(kept)
  ways
}

// Tries the usual draft, in which other services may move up into the time and money that are
// freed. Failing that, it searches for an order of episodes that fits the payments as they are.
fn replan(
  situation: Situation,
  rushes: [Goal],
  plan: Plan,
  payments: [Payment],
  sharing: Sharing,
) -> Plan? {
  proved require situation.is_basis_of(plan)
  claim if result is some(new) { may_replace(situation, new, plan) }

  settled = services_that_stay(plan) + [sharing.dropped.service, sharing.shared.service]
  usual = draft_around(situation, rushes, payments, settled)
  if sharing.is_carried_out(situation, plan, usual) { return usual }

  tasks = plan.tracks.map(track => tasks_of(situation, plan.ledger, track, payments, sharing))
  packed = draft.make_without_waste(situation, rushes, Given {
    services: situation.services.map(service => service.name),
    payments,
    bookings: try packing.fit(tasks, situation.today, situation.weekly_minutes),
  })

  if sharing.is_carried_out(situation, plan, packed) { packed } else { none }
}

// Moves the shared month's service up into the time and money that were freed, if that gives up
// nothing. `plan` is `before` without the dropped month.
fn move_up(
  situation: Situation,
  rushes: [Goal],
  before: Plan,
  plan: Plan,
  sharing: Sharing,
) -> Plan? {
  proved require situation.is_basis_of(before) and situation.is_basis_of(plan)
  claim if result is some(new) { may_replace(situation, new, plan) }

  (dropped, shared) = (sharing.dropped, sharing.shared)
  staying = services_that_stay(plan) + [dropped.service]
  if staying.has(shared.service) { return none }

  months = plan.ledger.planned.sorted_by(month => month.first)
  services = situation.services.map(service => service.name)
  unused = services.filter(name => not months.any(month => month.service == name))
  usual = draft_around(situation, rushes, months, staying + unused)
  if starts(usual, shared.service) < starts(plan, shared.service)
      and comparison.is_as_good(situation, plan, usual) {
    return usual
  }

  // That draft may fail for another month's sake, as by paying again for one that was shared away.
  // So move just this month and its renewals, to the day when a draft would start it.
  alone = draft_around(situation, rushes, months, services.filter(name => name != shared.service))
  sooner = try alone.ledger.planned
    .filter(month => month.service == shared.service and not months.has(month))
    .filter(month => dropped.first <= month.first < shared.first)
    .min_by(month => month.first)
  payments = rebilled(situation, months, was: shared, now: sooner)
  moved = try replan(situation, rushes, before, payments, Sharing { ..sharing, shared: sooner })
  if comparison.is_as_good(situation, plan, moved) { moved } else { none }
}

fn starts(plan: Plan, service: Str) -> List<Date> {
  plan.ledger.planned.filter(month => month.service == service).map(month => month.first).sorted()
}

// The usual draft, in which the settled services keep their payments and the others start afresh.
fn draft_around(
  situation: Situation,
  rushes: [Goal],
  payments: [Payment],
  settled: [Name],
) -> Plan {
  claim situation.is_basis_of(result) and result.wastes_nothing()

  draft.make_without_waste(situation, rushes, Given {
    services: settled,
    payments: payments.filter(payment => settled.has(payment.service)),
  })
}

// The services with a month that's free, or in which a season is still coming out.
fn services_that_stay(plan: Plan) -> List<Name> {
  plan.ledger.planned
    .filter(month => month.price == 0 or plan.tracks.any(track => has_release_in(track, month)))
    .map(month => month.service)
}

fn has_release_in(track: Track, month: Payment) -> Bool {
  track.wish.episodes[..track.sittings.size].any(
    episode => episode.offers.any(
      offer => offer.service == month.service and month.first < offer.first <= month.last
    )
  )
}

// The days that these payments leave for each of a wish's planned episodes.
fn tasks_of(
  situation: Situation,
  ledger: Ledger,
  track: Track,
  payments: [Payment],
  sharing: Sharing,
) -> List<Task> {
  warned = departures.too_soon(track, situation.today)
  any_month = situation.paid + situation.pinned + payments
  var tasks = List<Task>()
  for index, sitting in track.sittings {
    episode = track.wish.episodes[index]
    var deadline = situation.last_day()
    for offer in episode.offers {
      day = offer.last else continue
      is_news = day >= situation.today
        and not departures.is_known(Departure { service: offer.service, day }, warned)
      if track.wish.is_favorite and is_news { deadline = min(deadline, day) }
    }

    windows = if sharing.dropped.covers(sitting.service, sitting.day) {
      windows_of(track.wish, index, [sharing.shared], deadline, ledger)
    } else {
      windows_of(track.wish, index, any_month, deadline, ledger)
    }

    tasks.push(Task { minutes: episode.minutes, windows })
  }

  tasks
}

fn windows_of(
  wish: Wish,
  index: Size,
  months: [Payment],
  deadline: Date,
  ledger: Ledger,
) -> List<Window> {
  var windows = List<Window>()
  for offer in wish.episodes[index].offers {
    for month in months {
      if month.service != offer.service { continue }
      first = wish.first_day_from(max(offer.first, month.first))
      last = min(offer.last else deadline, min(month.last, deadline))
      if first > last { continue }
      can_wait = ledger.has_pinned_after(month.service, month.last)
      windows.push(Window { service: offer.service, first, last, can_wait })
    }
  }

  windows
}

// Whether the new plan makes the whole saving, gives up nothing for it, and moves the episodes.
fn Sharing.is_carried_out(self, situation: Situation, before: Plan, after: Plan) -> Bool {
  proved require situation.is_basis_of(before) and situation.is_basis_of(after)
  claim if result { is_no_worse(situation, after, than: before) }

  comparison.is_as_good(situation, before, after, saving: @saving)
    and @moves_episodes(before, after)
}

// Whether each of the dropped month's episodes is now in the shared one, or on a pinned service by
// the time that it ends.
fn Sharing.moves_episodes(self, before: Plan, after: Plan) -> Bool {
  for wish, track in before.tracks {
    for index, was in track.sittings {
      now = after.tracks[wish].sittings[index]
      if not @dropped.covers(was.service, was.day) { continue }
      is_on_pin = now.day <= @shared.last and after.ledger.is_pinned_on(now.service, now.day)
      if not is_on_pin and not @shared.covers(now.service, now.day) { return false }
    }
  }

  true
}
