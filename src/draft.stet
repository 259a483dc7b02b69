// Drafts a plan a day at a time. It uses up the months that run out before it pays for anything
// else. A pinned service doesn't run out, so its shows take their turn by importance.
import time { Date }
import ./billing { Payment }
import ./breaks
import ./goals { Goal }
import ./ledger { Ledger }
import ./listing { Offer }
import ./names { Name }
import ./patience
import ./plan { Plan, Sitting }
import ./rebilling
import ./situation { Situation }
import ./viewing_time { ViewingTime }

type Draft {
  plan: Plan,
  hours: ViewingTime,
  settled: List<Name>,      // the services that get no more payments
  unopened: List<Payment>,  // the given payments whose time no wish has had first call on
}

// What's decided before a draft begins. These services get these payments and no others, and the
// bookings, each for its wish's next episode, go ahead of everything else.
pub data Given {
  services: List<Name> = [],
  payments: List<Payment> = [],
  bookings: List<Booking> = [],
}

pub data Booking { wish: Size, sitting: Sitting }

// The rushes are planned first, in order. A given payment or booking that's against the rules is
// left out.
pub fn make(situation: Situation, rushes: [Goal] = [], given: Given = Given {}) -> Plan {
  claim situation.is_basis_of(result)
  claim every payment: Payment {
    if result.wastes(payment) { given.payments.has(payment) }
  }

  var draft = Draft {
    plan: Plan(Ledger(situation.budget, situation.paid, situation.pinned), situation.wishes),
    hours: ViewingTime(situation.today, situation.last_day(), situation.weekly_minutes),
    settled: given.services,
    unopened: given.payments,
  }

  for payment in given.payments {
    if draft.plan.ledger.can_add(payment) { draft.plan.pay(payment) }
  }

  for booking in given.bookings {
    _ = draft.watch(booking.wish, booking.sitting.day, booking.sitting.service)
  }

  days = situation.today.through(situation.last_day())
  for goal in rushes { draft.rush(situation, goal, days) }
  for day in days { draft.fill(situation, day) }

  draft.plan
}

// With its episodes watched sooner, a given month may go unused. That's left out as well.
pub fn make_without_waste(situation: Situation, rushes: [Goal], take given: Given) -> Plan {
  claim situation.is_basis_of(result) and result.wastes_nothing()

  loop {
    plan = make(situation, rushes, given)
    unused = given.payments.first_where(month => not plan.is_using(month)) else return plan
    given.payments = rebilling.without(situation, given.payments, unused)
  }
}

fn Draft.rush(edit self, situation: Situation, goal: Goal, days: [Date]) {
  claim @plan.wastes_no_more(than: old @plan)

  start = @plan.tracks[goal.wish].sittings.last()?.day else situation.today
  for day in days[days.partition_point(earlier => earlier < start)..] {
    if @plan.tracks[goal.wish].sittings.size >= goal.episodes { break }
    while @plan.tracks[goal.wish].sittings.size < goal.episodes {
      if @watch(goal.wish, day) { continue }
      payment = @cheapest_payment(situation, goal.wish, day) else break
      @pay_and_watch(payment, goal.wish, day)
    }
  }
}

fn Draft.fill(edit self, situation: Situation, day: Date) {
  claim @plan.wastes_no_more(than: old @plan)

  while not @hours.is_full(day) {
    is_added = if @most_pressing(situation, day) is some(wish) {
      @continue_wish(situation, wish, day)
    } else {
      @start_next_wish(situation, day)
    }

    if not is_added and not @watch_pinned(situation, day) { break }
  }
}

// Of the wishes whose next episode is paid for, finds the one that stops being so soonest. The more
// important one wins a tie. One that stays pinned only counts if it's leaving and it's its turn.
fn Draft.most_pressing(self, situation: Situation, day: Date) -> Size? {
  var chances = List<(Date, Size)>(), first_paid: Size? = none
  for wish, track in @plan.tracks {
    for offer in track.offers_by(day) {
      if not offer.is_open(day) { continue }
      paid_through = @plan.ledger.paid_through(offer.service, day) else continue
      first_paid = first_paid else wish
      if not @stays_pinned(wish, day) {
        chances.push((min(paid_through, offer.last else paid_through), wish))
      } else if first_paid == wish
          and offer.last is some(leaves)
          and not @gives_way(situation, wish, day) {
        chances.push((leaves, wish))
      }
    }
  }

  chances.min().map(((_, wish)) => wish)
}

// Whether the wish's next episode is on a service that has a pinned renewal still to come.
fn Draft.stays_pinned(self, wish: Size, day: Date) -> Bool {
  not @plan.ledger.pinned.is_empty()
    and @plan.tracks[wish].offers_by(day)
      .any(offer => offer.is_open(day) and @plan.ledger.stays_pinned(offer.service, day))
}

// Plans an episode of the most important wish that stays pinned, and that has the time to spare.
fn Draft.watch_pinned(edit self, situation: Situation, day: Date) -> Bool {
  claim @plan.wastes_no_more(than: old @plan)

  for wish in 0..@plan.tracks.size {
    if @stays_pinned(wish, day)
        and not @would_delay_greater_wish(situation, wish, day)
        and @watch(wish, day) {
      return true
    }
  }

  false
}

// Whether a more important wish could use any of the days that this one's next episode would.
fn Draft.gives_way(self, situation: Situation, wish: Size, day: Date) -> Bool {
  @is_outranked(situation, wish, day) or @would_delay_greater_wish(situation, wish, day)
}

// Whether the wish's next episode would run over into a day that a more important one could use.
fn Draft.would_delay_greater_wish(self, situation: Situation, wish: Size, day: Date) -> Bool {
  minutes = @plan.tracks[wish].next_episode()?.minutes else return false
  @hours.overrun(day, minutes).any(later => @is_outranked(situation, wish, later))
}

// Whether a more important wish could be watched on this day, as it's paid for or could be started.
fn Draft.is_outranked(self, situation: Situation, wish: Size, day: Date) -> Bool {
  for other, track in @plan.tracks[..wish] {
    episode = track.next_episode() else continue
    if not @hours.has_room(day, episode.minutes) { continue }
    is_paid = track.offers_by(day).any(
      offer => offer.is_open(day) and @plan.ledger.paid_through(offer.service, day) is not none
    )
    if is_paid or @payment_to_start(situation, other, day) is not none { return true }
  }

  false
}

// Plans the wish's next episode for this day, if it's paid for and there's time for it. A pinned
// service that has it goes before any other, even the one that's asked for.
fn Draft.watch(edit self, wish: Size, day: Date, on: Name? = none) -> Bool {
  claim @plan.ledger == old @plan.ledger
  claim every payment: Payment {
    if (old @plan).uses(payment) { @plan.uses(payment) }
  }

  claim every payment: Payment {
    if on == payment.service
        and (old self).is_ready(payment, wish, day)
        and (old @plan).ledger.covers(payment.service, day) {
      @plan.uses(payment)
    }
  }

  minutes = @plan.tracks[wish].next_episode()?.minutes else return false
  if not @hours.has_room(day, minutes) { return false }
  offer = @plan.pinned_offer(wish, day)
    else @plan.tracks[wish].offers_by(day).first_where(
      offer => offer.is_open(day)
        and (on is none or on == offer.service)
        and @plan.ledger.paid_through(offer.service, day) is not none
    )
    else return false

  @plan.book(wish, offer, day)
  @hours.spend(day, minutes)
  true
}

// With this payment, the wish's next episode could be watched on this day, and no pin has it.
spec fn Draft.is_ready(self, payment: Payment, wish: Size, day: Date) -> Bool {
  wish < @plan.tracks.size
    and payment.covers(payment.service, day)
    and @plan.pinned_offer(wish, day) is none
    and @plan.tracks[wish].next_episode() is some(episode)
    and @hours.has_room(day, episode.minutes)
    and any offer in @plan.tracks[wish].offers_by(day) {
      offer.service == payment.service and offer.is_open(day)
    }
}

// This is the only way that a draft adds a payment of its own, so none goes unused.
fn Draft.pay_and_watch(edit self, payment: Payment, wish: Size, day: Date) {
  proved require @plan.ledger.can_add(payment) and @is_ready(payment, wish, day)
  claim @plan.wastes_no_more(than: old @plan)

  @plan.pay(payment)
  _ = @watch(wish, day, on: payment.service)
}

// The first wish to use a given payment gets first call on it, as if it were paid for that wish.
fn Draft.continue_wish(edit self, situation: Situation, wish: Size, day: Date) -> Bool {
  claim @plan.wastes_no_more(than: old @plan)

  index = @plan.tracks[wish].sittings.size
  if not @watch(wish, day) { return false }
  service = @plan.tracks[wish].sittings[index].service
  if @unopened.find_where(payment => payment.covers(service, day)) is some(found) {
    payment = @unopened.remove(found)
    @give_first_call(situation, wish, payment, day)
  }

  true
}

// Pays for the most important wish that's ready, and gives it first call on that month's time.
// Nothing is paid for if it's the turn of a wish that a pinned service has.
fn Draft.start_next_wish(edit self, situation: Situation, day: Date) -> Bool {
  claim @plan.wastes_no_more(than: old @plan)

  for wish in 0..@plan.tracks.size {
    if @stays_pinned(wish, day) { return false }
    payment = @payment_to_start(situation, wish, day) else continue
    @pay_and_watch(payment, wish, day)
    @give_first_call(situation, wish, payment, day)
    return true
  }

  false
}

// It ends at an episode that stays pinned, if a more important wish could use that time.
fn Draft.give_first_call(edit self, situation: Situation, wish: Size, payment: Payment, day: Date) {
  claim @plan.wastes_no_more(than: old @plan)

  for paid_day in day.through(min(payment.last, situation.last_day())) {
    loop {
      if @stays_pinned(wish, paid_day) and @gives_way(situation, wish, paid_day) { return }
      if not @watch(wish, paid_day) { break }
    }
  }
}

// The cheapest payment for the wish's next episode, unless a season should be saved up first.
fn Draft.payment_to_start(self, situation: Situation, wish: Size, day: Date) -> Payment? {
  claim if result is some(payment) {
    @plan.ledger.can_add(payment) and @is_ready(payment, wish, day)
  }

  payment = try @cheapest_payment(situation, wish, day)
  is_premature = patience.is_premature(payment, @plan.tracks, wish, situation.weekly_minutes)
  if is_premature { none } else { payment }
}

// The cheapest payment that would let the wish's next episode be watched on this day.
fn Draft.cheapest_payment(self, situation: Situation, wish: Size, day: Date) -> Payment? {
  claim if result is some(payment) {
    @plan.ledger.can_add(payment) and @is_ready(payment, wish, day)
  }

  track = @plan.tracks[wish]
  episode = try track.next_episode()
  if not @hours.has_room(day, episode.minutes) { return none }
  if @plan.pinned_offer(wish, day) is not none { return none }
  track.offers_by(day)
    .filter_map(offer => {
      if @settled.has(offer.service) { return none }
      payment_for(@plan.ledger, situation, offer, day)
    })
    .min_by(payment => payment.price)
}

fn payment_for(ledger: Ledger, situation: Situation, offer: Offer, day: Date) -> Payment? {
  claim if result is some(payment) {
    ledger.can_add(payment) and payment.covers(offer.service, day) and offer.is_open(day)
  }

  if not offer.is_open(day) { return none }
  service = situation.service(offer.service)
  if recently_ended(ledger, service.name, day) is some(ended) and situation.renews_after(ended) {
    renewal = ended.renewal(service)
    if day <= renewal.last and ledger.can_add(renewal) { return renewal }
  }

  restart = billing.first_payment(service, day)
  if ledger.can_add(restart) { restart } else { none }
}

fn recently_ended(ledger: Ledger, service: Str, day: Date) -> Payment? {
  ledger.planned.first_where(payment => has_just_ended(payment, service, day))
    else ledger.pinned.first_where(payment => has_just_ended(payment, service, day))
    else ledger.paid.first_where(payment => has_just_ended(payment, service, day))
}

fn has_just_ended(payment: Payment, service: Str, day: Date) -> Bool {
  payment.service == service and 0 < time.days_between(payment.last, day) <= breaks.shortest_days
}
