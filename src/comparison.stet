// Says when a changed plan may take the place of the one that it was made from, and checks that.
import time { Date }
import ./billing { Payment }
import ./breaks
import ./departures
import ./money { Amount, Money }
import ./names { Name }
import ./plan { Plan, Track }
import ./situation { Situation }

// The new plan is for the same situation, is no worse, and pays for no month that it doesn't use.
pub spec fn may_replace(situation: Situation, new: Plan, plan: Plan) -> Bool {
  situation.is_basis_of(new) and is_no_worse(situation, new, than: plan) and new.wastes_nothing()
}

// No episode is lost, the total doesn't rise, and no payment, warning or short break is added.
pub spec fn is_no_worse(situation: Situation, plan: Plan, than: Plan) -> Bool {
  serves_as_well(plan.tracks, than.tracks, situation.today)
    and cents(plan.ledger.planned) <= cents(than.ledger.planned)
    and adds_no_payment(plan.ledger.planned, than.ledger.planned)
    and breaks.adds_none(situation, plan.ledger.planned, earlier: than.ledger.planned)
}

spec fn serves_as_well(tracks: [Track], than: [Track], today: Date) -> Bool {
  tracks.size == than.size and every wish, was in than {
    tracks[wish].sittings.size >= was.sittings.size
      and tracks[wish].wish.is_favorite == was.wish.is_favorite
      and if was.wish.is_favorite { departures.misses_nothing_new(tracks[wish], was, today) }
  }
}

spec fn adds_no_payment(months: [Payment], than: [Payment]) -> Bool {
  every service: Name {
    months.count(month => month.service == service) <= than.count(month => month.service == service)
  }
}

spec fn cents(months: [Payment]) -> Int { months.sum(month => month.price.units) }

// The whole check, of the payments and of every show.
pub fn is_as_good(situation: Situation, before: Plan, after: Plan, saving: Amount = 0) -> Bool {
  proved require situation.is_basis_of(before) and situation.is_basis_of(after)
  claim if result { is_no_worse(situation, after, than: before) }

  if not has_payments_as_good(situation, before, after, saving) { return false }

  for wish, track in before.tracks {
    if not is_show_unharmed(track, after.tracks[wish], situation.today) { return false }
  }

  true
}

// Whether the new payments cost at least `saving` less, and add no payment or short break.
pub fn has_payments_as_good(
  situation: Situation,
  before: Plan,
  after: Plan,
  saving: Amount = 0,
) -> Bool {
  (planned, replanned) = (before.ledger.planned, after.ledger.planned)
  total(replanned) + saving <= total(planned)
    and breaks.first_added(situation, replanned, earlier: planned) is none
    and not has_more_payments(replanned, than: planned)
}

// Whether one show loses no episode, and if it's a favorite, needs no new warning.
fn is_show_unharmed(before: Track, after: Track, today: Date) -> Bool {
  claim if result { after.sittings.size >= before.sittings.size }
  claim if result and before.wish.is_favorite {
    departures.misses_nothing_new(after, before, today)
  }

  if after.sittings.size < before.sittings.size { return false }
  not before.wish.is_favorite or departures.is_no_news(after, than: before, today: today)
}

fn has_more_payments(months: [Payment], than: [Payment]) -> Bool {
  claim result or adds_no_payment(months, than)

  months.any(month => months_of(months, month.service) > months_of(than, month.service))
}

pub fn total(months: [Payment]) -> Money {
  claim result.units == cents(months)

  months.sum(month => month.price)
}

fn months_of(months: [Payment], service: Str) -> Int {
  months.count(month => month.service == service)
}
