// Everything that a plan is made from.
import time { Date, YearMonth }
import ./billing { Payment }
import ./dates { months_after }
import ./listing { Service }
import ./money { Amount }
import ./names { Name }
import ./plan { Plan, Wish }

// A plan always looks this far ahead, so that its advice doesn't depend on how much is printed.
pub const planned_months = 12

pub data Situation {
  today: Date,
  budget: Amount,
  weekly_minutes: Size,
  services: List<Service>,
  paid: List<Payment>,
  pinned: List<Payment> = [],  // the renewals to come that are kept, whatever there is to watch
  renewing: List<Name>,        // the services that will charge again unless they're canceled
  wishes: List<Frozen<Wish>>,  // in order of importance, so the favorites are first
}

// The last day of the calendar month that's this many months from now.
pub fn Situation.end_of_month(self, months: Int) -> Date {
  months_after(@today, months).year_month().last_day()
}

// This month and that many more.
pub fn Situation.months_ahead(self, months: Int) -> List<YearMonth> {
  @today.year_month().through(@end_of_month(months).year_month())
}

pub fn Situation.last_day(self) -> Date { @end_of_month(planned_months) }

pub fn Situation.service(self, name: Str) -> read Service {
  @services.first_where(service => service.name == name) else panic("an offer's service is listed")
}

// Whether the service will charge again when this payment runs out, unless it's canceled.
pub fn Situation.renews_after(self, payment: Payment) -> Bool {
  // One that's pinned or planned would renew, like any subscription that's just been started or
  // kept.
  claim if not @paid.has(payment) { result }
  claim if @paid.has(payment) {
    result == (@today <= payment.last and any name in @renewing { name == payment.service })
  }

  is_still_to_come = not @paid.has(payment)
  is_still_to_come or (payment.last >= @today and @renewing.has(payment.service))
}

// Whether a plan's rules are about this situation's own budget, payments and wishes.
pub spec fn Situation.is_basis_of(self, plan: Plan) -> Bool {
  plan.ledger.budget == @budget
    and plan.ledger.paid == @paid
    and plan.ledger.pinned == @pinned
    and plan.tracks.size == @wishes.size
    and every index, track in plan.tracks { track.wish == @wishes[index] }
}
