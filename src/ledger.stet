// The payments that have been made or are pinned, and those that are planned within the budget.
import time { Date, YearMonth }
import ./billing { Payment }
import ./money { Amount, Money }

pub type Ledger {
  pub readonly budget: Amount,
  pub readonly paid: List<Payment>,
  pub readonly pinned: List<Payment>,
  pub readonly planned: List<Payment>,
}
  // A month's planned spending fits in whatever the budget has left after those made and pinned.
  claim every month: YearMonth {
    cents_in(@planned, month)
      <= max(@budget.units - cents_in(@paid, month) - cents_in(@pinned, month), 0)
  }
  // No day of a service is paid for twice.
  claim every payment in @planned {
    every made in @paid { not payment.overlaps(made) }
  }
  claim every i in 0..@planned.size {
    every j in 0..i { not @planned[i].overlaps(@planned[j]) }
  }
  // Nothing is planned for a service until its pinned renewals have run out.
  claim every payment in @planned {
    every due in @pinned { due.service != payment.service or due.last < payment.first }
  }

pub spec fn cents_in(payments: [Payment], month: YearMonth) -> Int {
  payments.sum(payment => if payment.first.year_month() == month { payment.price.units } else { 0 })
}

pub proof fn never_exceeds_the_budget(ledger: Ledger, month: YearMonth) {
  claim cents_in(ledger.planned, month) <= ledger.budget.units

  // If a month is over the budget, the plan added nothing to it.
  claim cents_in(ledger.planned, month) == 0
    or cents_in(ledger.paid + ledger.pinned + ledger.planned, month) <= ledger.budget.units
}

pub proof fn never_pays_twice(ledger: Ledger, service: Str, day: Date) {
  claim every i, payment in ledger.planned {
    if payment.covers(service, day) {
      not ledger.paid.any(other => other.covers(service, day))
        and not ledger.pinned.any(other => other.covers(service, day))
        and not ledger.planned[..i].any(other => other.covers(service, day))
    }
  }
}

pub fn total_in(payments: [Payment], month: YearMonth) -> Money {
  claim result.units == cents_in(payments, month)

  var total: Money = 0
  for payment in payments {
    if payment.first.year_month() == month { total += payment.price }
  }

  total
}

pub fn Ledger.new(
  budget: Amount,
  take paid: List<Payment>,
  take pinned: List<Payment> = [],
) -> Ledger {
  Ledger { budget, paid, pinned, planned: [] }
}

pub fn Ledger.spending_in(self, month: YearMonth) -> Money {
  total_in(@paid, month) + total_in(@pinned, month) + total_in(@planned, month)
}

// A free service is affordable even in a month that's already over its budget.
pub fn Ledger.can_afford(self, payment: Payment) -> Bool {
  payment.price == 0 or @spending_in(payment.first.year_month()) + payment.price <= @budget
}

// Whether it would be affordable in place of whatever is planned for its own service.
pub fn Ledger.can_afford_instead(self, payment: Payment) -> Bool {
  others = @paid + @planned.filter(due => due.service != payment.service)
  Ledger(@budget, others, @pinned).can_afford(payment)
}

// Whether a price would be affordable in this month if nothing at all were planned.
pub fn Ledger.fits_beside_pins(self, price: Amount, month: YearMonth) -> Bool {
  price == 0 or total_in(@paid, month) + total_in(@pinned, month) + price <= @budget
}

pub fn Ledger.can_add(self, payment: Payment) -> Bool {
  @can_afford(payment)
    and not @paid.any(other => payment.overlaps(other))
    and not @pinned.any(due => payment.first <= due.last and due.service == payment.service)
    and not @planned.any(other => payment.overlaps(other))
}

pub fn Ledger.add(edit self, payment: Payment) {
  proved require @can_add(payment)
  claim @planned == old @planned + [payment]

  @planned.push(payment)
}

// The last day of the payment that covers this day, or none if the service isn't paid for then.
pub inline fn Ledger.paid_through(self, service: Str, day: Date) -> Date? {
  claim (result is not none) == @covers(service, day)

  @paid.first_where(payment => payment.covers(service, day))?.last
    else @pinned.first_where(payment => payment.covers(service, day))?.last
    else @planned.first_where(payment => payment.covers(service, day))?.last
}

pub spec fn Ledger.covers(self, service: Str, day: Date) -> Bool {
  (any paid in @paid { paid.service == service and paid.first <= day <= paid.last })
    or (any due in @pinned { due.service == service and due.first <= day <= due.last })
    or (any due in @planned { due.service == service and due.first <= day <= due.last })
}

pub fn Ledger.has_pinned_after(self, service: Str, day: Date) -> Bool {
  @pinned.any(due => day < due.first and due.service == service)
}

// The day is in one of the service's pinned months, or in the paid one that leads up to them.
pub fn Ledger.is_pinned_on(self, service: Str, day: Date) -> Bool {
  @pinned.any(due => due.covers(service, day))
    or (@has_pinned_after(service, day) and @paid.any(made => made.covers(service, day)))
}

// The service is paid for on this day, and a pinned renewal will keep it going.
pub fn Ledger.stays_pinned(self, service: Str, day: Date) -> Bool {
  @has_pinned_after(service, day) and @is_pinned_on(service, day)
}
