// What a household has paid one service, and whether it will be charged again.
import time { Date }
import ./billing { Payment }
import ./dates { Period }
import ./listing { Service }
import ./names { Name }

// The payments are in order of date.
pub data Subscription { service: Name, is_renewing: Bool, payments: List<Payment> }

// Adds the renewals that the service has charged by itself, up to and including today's.
pub fn Subscription.catch_up(edit self, service: Service, today: Date) {
  while @is_renewing and @payments.last() is some(latest) and latest.last < today {
    @payments.push(latest.renewal(service))
  }
}

pub fn Subscription.payment_on(self, day: Date) -> Payment? {
  @payments.last_where(payment => payment.covers(@service, day))
}

// All the days that were paid for. A run of renewals is one period, however long it is.
pub fn Subscription.paid_periods(self) -> List<Period> {
  var periods = List<Period>()
  for payment in @payments {
    if edit periods.last() is some(run) and time.days_between(run.last, payment.first) == 1 {
      run.last = payment.last
    } else {
      periods.push(Period { first: payment.first, last: payment.last })
    }
  }

  periods
}

// The payments that matter to a plan: this month's so far, or else the latest one.
pub fn Subscription.recent_payments(self, today: Date) -> List<Payment> {
  made = @payments.filter(payment => payment.first <= today)
  this_month = made.filter(payment => payment.first.year_month() == today.year_month())
  if this_month.is_empty() { copy made.last_items(1) } else { this_month }
}

// Makes this the payment that covers today, in place of any that was thought to.
pub fn Subscription.start(edit self, payment: Payment, today: Date) {
  @payments.retain(earlier => earlier.last < today)
  @payments.push(payment)
  @is_renewing = true
}

// If a cancellation is noted late, the renewals that were assumed since then didn't happen.
pub fn Subscription.cancel(edit self, day: Date) {
  @payments.retain(payment => payment.first <= day)
  @is_renewing = false
}

// Takes a service's spelling and prices from a new list. A rise may have come at any time since the
// previous list, so the payments since then count at the higher price.
pub fn Subscription.relist(edit self, service: Service, previous_list: Date) {
  @service = service.name
  for edit payment in @payments {
    payment.service = service.name
    if payment.first >= previous_list {
      payment.price = max(payment.price, service.price_on(payment.first))
    }
  }
}
