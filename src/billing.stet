// How a service charges: a month at a time, in advance, on the same day of each month.
import time { Date }
import ./dates { days_after, months_after }
import ./listing { Service }
import ./money { Amount }
import ./names { Name }

// A charge on the day `first`, which pays for the days through `last`.
pub data Payment {
  service: Name,
  first: Date,
  last: Date,
  billing_day: time.Day,  // It stays 31 through a shorter month, which is charged on its last day.
  price: Amount,
} where first <= last

pub fn first_payment(service: Service, day: Date) -> Payment { payment(service, day, day.day) }

// The payment that was made a month before this renewal date.
pub fn payment_before(service: Service, renewal: Date) -> Payment {
  payment(service, months_after(renewal, -1), renewal.day)
}

pub fn Payment.renewal_date(self) -> Date { days_after(@last, 1) }

pub fn Payment.renewal(self, service: Service) -> Payment {
  payment(service, @renewal_date(), @billing_day)
}

// It's the charge that comes by itself when the earlier one runs out. A restart on that day may not
// be, since one on February 28 is billed on the 28th from then on.
pub spec fn Payment.is_renewal_of(self, earlier: Payment) -> Bool {
  @service == earlier.service
    and time.days_between(earlier.last, @first) == 1
    and @billing_day == earlier.billing_day
}

pub fn Payment.follows(self, earlier: Payment) -> Bool {
  claim result == @is_renewal_of(earlier)

  @service == earlier.service
    and @first == earlier.renewal_date()
    and @billing_day == earlier.billing_day
}

pub fn Payment.covers(self, service: Str, day: Date) -> Bool {
  @first <= day <= @last and @service == service
}

pub fn Payment.overlaps(self, other: Payment) -> Bool {
  @first <= other.last and other.first <= @last and @service == other.service
}

fn payment(service: Service, first: Date, billing_day: time.Day) -> Payment {
  claim result.service == service.name and result.price == service.price_on(first)
  claim result.first == first and result.billing_day == billing_day

  // The next charge is in the next month, on the billing day or on the last day of a shorter month.
  claim every next: Date {
    if time.days_between(result.last, next) == 1 {
      next.year * 12 + next.month == first.year * 12 + first.month + 1
        and next.day == min(billing_day, next.year_month().last_day().day)
    }
  }

  last = days_after(months_after(first, 1).with_day(billing_day), -1)
  Payment { service: service.name, first, last, billing_day, price: service.price_on(first) }
}
